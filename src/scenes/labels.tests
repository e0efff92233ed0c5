// Which labels a run waits for, and which it asks to have replaced.
import server/scenarios { CommandResult, Peers, run_command, set_peer, start_command, wait }
import ./fake_stores { FakeStores }
import ./helpers {
  command, expect_weekly_prices, quick, reverse_list, take_down, times, with_stores, write_list,
}

with scenarios

with Peers = FakeStores.new()

// ## Labels that are silent, new or left over

test "a silent label holds its offer's products, until it's replaced and the list is run again" {
  with_stores(() => {
    Peers.set_radio("L3", each(:dead, :mute))
    run = run_command(command("weekly.csv", [quick]))
    expect run.exit_code == 1 and run.stdout == """
      North
        Completed:
          milk: 2.00 -> 1.80
          tea: 3.00 -> 3.20
        Held:
          label L3 hasn't confirmed
            peach: 0.85 (Yogurt 3 for 2.00) -> 0.85 (Yogurt 4 for 3.00)
              registers charge 0.85 (Yogurt 4 for 3.00, Yogurt 3 for 2.00)
            plum: 0.85 (Yogurt 3 for 2.00) -> 0.90 (Yogurt 4 for 3.00)
              registers charge 0.85 (Yogurt 4 for 3.00, Yogurt 3 for 2.00)
        Replace by hand:
          aisle 3: label L3, for peach

      """
    expect Peers.charged("plum") == "85 3/200 4/300"

    take_down("L3")
    Peers.link("L3b", "peach")
    expect run_command(command("weekly.csv", [quick])).exit_code == 0
    expect_weekly_prices()
  })
}

test "a dead label is announced once, and its replacement joins the same run" {
  with_stores(() => {
    Peers.set_radio("L2", :dead)
    run = start_command(command("weekly.csv", [times(label_timeout: 5s)]))
    wait(25s)
    expect run.stderr() == "North: replace label L2, for tea, at aisle 2\n"

    take_down("L2")
    Peers.link("L2c", "tea")
    expect run.wait_for_exit(5m) == 0
    expect_weekly_prices()
  })
}

test "a label that's linked after its product has completed is still sent its screen" {
  with_stores(() => {
    run = start_command(command("weekly.csv", [quick]))
    wait(10s)
    Peers.link("L1b", "milk")
    expect run.wait_for_exit(5m) == 0
    expect_weekly_prices()
  })
}

test "a rise is no longer completed if a dead label is linked while the run goes on" {
  with_stores(() => {
    write_list("list.csv", "milk,2.10,,,\ntea,3.20,,,\n")
    Peers.set_radio("L2", :slow(90s))
    run = start_command(command("list.csv", [times(label_timeout: 2m)]))
    wait(2m)
    expect Peers.charged("milk") == "210"

    Peers.link("L1b", "milk")
    Peers.set_radio("L1b", :dead)
    expect run.wait_for_exit(5m) == 1 and run.stdout() == """
      North
        Completed:
          tea: 3.00 -> 3.20
        Held:
          label L1b hasn't confirmed
            milk: 2.00 -> 2.10
              registers charge 2.10
        Replace by hand:
          aisle 1: label L1b, for milk

      """
  })
}

test "a leftover label that keeps an offer from ending is to be replaced" {
  with_stores(() => {
    for register in ["1", "2"] { Peers.forget(register, "plum") }
    write_list("list.csv", "peach,0.85,,,\n")
    expect run_command(command("list.csv", [quick])) == CommandResult {
      exit_code: 1,
      stdout: """
        North
          Held:
            a label still advertises Yogurt 3 for 2.00
              peach: 0.85 (Yogurt 3 for 2.00) -> 0.85
                registers charge 0.85 (Yogurt 3 for 2.00)
          Replace by hand:
            aisle 4: label L4, for plum

        """,
      stderr: "North: replace label L4, for plum, at aisle 4\n",
    }

    take_down("L4")
    expect run_command(command("list.csv", [quick])).exit_code == 0
    expect Peers.charged("peach") == "85"
  })
}

// ## Labels that work

test "labels that are slow or miss messages are waited for" {
  with_stores(() => {
    Peers.set_radio("L2b", :slow(35s))
    Peers.set_radio("L4", :drops(4))
    expect run_command(command("weekly.csv", [quick])).exit_code == 0
    expect_weekly_prices()
  })
}

test "labels aren't blamed when their gateway goes down" {
  with_stores(() => {
    Peers.set_radio("L2", :slow(20s))
    run = start_command(command("weekly.csv", [quick]))
    wait(10s)
    set_peer("north-gateway", :down)
    expect run.wait_for_exit(3m) == 1
    expect run.stdout().contains("Stopped: the label gateway failed")
    expect not run.stdout().contains("Replace by hand") and Peers.charged("tea") == "300"
  })
}

test "a label that missed a screen isn't blamed for the time that a register was down" {
  with_stores(() => {
    Peers.set_radio("L1", :drops(5))
    run = start_command(command("weekly.csv", [quick]))
    wait(5s)
    set_peer("north-2", :down)
    wait(50s)
    set_peer("north-2", :ok)
    expect run.wait_for_exit(5m) == 0 and run.stderr() == ""
    expect_weekly_prices()
  })
}

test "a label that's linked again late in the grace period is sent its screen" {
  with_stores(() => {
    write_list("list.csv", "tea,3.20,,,\n")
    run = start_command(command("list.csv", [quick]))
    wait(50s)
    Peers.link("L2", "tea")
    expect run.wait_for_exit(5m) == 0 and run.stderr() == ""
    expect Peers.shown("tea") == "320" and Peers.charged("tea") == "320"
  })
}

test "a label whose confirmations are lost confirms when its screen is sent again" {
  with_stores(() => {
    Peers.set_radio(each("L1", "L2b", "L4"), :loses(each(1, 4)))
    run = run_command(command("weekly.csv", [quick]))
    expect run.exit_code == 0 and run.stderr == ""
    expect_weekly_prices()
  })
}

type Misses = Int where 0 <= it <= 2
type Minutes = Int where 0 <= it <= 8

table Device | peer: Str       | timeout: Duration {
  register   | "north-2"       | 2m
  gateway    | "north-gateway" | 10m
}

// A label is linked again and misses some screens. Up to two minutes later, a device is down for a
// while, though not for long enough to stop the store.
data Mishap { after: Minutes, misses: Misses, gap_seconds: u8, device: Device, outage: Minutes }

test "a label that works is never to be replaced, whatever else goes wrong" (mishap: Mishap) {
  set_time_limit(120s)
  with_stores(() => {
    run = start_command(command("weekly.csv", [
      times(grace: 20m, label_timeout: 3m, device_timeout: mishap.device.timeout),
    ]))
    wait(1s + 1m * mishap.after)
    Peers.link("L1", "milk")
    Peers.set_radio("L1", :drops(mishap.misses))
    wait(500ms * Int(mishap.gap_seconds))
    set_peer(mishap.device.peer, :down)
    wait(1m * mishap.outage)
    set_peer(mishap.device.peer, :ok)
    expect run.wait_for_exit(30m) == 0 and run.stderr() == ""
    expect_weekly_prices()
  })
}

// ## Screens that arrive late

test "a screen that arrives after a later run's is ignored" {
  with_stores(() => {
    write_list("reverse.csv", reverse_list)
    Peers.set_radio("L2", :slow(5m))
    expect run_command(command("reverse.csv", [quick])).exit_code == 1

    Peers.set_radio("L2", :works)
    expect run_command(command("weekly.csv", [quick])).exit_code == 0
    wait(5m)

    // The fake's radio runs at each call.
    expect run_command(command("weekly.csv", [quick, "--dry-run"])).exit_code == 0
    expect_weekly_prices()
  })
}

test "an old screen can't reach a label that has been linked again since" {
  with_stores(() => {
    write_list("cut.csv", "tea,2.50,,,\n")
    Peers.set_radio("L2", :slow(10m))
    expect run_command(command("cut.csv", [quick])).exit_code == 1

    // The label confirms the rise, or is off the shelf for it.
    Peers.set_radio("L2", :works)
    if each(false, true) { take_down("L2") }
    expect run_command(command("weekly.csv", [quick])).exit_code == 0
    Peers.link("L2", "tea")
    wait(10m)

    // The fake's radio runs at each call.
    expect run_command(command("weekly.csv", [quick, "--dry-run"])).exit_code == 0
    expect Peers.shown("tea") == "blank"
  })
}
