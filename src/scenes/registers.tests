// Registers that someone changes, replaces or resets behind a run's back.
import server/scenarios {
  HostProcess, Peers, checkpoint, run_command, set_peer, start_command, wait,
}
import ./fake_stores { FakeStores, Swap }
import ./helpers {
  command, expect_weekly_prices, journaled, quick, reverse_list, sections_with, was_sent,
  with_stores, write_list,
}

with scenarios

with Peers = FakeStores.new()

// ## Registers that someone else changes

test "a cut that's put back before its label confirms isn't completed, and a rerun mends it" {
  with_stores(() => {
    write_list("cut.csv", "milk,1.50,,,\n")
    Peers.set_radio("L1", :slow(5s))
    run = start_command(command("cut.csv", [quick]))
    wait(4.5s)
    Peers.set_by_hand(each("1", "2"), "milk", 200)
    expect run.wait_for_exit(1m) == 1
    expect run.stdout().contains("Stopped: someone else has changed the prices at register")
    expect not run.stdout().contains("Completed")
    expect run.stderr().contains("may now charge more than the labels show")

    expect run_command(command("cut.csv", [quick])).exit_code == 0
    expect Peers.charged("milk") == "150" and Peers.shown("milk") == "150"
  })
}

test "a completed change that's undone during the run is held, and the others stay completed" {
  with_stores(() => {
    write_list("list.csv", "milk,1.50,,,\nplum,0.80,Yogurt,3,2\ntea,3.20,,,\n")
    run = start_command(command("list.csv", [quick]))
    wait(10s)
    Peers.set_by_hand("2", "milk", each(200, 140))
    expect run.wait_for_exit(30s) == 1 and run.stdout() == """
      North
        Stopped: someone else has changed the prices at register 2
        Completed:
          plum: 0.85 (Yogurt 3 for 2.00) -> 0.80 (Yogurt 3 for 2.00)
        Held:
          the labels have changed, but the registers may not have
            milk: 2.00 -> 1.50
          the labels have changed, but the registers may not have
            tea: 3.00 -> 3.20

      """
  })
}

test "a cut that's put back isn't completed, though another register fails sooner" {
  with_stores(() => {
    run = start_command(command("weekly.csv", [quick]))
    wait(10s)
    set_peer("north-1", :status(404))
    set_peer("north-2", :slow(1s))
    Peers.set_by_hand("2", "milk", 200)
    expect run.wait_for_exit(3m) == 1
    expect not run.stdout().contains("Completed")
    expect run.stderr().contains("someone else has changed the prices at register 2")
  })
}

test "a change at one register is announced at the next poll, whatever the other is doing" {
  set_time_limit(120s)
  (changed, other) = each(("1", "2"), ("2", "1"))
  with_stores(() => {
    run = start_command(command("weekly.csv", [quick]))
    wait(each(10s, 50s))  // So the next poll checks the registers, or writes the rises.
    set_peer("north-{other}", each(:ok, :status(401), :status(503), :drop, :down, :stall))
    set_peer("north-{changed}", each(:ok, :slow(2s)))
    Peers.set_by_hand(changed, "milk", 200)
    wait(15s)
    expect run.stderr().contains("someone else has changed the prices at register {changed}")
    expect run.wait_for_exit(3m) == 1 and not run.stdout().contains("Completed")
  })
}

test "a lost screen isn't sent again once a register has put the price back" {
  with_stores(() => {
    Peers.set_radio("L1", :dead)
    run = start_command(command("weekly.csv", [quick]))
    wait(10s)
    Peers.set_by_hand("2", "milk", 200)
    Peers.set_radio("L1", :works)
    expect run.wait_for_exit(3m) == 1
    expect Peers.shown("milk") == "200"
  })
}

// ## Registers that were replaced or reset

test "registers with a lower revision than the labels can be updated" {
  with_stores(() => {
    write_list("reverse.csv", reverse_list)
    expect run_command(command("reverse.csv", [quick])).exit_code == 0

    Peers.set_label_revision("L2b", each(9, 1 << 50))
    Peers.reset_register("2")
    if each(false, true) { Peers.reset_register("1") }
    expect run_command(command("weekly.csv", [quick])).exit_code == 0
    expect_weekly_prices()
  })
}

test "a register at the highest revision stops its store only until it's reset" {
  with_stores(() => {
    Peers.set_register_revision("2", 1 << 52)
    run = run_command(command("weekly.csv", [quick]))
    expect run.exit_code == 1 and run.stdout.contains("is out of range")

    for register in ["1", "2"] { Peers.reset_register(register) }
    expect run_command(command("weekly.csv", [quick])).exit_code == 0
    expect_weekly_prices()
  })
}

test "a store that runs out of revisions before its rise holds it, and can still be read" {
  with_stores(() => {
    Peers.set_register_revision("2", (1 << 52) - 1)
    run = run_command(command("weekly.csv", [quick]))
    expect run.exit_code == 1 and run.stdout.contains("is out of range")
    expect Peers.charged("milk") == "180" and Peers.charged("tea") == "300"
    expect run_command(command("weekly.csv", [quick, "--dry-run"])).exit_code == 0
  })
}

test "a screen from before the registers were reset can't replace a later run's" {
  with_stores(() => {
    write_list("cut.csv", "tea,2.50,,,\n")
    for label in ["L2", "L2b"] { Peers.set_radio(label, :slow(10m)) }
    for _ in 0..2 {
      expect run_command(command("cut.csv", [quick])).exit_code == 1
    }

    // Now no device knows the revision of the screens that are still on their way.
    for register in ["1", "2"] { Peers.reset_register(register) }
    for label in ["L2", "L2b"] { Peers.set_radio(label, :works) }
    expect run_command(command("weekly.csv", [quick])).exit_code == 0
    wait(10m)

    // The fake's radio runs at each call.
    expect run_command(command("weekly.csv", [quick, "--dry-run"])).exit_code == 0
    expect_weekly_prices()
  })
}

test "a register that's reset during a run stops it, and a rerun finishes it" {
  with_stores(() => {
    run = start_command(command("weekly.csv", [quick]))
    wait(10s)
    Peers.reset_register("2")
    expect run.wait_for_exit(30s) == 1
    expect run.stdout().contains("Stopped: someone else has changed the prices at register 2")
    expect Peers.charged("tea") == "300"

    expect run_command(command("weekly.csv", [quick])).exit_code == 0
    expect_weekly_prices()
  })
}

// Register 2 is jammed, and register 1 has taken the write that's being retried there.
fn replace_register_1_and_expect_a_stop(run: HostProcess) {
  Peers.replace_register("1", "2")
  Peers.mend_register("2")
  expect run.wait_for_exit(1m) == 1
  expect run.stdout()
    .starts_with("North\n  Stopped: someone else has changed the prices at register 1\n  Held:\n")
}

test "no label gets a cut that a register lost by being replaced during a retry" {
  with_stores(() => {
    write_list("milk.csv", "milk,1.50,,,\n")
    arguments = command("milk.csv", [each("", journaled)])
    Peers.jam_register("2")
    since = checkpoint()
    run = start_command(arguments)
    wait(5s)
    expect Peers.charged("milk") == "150 or 200"
    replace_register_1_and_expect_a_stop(run)
    expect sections_with(run.stdout(), "milk") == ["Held"]
    expect not was_sent("L1", since) and Peers.shown("milk") == "200"

    expect run_command(arguments).exit_code == 0
    expect Peers.charged("milk") == "150" and Peers.shown("milk") == "150"
  })
}

test "a rise isn't completed if a register lost it by being replaced during a retry" {
  with_stores(() => {
    run = start_command(command("tea.csv", [quick, each("", journaled)]))
    wait(55s)
    Peers.jam_register("2")
    wait(15s)
    expect Peers.charged("tea") == "320 or 300"
    replace_register_1_and_expect_a_stop(run)
    expect sections_with(run.stdout(), "tea") == ["Held"]
  })
}

test "a register that's replaced after the first write isn't mistaken for an earlier run's write" {
  with_stores(() => {
    // Register 2 misses the rise, so the journal knows both registers' revisions.
    first = start_command(command("tea.csv", [quick, journaled]))
    wait(10s)
    Peers.jam_register("2")
    expect first.wait_for_exit(3m) == 1 and Peers.charged("tea") == "320 or 300"

    second = start_command(command("empty.csv", [quick, journaled]))
    wait(5s)
    replace_register_1_and_expect_a_stop(second)
  })
}

const most_posts = 16

test "whichever call a register is replaced during, nobody is overcharged and the report is true" {
  set_time_limit(120s)
  (register, other) = each(("1", "2"), ("2", "1"))
  after = each(0..=most_posts)
  (flags, rerun) = each(("", "weekly.csv"), (journaled, "empty.csv"))
  with_stores(() => {
    Peers.plan_swap(Swap { register, other, after })
    run = run_command(command("weekly.csv", [quick, flags]))
    expect after < most_posts or not Peers.has_swapped()  // So no call is left out.
    for product in ["milk", "tea", "peach", "plum"] {
      if sections_with(run.stdout, " {product}: ") == ["Completed"] {
        expect Peers.charged(product) == Peers.shown(product)
      }
    }

    stop = "  Stopped: someone else has changed the prices at register {other}\n"
    expect run.exit_code == Int(run.stdout.contains(stop))

    Peers.plan_swap(none)
    expect run_command(command(rerun, [quick, flags])).exit_code == 0
    expect_weekly_prices()
  })
}
