// Devices that fail and runs that are cut off, without a journal.
import sim
import server/scenarios { Peers, run_command, set_peer, start_command, wait }
import ./fake_stores { FakeStores }
import ./faults { Fault, run_with_faults }
import ./helpers {
  command, expect_weekly_prices, quick, reverse_list, times, with_stores, write_list,
}

with scenarios

with Peers = FakeStores.new()

test "a register that's only down during the grace period doesn't stop the store" {
  with_stores(() => {
    Peers.set_radio("L1", each(:works, :dead))
    run = start_command(command("weekly.csv", [times(grace: 10m)]))
    wait(10s)
    set_peer("north-2", :down)
    wait(5m)
    set_peer("north-2", :ok)
    expect run.wait_for_exit(10m) is not none and not run.stdout().contains("Stopped")
    expect Peers.charged("tea") == "320"
  })
}

test "a cut isn't completed while a register can't say that it still has it" {
  with_stores(() => {
    write_list("cut.csv", "milk,1.50,,,\n")
    Peers.set_radio("L1", :slow(5s))
    run = start_command(command("cut.csv", [quick]))
    wait(4.5s)
    set_peer("north-2", :down)
    expect run.wait_for_exit(3m) == 1 and run.stdout().contains("Stopped: register 2 failed")
    expect not run.stdout().contains("Completed")
  })
}

test "a store with a device down is left alone, and the other store doesn't wait for it" {
  with_stores(() => {
    (peer, name) = each(("north-2", "register 2"), ("north-gateway", "the label gateway"))
    set_peer(peer, each(:down, :stall))
    run = start_command(command("weekly.csv", [quick], "both.json"))
    wait(5s)
    expect Peers.shown("milk", "South") == "180"

    expect run.wait_for_exit(3m) == 1
    expect run.stdout().starts_with("North\n  Nothing was changed: {name} failed: ")
    expect Peers.charged("milk") == "200" and Peers.shown("milk") == "200"
    expect_weekly_prices("South")
  })
}

test "no label changes while a register won't take the cut" {
  with_stores(() => {
    Peers.jam_register("2")
    run = run_command(command("weekly.csv", [quick]))
    expect run.exit_code == 1 and run.stdout.starts_with("North\n  Stopped: register 2 failed: ")
    expect not run.stdout.contains("Completed") and not run.stdout.contains("Replace by hand")
    expect Peers.charged("milk") == "180 or 200" and Peers.shown("milk") == "200"
  })
}

test "a rise that a register won't take isn't reported as completed" {
  with_stores(() => {
    run = start_command(command("weekly.csv", [quick]))
    wait(10s)
    Peers.jam_register("2")
    expect run.wait_for_exit(3m) == 1
    expect run.stdout().contains("  Completed:\n    milk: 2.00 -> 1.80\n  Held:\n")
  })
}

test "a 409 from the gateway doesn't mean that someone has changed the prices" {
  with_stores(() => {
    run = start_command(command("weekly.csv", [quick]))
    wait(10s)
    set_peer("north-gateway", :status(409))
    expect run.wait_for_exit(3m) == 1 and run.stderr() == ""
    expect run.stdout().starts_with("North\n  Stopped: the label gateway failed: ")
  })
}

test "Ctrl-C prints the report so far, and doesn't cut the grace period short" {
  with_stores(() => {
    run = start_command(command("weekly.csv", [quick]))
    wait(10s)
    set_peer("north-gateway", each(:ok, :stall))  // So it comes during a sleep, or during a call.
    wait(10s)
    run.signal(:int)
    expect run.wait_for_exit(1s) == 130
    expect run.stdout().starts_with("""
      North
        Stopped: the run was interrupted
        Completed:
          milk: 2.00 -> 1.80
        Held:
          the labels have changed, but the registers may not have
            tea: 3.00 -> 3.20
      """)
    expect Peers.charged("tea") == "300"
  })
}

fn play_two_lists_with_faults(left_out: [sim.FaultKind], pause: Duration) {
  with_stores(() => {
    write_list("reverse.csv", reverse_list)
    simulate(except: left_out, () => {
      if run_command(command("weekly.csv", [quick])).exit_code == 0 { expect_weekly_prices() }
      wait(pause)
      _ = run_command(command("reverse.csv", [quick]))
    })

    expect run_command(command("weekly.csv", [quick])).exit_code == 0
    expect_weekly_prices()
  })
}

test "whatever fails, nobody is overcharged, and running the list again finishes it" {
  set_time_limit(120s)

  // One simulation hasn't the steps for every fault. Each of these leaves out a different third.
  left_out = each<List<sim.FaultKind>>(
    [:lost_request, :late_request, :slow],
    [:lost_reply, :outage, :error],
    [:crash, :power_loss, :clock_jump],
  )
  play_two_lists_with_faults(left_out, 0s)
}

// With a parameter, the faults are drawn and not tried in turn, so no kind has to be left out.
test "nobody is overcharged by drawn faults of every kind" (pause_seconds: u8) {
  set_time_limit(120s)
  play_two_lists_with_faults([], 1s * Int(pause_seconds))
}

test "nobody is overcharged when any three kinds of fault meet in one run" (faults: [Fault; 3]) {
  set_time_limit(120s)
  with_stores(() => {
    write_list("reverse.csv", reverse_list)
    if run_with_faults(command("weekly.csv", [quick]), faults) == 0 { expect_weekly_prices() }
    _ = run_with_faults(command("reverse.csv", [quick]), faults)

    wait(30s)  // The last late request has arrived by then.
    expect run_command(command("weekly.csv", [quick])).exit_code == 0
    expect_weekly_prices()
  })
}
