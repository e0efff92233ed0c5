// The order of a run's steps, and which products it changes, when every device works.
import server/scenarios { CommandResult, Peers, run_command, start_command, wait }
import ./fake_stores { FakeStores }
import ./helpers { command, expect_weekly_prices, quick, take_down, with_stores, write_list }

with scenarios

with Peers = FakeStores.new()

test "the plan says which side changes first" {
  with_stores(() => {
    expect run_command(command("weekly.csv", ["--dry-run"])) == CommandResult {
      stdout: """
        North
          Planned:
            milk: 2.00 -> 1.80; registers, then labels
            tea: 3.00 -> 3.20; labels, grace period, then registers
            together; registers, labels, grace period, then registers again
              peach: 0.85 (Yogurt 3 for 2.00) -> 0.85 (Yogurt 4 for 3.00)
              plum: 0.85 (Yogurt 3 for 2.00) -> 0.90 (Yogurt 4 for 3.00)

        """,
    }
  })
}

test "cuts and new offers come at once, and rises after the grace period" {
  with_stores(() => {
    run = start_command(command("weekly.csv", [quick]))
    wait(55s)
    expect Peers.charged("milk") == "180" and Peers.shown("milk") == "180"
    expect Peers.charged("tea") == "300" and Peers.shown("tea") == "320"
    expect Peers.charged("plum") == "85 3/200 4/300" and Peers.shown("plum") == "90 4/300"

    expect run.wait_for_exit(1m) == 0
    expect_weekly_prices()
    expect run.stdout() == """
      North
        Completed:
          milk: 2.00 -> 1.80
          tea: 3.00 -> 3.20
          peach: 0.85 (Yogurt 3 for 2.00) -> 0.85 (Yogurt 4 for 3.00)
          plum: 0.85 (Yogurt 3 for 2.00) -> 0.90 (Yogurt 4 for 3.00)

      """
  })
}

test "the grace period is an hour by default" {
  with_stores(() => {
    run = start_command(command("weekly.csv"))
    wait(1h)
    expect Peers.charged("tea") == "300" and Peers.shown("tea") == "320"
    expect run.wait_for_exit(1m) == 0
    expect_weekly_prices()
  })
}

test "a product has to be sold in some store, though not in all" {
  with_stores(() => {
    for register in ["1", "2"] { Peers.forget(register, "milk") }
    printed = "North\n  Not sold here:\n    milk\n\nSouth\n  Completed:\n    milk: 2.00 -> 1.80\n"
    write_list("list.csv", "milk,1.80,,,\n")
    expect run_command(command("list.csv", [quick], "both.json"))
      == CommandResult { stdout: printed }

    write_list("list.csv", "mlik,1.80,,,\n")
    run = run_command(command("list.csv", [quick], "both.json"))
    expect run.exit_code == 1 and run.stdout.ends_with("\nNo store sells: mlik\n")
  })
}

test "a register that lacks one of its store's products is given it" {
  with_stores(() => {
    Peers.forget("2", "tea")
    expect run_command(command("weekly.csv", [quick])).exit_code == 0
    expect_weekly_prices()
  })
}

test "a rise with no label is held, and half of an offer can't be ended" {
  with_stores(() => {
    take_down("L1")
    write_list("list.csv", "milk,2.10,,,\nplum,0.85,,,\n")
    run = run_command(command("list.csv", [quick]))
    expect run.exit_code == 1 and run.stdout == """
      North
        Held:
          milk has no label
            milk: 2.00 -> 2.10
              registers charge 2.00
        Refused:
          plum: 0.85 (Yogurt 3 for 2.00) -> 0.85; Yogurt 3 for 2.00 can't end while peach keeps it

      """
    expect Peers.charged("milk") == "200" and Peers.shown("plum") == "85 3/200"
  })
}
