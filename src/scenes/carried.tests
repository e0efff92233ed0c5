// Which of the journal's changes a run carries, forgets or drops.
import server/scenarios {
  CommandResult, Peers, checkpoint, run_command, set_peer, start_command, wait,
}
import ./fake_stores { FakeStores, Tag, yogurt }
import ./helpers {
  command, expect_nothing_remembered, expect_weekly_prices, journal_files, journaled, kill_after,
  leave_tea_one_label, quick, sections_with, take_down, was_sent, with_stores, write_list,
}

with scenarios

with Peers = FakeStores.new()

// ## What's carried

fn replace_label(old_id: Str, id: Str, product: Str) {
  take_down(old_id)
  Peers.link(id, product)
}

test "what a dead label held is carried, and waits a whole grace period for its replacement" {
  with_stores(() => {
    Peers.set_radio("L3", :dead)
    write_list("yogurt.csv", "plum,0.90,Yogurt,3,2.00\npeach,0.90,Yogurt,3,2.00\n")
    first = run_command(command("yogurt.csv", [journaled]))
    expect first.exit_code == 1 and sections_with(first.stdout, " -> ") == ["Held", "Held"]

    replace_label("L3", "L5", "peach")
    before = journal_files()
    expect run_command(command("empty.csv", [journaled, "--dry-run"])) == CommandResult {
      stdout: """
        North
          Planned:
            together; labels, grace period, then registers
              peach (carried): 0.85 (Yogurt 3 for 2.00) -> 0.90 (Yogurt 3 for 2.00)
              plum (carried): 0.85 (Yogurt 3 for 2.00) -> 0.90 (Yogurt 3 for 2.00)

        """,
    }

    expect journal_files() == before
    second = start_command(command("empty.csv", [journaled]))
    wait(1h)
    expect Peers.charged("peach") == "85 3/200" and Peers.charged("plum") == "85 3/200"
    expect second.wait_for_exit(2m) == 0
    expect Peers.charged("peach") == "90 3/200" and Peers.charged("plum") == "90 3/200"
    expect_nothing_remembered()
  })
}

test "a list is remembered if the store can't be read, and a later row replaces its change" {
  with_stores(() => {
    write_list("first.csv", "tea,3.20,,,\nplum,0.80,Yogurt,3,2\nmilk,1.90,,,\n")
    set_peer(each("north-2", "north-gateway"), :down)
    expect run_command(command("first.csv", [quick, journaled])).stdout
      .contains("Nothing was changed")

    for peer in ["north-2", "north-gateway"] { set_peer(peer, :ok) }
    expect run_command(command("empty.csv", [quick])) == CommandResult { stdout: "North\n" }

    write_list("second.csv", "plum,0.85,Yogurt,3,2\n")
    expect run_command(command("second.csv", [quick, journaled])) == CommandResult {
      stdout: """
        North
          Completed:
            plum: 0.85 (Yogurt 3 for 2.00) -> 0.85 (Yogurt 3 for 2.00)
            milk (carried): 2.00 -> 1.90
            tea (carried): 3.00 -> 3.20

        """,
    }

    expect_nothing_remembered()
  })
}

test "a carried change is refused or not sold as usual, and is then forgotten" {
  with_stores(() => {
    leave_tea_one_label()
    write_list("list.csv", "plum,0.85,,,\nkiwi,0.40,,,\ntea,3.20,,,\n")
    Peers.set_radio("L2", :dead)
    kill_after(10s, command("list.csv", [quick, journaled]))
    run = run_command(command("empty.csv", [quick, journaled]))
    expect run.exit_code == 1 and run.stdout == """
      North
        Held:
          label L2 hasn't confirmed
            tea (carried): 3.00 -> 3.20
              registers charge 3.00
        Refused:
          plum (carried): 0.85 (Yogurt 3 for 2.00) -> 0.85; Yogurt 3 for 2.00 can't end while peach keeps it
        Not sold here:
          kiwi (carried)
        Replace by hand:
          aisle 2: label L2, for tea

      No store sells: kiwi

      """

    Peers.set_radio("L2", :works)
    expect run_command(command("empty.csv", [quick, journaled]))
      == CommandResult { stdout: "North\n  Completed:\n    tea (carried): 3.00 -> 3.20\n" }
  })
}

test "a product that one store carries is an error only if no store sells it" {
  with_stores(() => {
    for register in ["1", "2"] { Peers.forget(register, "milk") }
    (product, exit_code, ending) = each(("milk", 0, ""), ("mlik", 1, "\nNo store sells: mlik\n"))
    write_list("list.csv", "{product},1.80,,,\n")
    set_peer("north-gateway", :down)
    expect run_command(command("list.csv", [quick, journaled], "both.json")).exit_code == 1

    set_peer("north-gateway", :ok)
    write_list("list.csv", "")
    stdout = "North\n  Not sold here:\n    {product} (carried)\n\nSouth\n{ending}"
    expect run_command(command("list.csv", [quick, journaled], "both.json"))
      == CommandResult { exit_code, stdout }
  })
}

test "a product with no label is forgotten once every register has its terms" {
  with_stores(() => {
    leave_tea_one_label()
    for label in ["L1", "L2"] { take_down(label) }
    write_list("list.csv", "milk,1.50,,,\ntea,3.20,,,\n")
    expect run_command(command("list.csv", [quick, journaled])).exit_code == 1

    Peers.set_by_hand("1", "milk", 160)
    expect run_command(command("empty.csv", [quick, journaled])) == CommandResult {
      exit_code: 1,
      stdout: """
        North
          Held:
            tea has no label
              tea (carried): 3.00 -> 3.20
                registers charge 3.00

        """,
    }

    for register in ["1", "2"] { Peers.set_by_hand(register, "tea", 320) }
    expect_nothing_remembered()
    Peers.set_by_hand("1", "tea", 300)
    expect_nothing_remembered()
  })
}

test "a cut is held and carried while the gateway lists no labels" {
  with_stores(() => {
    Peers.list_labels(false)
    write_list("milk.csv", "milk,1.50,,,\n")
    for (list, change) in [("milk.csv", "milk: 2.00"), ("empty.csv", "milk (carried): 1.50")] {
      expect run_command(command(list, [journaled])) == CommandResult {
        exit_code: 1,
        stdout: """
          North
            The gateway lists no labels
            Held:
              milk has no label
                {change} -> 1.50
                  registers charge 1.50

          """,
      }
    }

    Peers.list_labels(true)
    expect run_command(command("empty.csv", [journaled]))
      == CommandResult { stdout: "North\n  Completed:\n    milk (carried): 1.50 -> 1.50\n" }
    expect Peers.shown("milk") == "150"
    expect_nothing_remembered()
  })
}

test "a cut isn't forgotten if the gateway stops listing its labels during the run" {
  with_stores(() => {
    Peers.set_radio("L1", :dead)
    write_list("milk.csv", "milk,1.50,,,\n")
    run = start_command(command("milk.csv", [quick, journaled]))
    wait(10s)
    Peers.list_labels(false)
    expect run.wait_for_exit(1m) == 1 and run.stdout().contains("milk has no label")

    Peers.list_labels(true)
    Peers.set_radio("L1", :works)
    expect run_command(command("empty.csv", [quick, journaled])).exit_code == 0
      and Peers.shown("milk") == "150"
  })
}

test "a cut with no label is forgotten once the gateway lists any other" {
  with_stores(() => {
    Peers.clear_shelves()
    write_list("milk.csv", "milk,1.50,,,\n")
    expect run_command(command("milk.csv", [quick, journaled])).exit_code == 1
    expect run_command(command("empty.csv", [quick, journaled, "--dry-run"])).stdout
      .contains("milk (carried)")

    Peers.link("L2", "tea")
    expect_nothing_remembered()
    Peers.clear_shelves()
    expect not run_command(command("empty.csv", [quick, journaled])).stdout.contains("milk")
  })
}

test "a cut is held and carried if a register takes it, and then can't be checked" {
  with_stores(() => {
    write_list("milk.csv", "milk,1.50,,,\n")
    set_peer("north-1", :slow(2s))  // So register 2 has the cut well before it's checked.
    since = checkpoint()
    run = start_command(command("milk.csv", [journaled]))
    wait(3s)
    set_peer("north-2", :status(503))
    expect run.wait_for_exit(3m) == 1 and sections_with(run.stdout(), "milk") == ["Held"]
    expect run.stdout().starts_with("North\n  Stopped: register 2 failed: ")
    expect Peers.charged("milk") == "150" and not was_sent("L1", since)

    set_peer("north-2", :ok)
    expect run_command(command("empty.csv", [journaled]))
      == CommandResult { stdout: "North\n  Completed:\n    milk (carried): 1.50 -> 1.50\n" }
  })
}

test "a change isn't forgotten if its report was lost" {
  with_stores(() => {
    run = start_command(command("tea.csv", [quick, journaled]), has_piped_output: true)
    run.close_output()
    expect run.wait_for_exit(2m) == 3
    expect run_command(command("empty.csv", [quick, journaled]))
      == CommandResult { stdout: "North\n  Completed:\n    tea (carried): 3.20 -> 3.20\n" }
  })
}

test "after Ctrl-C, just what wasn't reported as completed is carried" {
  with_stores(() => {
    run = start_command(command("weekly.csv", [quick, journaled]))
    wait(10s)
    run.signal(:int)
    expect run.wait_for_exit(1s) == 130 and sections_with(run.stdout(), "milk") == ["Completed"]

    rerun = run_command(command("empty.csv", [quick, journaled]))
    expect rerun.exit_code == 0 and not rerun.stdout.contains("milk")
    expect_weekly_prices()
  })
}

// ## Changes that are dropped

test "a carried change that someone else has changed is dropped, and no device is changed" {
  with_stores(() => {
    leave_tea_one_label()
    kill_after(40m, command("tea.csv", [journaled]))
    Peers.set_by_hand("2", "tea", 350)
    tea_line = "tea: label L2 at aisle 2 shows 3.20, but register 2 charges 3.50"
    overcharging = "North\n  Overcharging:\n    {tea_line}\n"
    stdout = overcharging + "  Dropped:\n    tea: 3.20; someone else has changed it\n"

    since = checkpoint()
    expect run_command(command("empty.csv", [journaled, "--dry-run"]))
      == CommandResult { exit_code: 1, stdout }
    expect run_command(command("empty.csv", [journaled]))
      == CommandResult { exit_code: 1, stdout, stderr: "North: {tea_line}\n" }
    expect run_command(command("empty.csv", [journaled]))
      == CommandResult { exit_code: 1, stdout: overcharging, stderr: "North: {tea_line}\n" }
    expect since.outgoing_calls("POST").is_empty()
  })
}

test "a change is dropped whoever changed it, and even to the old terms or the wanted ones" {
  with_stores(() => {
    leave_tea_one_label()
    write_list("list.csv", "milk,1.50,,,\ntea,3.20,,,\n")
    write_list("old_tea.csv", "tea,3.00,,,\n")
    Peers.set_radio("L1", :dead)
    kill_after(10s, command("list.csv", [quick, journaled]))
    Peers.set_radio("L1", :works)
    match each(0..5) {
      0 => Peers.set_by_hand("2", "milk", 200)
      1 => Peers.show_by_hand("L1", Tag { cents: 190 })
      2 => Peers.set_by_hand("1", "tea", 320)
      3 => Peers.show_by_hand("L2", Tag { cents: 300 })
      else => _ = run_command(command("old_tea.csv", [quick]))
    }

    before = [Peers.snapshot("milk"), Peers.snapshot("tea")]
    run = run_command(command("empty.csv", [quick, journaled]))
    expect run.exit_code == 1 and sections_with(run.stdout, "(carried)") == ["Completed"]
    if run.stdout.ends_with("  Dropped:\n    milk: 1.50; someone else has changed it\n") {
      expect Peers.snapshot("milk") == before[0] and Peers.snapshot("tea") != before[1]
    } else {
      expect run.stdout.ends_with("  Dropped:\n    tea: 3.20; someone else has changed it\n")
      expect Peers.snapshot("tea") == before[1] and Peers.snapshot("milk") != before[0]
    }
  })
}

test "a change is dropped if someone puts back the terms that it replaced" {
  with_stores(() => {
    Peers.set_radio("L1", :dead)
    for price in ["1.50", "1.40"] {
      write_list("milk.csv", "milk,{price},,,\n")
      expect run_command(command("milk.csv", [quick, journaled])).exit_code == 1
    }

    Peers.set_by_hand("2", "milk", 150)
    stdout = "North\n  Dropped:\n    milk: 1.40; someone else has changed it\n"
    expect run_command(command("empty.csv", [quick, journaled]))
      == CommandResult { exit_code: 1, stdout }
  })
}

test "a dropped product counts as unlisted, so the offer that it keeps can't end" {
  with_stores(() => {
    write_list("list.csv", "peach,0.85,,,\nplum,0.85,,,\nkiwi,0.40,,,\n")
    kill_after(10s, command("list.csv", [quick, journaled]))
    Peers.set_by_hand("1", "plum", 80)
    expect run_command(command("empty.csv", [quick, journaled])).stdout == """
      North
        Refused:
          peach (carried): 0.85 (Yogurt 3 for 2.00) -> 0.85; Yogurt 3 for 2.00 can't end while plum keeps it
        Dropped:
          plum: 0.85; someone else has changed it
        Not sold here:
          kiwi (carried)

      No store sells: kiwi

      """
    expect_nothing_remembered()
  })
}

test "a row that's listed after someone else's change isn't dropped" {
  with_stores(() => {
    kill_after(10s, command("tea.csv", [quick, journaled]))
    Peers.set_by_hand("2", "tea", 350)
    if each(false, true) {
      set_peer("north-gateway", :down)
      expect run_command(command("tea.csv", [quick, journaled])).exit_code == 1
      set_peer("north-gateway", :ok)
    } else {
      kill_after(10s, command("tea.csv", [quick, journaled]))
    }

    expect run_command(command("empty.csv", [quick, journaled])).exit_code == 0
      and Peers.charged("tea") == "320"
  })
}

test "a write that only one register took isn't someone else's change" {
  with_stores(() => {
    if each(false, true) { Peers.jam_register("2") }
    run = start_command(command("weekly.csv", [quick, journaled]))
    wait(10s)
    Peers.jam_register("2")
    expect run.wait_for_exit(3m) == 1 and run.stdout().contains("Stopped: register 2 failed")

    Peers.mend_register("2")
    expect run_command(command("empty.csv", [quick, journaled])).exit_code == 0
    expect_weekly_prices()
  })
}

test "a replaced change's screen that arrives late isn't someone else's change" {
  with_stores(() => {
    leave_tea_one_label()
    write_list("cut.csv", "tea,2.50,,,\n")
    Peers.set_radio("L2", :slow(5m))
    expect run_command(
      each(command("cut.csv", [quick, journaled]), command("cut.csv", [quick]))
    ).exit_code == 1
    expect run_command(command("tea.csv", [quick, journaled])).exit_code == 1

    wait(200s)
    Peers.set_radio("L2", :works)
    expect run_command(command("empty.csv", [quick, journaled, "--dry-run"])).exit_code == 0
    expect Peers.shown("tea") == "250"
    expect run_command(command("empty.csv", [quick, journaled])).exit_code == 0
      and Peers.charged("tea") == "320"
  })
}

test "a label that's listed again drops a change just if someone else has changed it" {
  was_seen = each(false, true)
  is_changed = each(false, true)
  with_stores(() => {
    // The registers' revision is 1, so a higher one is as if they'd been reset.
    Peers.set_label_revision("L1", each(1, 9))
    Peers.set_radio("L1", :dead)
    write_list("milk.csv", "milk,1.50,,,\n")
    Peers.list_labels(was_seen)
    expect run_command(command("milk.csv", [quick, journaled])).exit_code == 1

    Peers.list_labels(false)
    if is_changed {
      Peers.show_by_hand("L1", Tag { cents: 190 })

      // If no run has seen the label, only its revision shows that the screen came after the list.
      if not was_seen { Peers.set_label_revision("L1", checkpoint().at + 1000) }
    }

    wait(1m)
    for _ in 0..each(0..3) {
      expect run_command(command("empty.csv", [quick, journaled])).exit_code == 1
    }

    Peers.list_labels(true)
    Peers.set_radio("L1", :works)
    run = run_command(command("empty.csv", [quick, journaled]))
    expect sections_with(run.stdout, "milk") == [if is_changed { "Dropped" } else { "Completed" }]
    expect Peers.shown("milk") == if is_changed { "190" } else { "150" }
  })
}
