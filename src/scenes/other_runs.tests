// Runs that are in one store at the same time.
import tasks
import server/scenarios {
  CommandResult, HostProcess, Peers, run_command, set_peer, start_command, wait,
}
import ./fake_stores { FakeStores, Radio, yogurt }
import ./helpers {
  command, expect_nothing_remembered, expect_taken_over, expect_weekly_prices,
  finish_what_is_carried, journaled, kill_after, leave_tea_one_label, quick, reverse_list,
  sections_with, take_down, with_stores, write_list,
}

with scenarios

with Peers = FakeStores.new()

// ## Without a journal

test "a cut made during another run's grace period isn't undone by that run's rise" {
  with_stores(() => {
    write_list("cut.csv", "tea,2.50,,,\n")
    first = start_command(command("weekly.csv", [quick]))
    wait(20s)

    // If the labels are mute, only the registers can tell the first run about the second.
    (radio, reason) = each(
      (Radio.works, "a later run has changed the labels"),
      (Radio.mute, "someone else has changed the prices at register"),
    )
    for label in ["L2", "L2b"] { Peers.set_radio(label, radio) }
    _ = run_command(command("cut.csv", [quick]))

    expect first.wait_for_exit(3m) == 1 and first.stdout().contains("Stopped: {reason}")
    expect first.stdout().contains("  Completed:\n    milk: 2.00 -> 1.80\n  Held:\n")
    expect Peers.charged("tea") == "250" and Peers.shown("tea") == "250"
  })
}

test "a cut that a later run has replaced isn't reported as completed" {
  with_stores(() => {
    write_list("cut.csv", "milk,1.50,,,\n")
    first = start_command(command("weekly.csv", [quick]))
    wait(20s)
    Peers.set_radio("L1", each(:works, :mute))
    _ = run_command(command("cut.csv", [quick]))

    expect first.wait_for_exit(3m) == 1 and not first.stdout().contains("Completed")
  })
}

// The second run starts with the first, once its screens are out, or as its rises fall due.
table Overlap | delay: Duration {
  together    | 0s
  just_after  | 1s
  at_the_rise | 60s
}

// The overlap is a parameter, since a simulation that draws it runs out of steps.
test "nobody is overcharged by two opposite runs at once" (overlap: Overlap) {
  set_time_limit(120s)
  with_stores(() => {
    write_list("reverse.csv", reverse_list)
    peers = ["north-1", "north-2", "north-gateway"]
    for peer in peers { set_peer(peer, :flaky(20)) }
    _ = simulate(
      only: [],
      () => tasks.all(
        () => run_command(command("weekly.csv", [quick])),
        () => {
          wait(overlap.delay)
          run_command(command("reverse.csv", [quick]))
        },
      ),
    )

    for peer in peers { set_peer(peer, :ok) }
    expect run_command(command("weekly.csv", [quick])).exit_code == 0
    expect_weekly_prices()
  })
}

// ## Runs that share a journal

test "a run that's taken over says so, whether or not the labels tell it" {
  with_stores(() => {
    leave_tea_one_label()
    write_list("milk.csv", "milk,1.50,,,\n")
    first = start_command(command("tea.csv", [quick, journaled]))
    wait(20s)
    Peers.set_radio("L2", each(:works, :mute))
    set_peer("north-1", each(:ok, :slow(3s)))
    second = start_command(command("milk.csv", [quick, journaled]))
    expect_taken_over(first)
    expect second.wait_for_exit(5m) is not none and not second.stdout().contains("Stopped")
  })
}

test "anyone else's write stops a run as it would without a journal" {
  with_stores(() => {
    write_list("milk.csv", "milk,1.50,,,\n")
    first = start_command(command("tea.csv", [quick, journaled]))
    wait(20s)
    match each(0..3) {
      0 => Peers.set_by_hand("2", "milk", 150)
      1 => _ = run_command(command("milk.csv", [quick]))
      else => _ = run_command(command("milk.csv", [quick, "--journal another"]))
    }

    expect first.wait_for_exit(1m) == 1 and first.stderr().contains("run the list again")
    expect first.stdout().contains("Stopped: someone else has changed the prices at register")
  })
}

test "a later run that can't read the store stops an earlier one only by replacing its change" {
  with_stores(() => {
    (row, is_replaced) = each(("tea,3.10", true), ("tea,3.20", false), ("milk,1.50", false))
    write_list("later.csv", "{row},,,\n")
    first = start_command(command("tea.csv", [quick, journaled]))
    wait(each(20s, 55s))
    expect run_command(command("later.csv", [quick, journaled], "blind.json")).stdout
      .contains("Nothing was changed")
    if is_replaced { expect_taken_over(first) } else { expect first.wait_for_exit(1m) == 0 }
    expect Peers.charged("tea") == if is_replaced { "300" } else { "320" }

    last = run_command(command("empty.csv", [quick, journaled]))
    expect last.exit_code == 0 and sections_with(last.stdout, "(carried)") == ["Completed"]
    expect last.stdout.ends_with("-> {row.cut(',').1 else ""}\n")
  })
}

test "a run that's slow to read the store doesn't undo what a later one has finished" {
  with_stores(() => {
    write_list("cut.csv", "tea,2.50,,,\n")
    kill_after(10s, command("tea.csv", [quick, journaled]))
    for peer in ["north-1", "north-2"] { set_peer(peer, :slow(10s)) }
    first = start_command(command(each("empty.csv", "tea.csv"), [quick, journaled]))
    wait(1s)
    for peer in ["north-1", "north-2"] { set_peer(peer, :ok) }
    expect run_command(command("cut.csv", [quick, journaled])).exit_code == 0

    expect_taken_over(first)
    expect Peers.charged("tea") == "250" and Peers.shown("tea") == "250"
    expect_nothing_remembered()
  })
}

test "a label that has confirmed a later run's screen isn't blamed" {
  (row, flags, stop) = each(
    ("milk,1.50", journaled, "a later run has taken over"),
    ("tea,3.10", journaled, "a later run has taken over"),
    ("tea,3.10", "", "a later run has changed the labels"),
  )
  with_stores(() => {
    write_list("later.csv", "{row},,,\n")
    first = start_command(command("tea.csv", [flags]))
    wait(40m)
    expect run_command(command("later.csv", [flags, "--grace 1m"])).exit_code == 0
    expect first.wait_for_exit(1m) == 1 and first.stdout() == """
      North
        Stopped: {stop}
        Held:
          a later run has changed the labels
            tea: 3.00 -> 3.20

      """
  })
}

const taken_over = "North\n  Stopped: a later run has taken over\n  Held:\n"

test "a run that's taken over names the label that has confirmed neither run's screen" {
  with_stores(() => {
    dead = each("L4", "L3")
    offer = each("Yogurt,3,2.00", "Yogurt,4,3.00")
    Peers.set_radio(dead, :dead)
    write_list("yogurt.csv", "peach,0.90,{offer}\nplum,0.90,{offer}\n")
    write_list("milk.csv", "milk,1.50,,,\n")
    first = start_command(command("yogurt.csv", [journaled]))
    wait(5m)
    expect run_command(command("milk.csv", [journaled])).exit_code == 1
    expect_taken_over(first)
    expect first.stdout().starts_with("{taken_over}    label {dead} hasn't confirmed\n")
  })
}

test "a run that's taken over still says that a product has no label" {
  with_stores(() => {
    take_down("L4")
    write_list("list.csv", "peach,0.90,Yogurt,3,2\nplum,0.90,Yogurt,3,2\ntea,3.20,,,\n")
    first = start_command(command("list.csv", [quick, journaled]))
    wait(20s)
    expect run_command(command("empty.csv", [quick, journaled])).exit_code == 1
    expect_taken_over(first)
    expect first.stdout().starts_with("{taken_over}    plum has no label\n")
  })
}

test "a run that's taken over before it checks the labels doesn't say that they haven't confirmed" {
  with_stores(() => {
    write_list("cut.csv", "tea,2.50,,,\n")
    flags = each(journaled, "")

    // The first run reads the label only once it has confirmed the second run's screen.
    set_peer("north-gateway", :slow(10s))
    first = start_command(command("tea.csv", [quick, flags]))
    wait(1s)
    set_peer("north-gateway", :ok)
    expect run_command(command("cut.csv", [quick, flags])).exit_code == 0

    expect first.wait_for_exit(1m) == 1
    expect first.stdout().contains("  Held:\n    this run didn't check the labels\n      tea: ")
  })
}

test "a run that's taken over forgets nothing that the later one is working on" {
  with_stores(() => {
    write_list("plum.csv", "plum,0.85,,,\ntea,3.20,,,\n")
    write_list("peach.csv", "peach,0.85,,,\n")
    first = start_command(command("plum.csv", [quick, journaled]))
    wait(10s)
    kill_after(10s, command("peach.csv", [quick, journaled]))
    expect_taken_over(first)
    expect sections_with(first.stdout(), "plum") == ["Refused"]

    expect run_command(command("empty.csv", [quick, journaled])).exit_code == 0
    expect Peers.charged("plum") == "85" and Peers.charged("peach") == "85"
  })
}

test "three runs at once lose nothing, and the last of them finishes it" (overlap: Overlap) {
  set_time_limit(120s)
  with_stores(() => {
    write_list("0.csv", "tea,3.20,,,\npeach,0.85,Yogurt,4,3\nplum,0.90,Yogurt,4,3\n")
    write_list("1.csv", "milk,1.80,,,\n")
    write_list("2.csv", "")
    runs = simulate(only: [], () => tasks.map_index(3, index => {
      if index > 0 { wait(overlap.delay) }
      run_command(command("{index}.csv", [quick, journaled]))
    }))

    for run in runs {
      expect run.stderr == "" and not run.stdout.contains("Dropped")
      expect run.exit_code == Int(run.stdout.contains("  Stopped: a later run has taken over\n"))
    }

    expect_weekly_prices()
    finish_what_is_carried()
  })
}

// ## A reading that another run gets in the way of

test "an earlier run's write that gets there first doesn't stop a later run" {
  with_stores(() => {
    write_list("milk.csv", "milk,1.50,,,\n")
    first = start_command(command("tea.csv", [quick, journaled]))
    wait(55s)

    // The rise reaches register 2 after the second run has read it, and before that run's write.
    set_peer("north-2", :slow(10s))
    wait(8s)
    expect Peers.charged("tea") == "320 or 300"
    if each(false, true) { first.signal(:kill) }
    set_peer("north-2", :ok)
    set_peer("north-gateway", :slow(12s))
    second = run_command(command("milk.csv", [quick, journaled]))

    expect second.exit_code == 0 and second.stderr == ""
    expect Peers.charged("milk") == "150" and Peers.charged("tea") == "320"
    expect_nothing_remembered()
  })
}

test "a rise that's written while a run reads the store isn't someone else's change" {
  with_stores(() => {
    first = start_command(command("tea.csv", [quick, journaled]))
    wait(55s)

    // The second run reads the journal before the rise is sent, and register 2 after it has come.
    set_peer("north-2", :slow(10s))
    second = start_command(command("empty.csv", [quick, journaled, each("", "--dry-run")]))
    wait(1s)
    set_peer("north-2", :ok)
    expect first.wait_for_exit(1m) == 0
    expect second.wait_for_exit(1m) == 0 and second.stdout() == "North\n"
  })
}

// Register 2 answers the run's reading, and then goes down. Register 1 takes an earlier run's rise
// of tea, and only then answers. Returns both runs, while the later one is retrying register 2.
fn read_across_a_rise(flags: Str) -> List<HostProcess> {
  write_list("milk.csv", "milk,1.50,,,\n")
  earlier = start_command(command("tea.csv", [quick, journaled]))
  wait(55s)
  set_peer("north-1", :slow(10s))
  later = start_command(command("milk.csv", [quick, journaled, flags]))
  wait(1s)
  set_peer("north-1", :ok)
  set_peer("north-2", :status(503))
  wait(15s)
  expect Peers.charged("tea") == "320 or 300" and later.exit_code() is none
  [earlier, later]
}

test "a rise that only one register took during a reading isn't dropped, and the next run finishes it" {
  (flags, is_listed_again, milk) = each(
    ("", true, "    milk (carried): 2.00 -> 1.40\n"),
    ("", false, "    milk (carried): 2.00 -> 1.50\n"),
    ("--dry-run", false, ""),
  )
  with_stores(() => {
    var runs = read_across_a_rise(flags)
    write_list("other.csv", "milk,1.40,,,\n")
    if is_listed_again {
      runs.push(start_command(command("other.csv", [quick, journaled])))
    }

    for run in runs { expect run.wait_for_exit(2m) == 1 }

    set_peer("north-2", :ok)
    stdout = "North\n  Completed:\n{milk}    tea (carried): 3.20 or 3.00 -> 3.20\n"
    expect run_command(command("empty.csv", [quick, journaled])) == CommandResult { stdout }
    for run in runs { expect not run.stdout().contains("Dropped") }
  })
}

test "a run that can't read the store again reports such a rise as carried" {
  (flags, stdout) = each(
    (
      "",
      """
        North
          Stopped: another run with this journal was changing the store
          Held:
            the labels haven't confirmed
              milk: 2.00 -> 1.50
            the labels haven't confirmed
              tea (carried): 3.20 or 3.00 -> 3.20

        """,
    ),
    (
      "--dry-run",
      """
        North
          This plan may be out of date
          Planned:
            milk: 2.00 -> 1.50; registers, then labels
            tea (carried): 3.20 or 3.00 -> 3.20; registers, labels, grace period, then registers again

        """,
    ),
  )
  with_stores(() => {
    later = read_across_a_rise(flags)[1]
    expect later.wait_for_exit(2m) == 1 and later.stdout() == stdout
  })
}

test "a run that never took the store over forgets nothing, though a later one owns it" {
  with_stores(() => {
    later = read_across_a_rise("--max-change 20")[1]
    write_list("other.csv", "tea,3.10,,,\n")
    expect run_command(command("other.csv", [quick, journaled])).exit_code == 1
    expect later.wait_for_exit(1m) == 1 and sections_with(later.stdout(), "milk") == ["Refused"]

    set_peer("north-2", :ok)
    expect sections_with(
      run_command(command("empty.csv", [quick, journaled])).stdout,
      "milk (carried)",
    ) == ["Refused"]
  })
}
