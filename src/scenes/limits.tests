// What `--max-change` refuses.
import server/scenarios {
  CommandResult, Peers, checkpoint, run_command, set_peer, start_command, wait,
}
import ./fake_stores { FakeStores, Tag }
import ./faults { Fate }
import ./helpers {
  MaxChange, command, expect_nothing_remembered, expect_taken_over, journaled, kill_after,
  list_while_unread, milk_line, over_half, quick, sections_with, was_sent, with_stores, write_list,
}

with scenarios

with Peers = FakeStores.new()

// ## Without a journal

test "rows that are over the limit are refused, and the rest go ahead" {
  with_stores(() => {
    write_list(
      "list.csv",
      "milk,189,,,\ntea,3.20,,,\npeach,0.90,Yogurt,3,2.00\nplum,0,Yogurt,3,2.00\n",
    )
    before = [Peers.snapshot("milk"), Peers.snapshot("plum")]
    since = checkpoint()
    run = start_command(command("list.csv", ["--max-change 50"]))
    expect run.wait_for_exit(62m) == 1 and run.stderr() == "" and run.stdout() == """
      North
        Completed:
          tea: 3.00 -> 3.20
          peach: 0.85 (Yogurt 3 for 2.00) -> 0.90 (Yogurt 3 for 2.00)
        Refused:
          milk: 2.00 -> 189.00; {over_half}
          plum: 0.85 (Yogurt 3 for 2.00) -> 0.00 (Yogurt 3 for 2.00); {over_half}

      """
    expect [Peers.snapshot("milk"), Peers.snapshot("plum")] == before
    expect was_sent("tea", since) and not was_sent("milk", since) and not was_sent("plum", since)
    expect Peers.charged("tea") == "320" and Peers.charged("peach") == "90 3/200"
  })
}

test "a change of exactly the limit passes" {
  with_stores(() => {
    write_list("list.csv", "tea,4.50,,,\nmilk,1.00,,,\n")
    run = start_command(command("list.csv", ["--max-change 50"]))
    expect run.wait_for_exit(62m) == 0
    expect run.stdout() == "North\n  Completed:\n    tea: 3.00 -> 4.50\n    milk: 2.00 -> 1.00\n"
    expect Peers.charged("tea") == "450" and Peers.charged("milk") == "100"
  })
}

test "a change of a cent more than the limit is refused, in a dry run too" {
  with_stores(() => {
    write_list("list.csv", "tea,4.51,,,\nmilk,0.99,,,\n")
    since = checkpoint()
    expect run_command(command("list.csv", ["--max-change 50", each("", "--dry-run")]))
      == CommandResult {
        exit_code: 1,
        stdout: """
          North
            Refused:
              tea: 3.00 -> 4.51; {over_half}
              milk: 2.00 -> 0.99; {over_half}

          """,
      }

    expect since.outgoing_calls("POST").is_empty()
  })
}

test "a product that's over the limit at one register is refused, and its overcharge is reported" {
  with_stores(() => {
    Peers.set_by_hand("2", "milk", 250)
    write_list("list.csv", "milk,1.10,,,\ntea,2.90,,,\n")
    expect run_command(command("list.csv", ["--max-change 50", "--dry-run"])) == CommandResult {
      exit_code: 1,
      stdout: """
        North
          Overcharging:
            {milk_line}
          Planned:
            tea: 3.00 -> 2.90; registers, then labels
          Refused:
            milk: 2.00 or 2.50 -> 1.10; {over_half}

        """,
    }
  })
}

test "each store measures for itself" {
  with_stores(() => {
    for register in ["1", "2"] { Peers.set_by_hand(register, "milk", 100) }
    write_list("list.csv", "milk,1.80,,,\n")
    expect run_command(command("list.csv", [quick, "--max-change 50"], "both.json"))
      == CommandResult {
        exit_code: 1,
        stdout: """
          North
            Refused:
              milk: 1.00 -> 1.80; {over_half}

          South
            Completed:
              milk: 2.00 -> 1.80

          """,
      }
  })
}

test "an offer isn't ended while a product that's over the limit has it" {
  with_stores(() => {
    write_list("list.csv", "peach,0.85,Yogurt,4,3\nplum,90,Yogurt,4,3\nmilk,1.80,,,\n")
    expect run_command(command("list.csv", ["--max-change 50"])) == CommandResult {
      exit_code: 1,
      stdout: """
        North
          Completed:
            milk: 2.00 -> 1.80
          Refused:
            plum: 0.85 (Yogurt 3 for 2.00) -> 90.00 (Yogurt 4 for 3.00); {over_half}
            peach: 0.85 (Yogurt 3 for 2.00) -> 0.85 (Yogurt 4 for 3.00); Yogurt 3 for 2.00 can't end while plum keeps it

        """,
    }

    expect Peers.charged("peach") == "85 3/200" and Peers.charged("plum") == "85 3/200"
  })
}

test "a label of a product that's over the limit is to be replaced if it keeps an offer from ending" {
  with_stores(() => {
    for register in ["1", "2"] { Peers.set_terms_by_hand(register, "plum", Tag { cents: 85 }) }
    write_list("list.csv", "peach,0.85,,,\nplum,85,,,\n")
    run = run_command(command("list.csv", ["--max-change 50"]))
    expect run.exit_code == 1 and sections_with(run.stdout, "peach") == ["Held"]
    expect sections_with(run.stdout, "plum") == ["Overcharging", "Refused", "Replace by hand"]
    expect Peers.charged("peach") == "85 3/200"
  })
}

// ## With a journal

test "a carried change that's over the limit is refused, and then forgotten" {
  with_stores(() => {
    list_while_unread("milk,189,,,\n", each("--max-change 50", ""))
    arguments = command("empty.csv", ["--max-change 50", journaled])
    refused = CommandResult {
      exit_code: 1,
      stdout: "North\n  Refused:\n    milk (carried): 2.00 -> 189.00; {over_half}\n",
    }

    expect run_command("{arguments} --dry-run") == refused and run_command(arguments) == refused
    expect run_command(arguments) == CommandResult { stdout: "North\n" }
    expect_nothing_remembered()
  })
}

test "a carried change isn't held to a limit that it was listed again without" {
  with_stores(() => {
    for flags in ["--max-change 50", ""] { list_while_unread("milk,0.50,,,\n", flags) }
    expect run_command(command("empty.csv", [journaled, each("", "--max-change 75")]))
      == CommandResult { stdout: "North\n  Completed:\n    milk (carried): 2.00 -> 0.50\n" }
  })
}

test "carried changes that are over the limit come after the list's own, and before other refusals" {
  with_stores(() => {
    list_while_unread("milk,189,,,\n", "")
    write_list("list.csv", "plum,0.85,,,\ntea,0,,,\n")
    expect run_command(command("list.csv", ["--max-change 50", journaled])).stdout == """
      North
        Refused:
          tea: 3.00 -> 0.00; {over_half}
          milk (carried): 2.00 -> 189.00; {over_half}
          plum: 0.85 (Yogurt 3 for 2.00) -> 0.85; Yogurt 3 for 2.00 can't end while peach keeps it

      """
    expect_nothing_remembered()
  })
}

test "a run with a limit takes over a large rise that's waiting, and nobody finishes it" {
  with_stores(() => {
    write_list("large.csv", "tea,6.00,,,\n")
    write_list("later.csv", each("", "milk,1.50,,,\n"))
    first = start_command(command("large.csv", [journaled]))
    wait(40m)
    second = run_command(command("later.csv", ["--max-change 50", journaled]))
    expect second.exit_code == 1
    expect second.stdout.ends_with("  Refused:\n    tea (carried): 3.00 -> 6.00; {over_half}\n")

    expect_taken_over(first)
    expect_nothing_remembered()
    expect Peers.charged("tea") == "300" and Peers.shown("tea") == "600"
  })
}

test "a refusal that was never printed is carried, or dropped if someone else has changed it" {
  with_stores(() => {
    write_list("list.csv", "milk,189,,,\ntea,3.20,,,\n")
    kill_after(10s, command("list.csv", [quick, journaled, "--max-change 50"]))
    is_changed = each(false, true)
    if is_changed { Peers.set_by_hand("1", "milk", 189) }

    run = run_command(command("empty.csv", [quick, journaled, "--max-change 50"]))
    expect run.exit_code == 1 and sections_with(run.stdout, "tea") == ["Completed"]
    expect sections_with(run.stdout, "milk") == [if is_changed { "Dropped" } else { "Refused" }]
    expect_nothing_remembered()
  })
}

test "a run that has to read the store again measures by what it then reads" {
  with_stores(() => {
    write_list("cut.csv", "tea,1.55,,,\n")
    first = start_command(command("tea.csv", [quick, journaled]))
    wait(55s)

    // The rise to 3.20 reaches the registers after the second run has read them at 3.00.
    for peer in ["north-1", "north-2"] { set_peer(peer, :slow(10s)) }
    wait(8s)
    expect Peers.charged("tea") == "300"
    first.signal(:kill)
    for peer in ["north-1", "north-2"] { set_peer(peer, :ok) }
    set_peer("north-gateway", :slow(12s))
    expect run_command(command("cut.csv", [quick, journaled, "--max-change 50"])) == CommandResult {
      exit_code: 1,
      stdout: "North\n  Refused:\n    tea: 3.20 -> 1.55; {over_half}\n",
    }

    expect Peers.charged("tea") == "320" and Peers.shown("tea") == "320"
  })
}

// ## The limit that a row was listed with

const plum_cut = "plum: 0.85 (Yogurt 3 for 2.00) -> 0.80 (Yogurt 3 for 2.00)"

test "a slip that one run refused is refused by the run that carries it, until it's listed again" {
  with_stores(() => {
    write_list("slip.csv", "milk,0,,,\ntea,3.20,,,\n")
    write_list("plum.csv", "plum,0.80,Yogurt,3,2.00\n")
    before = Peers.snapshot("milk")
    kill_after(10m, command("slip.csv", [journaled, "--max-change 50"]))
    run = start_command(command("plum.csv", [journaled, each("", "--max-change 200")]))
    expect run.wait_for_exit(1h) == 1 and run.stdout() == """
      North
        Completed:
          {plum_cut}
          tea (carried): 3.00 -> 3.20
        Refused:
          milk (carried): 2.00 -> 0.00; {over_half}

      """
    expect Peers.snapshot("milk") == before

    write_list("milk.csv", "milk,0,,,\n")
    expect run_command(command("milk.csv", [journaled]))
      == CommandResult { stdout: "North\n  Completed:\n    milk: 2.00 -> 0.00\n" }
  })
}

test "a slip keeps its limit in a store that was down" {
  with_stores(() => {
    list_while_unread("milk,0,,,\n", "--max-change 50")
    expect run_command(command("empty.csv", [journaled, each("", "--dry-run")])) == CommandResult {
      exit_code: 1,
      stdout: "North\n  Refused:\n    milk (carried): 2.00 -> 0.00; {over_half}\n",
    }
  })
}

test "a row loses its limit once any register has begun the change" {
  with_stores(() => {
    // The registers drop to what the label shows, and 2.00 is far over the limit from there.
    Peers.hang_by_hand("L1", "milk", "aisle 1", Tag { cents: 19 })
    Peers.set_radio("L1", :dead)
    if each(false, true) { Peers.jam_register("2") }
    write_list("milk.csv", "milk,2.00,,,\n")
    expect run_command(command("milk.csv", [quick, journaled, "--max-change 50"])).exit_code == 1
    expect Peers.item_prices("milk")[0] == 19

    Peers.mend_register("2")
    Peers.set_radio("L1", :works)
    expect run_command(command("empty.csv", [quick, journaled])).exit_code == 0
      and Peers.charged("milk") == "200"
  })
}

test "a row keeps its limit if no register took the write for it" {
  with_stores(() => {
    write_list("cut.csv", "tea,1.55,,,\n")
    first = start_command(command("tea.csv", [quick, journaled]))
    wait(55s)

    // The rise to 3.20 reaches the registers between the second run's reading and its write.
    for peer in ["north-1", "north-2"] { set_peer(peer, :slow(10s)) }
    wait(8s)
    first.signal(:kill)
    for peer in ["north-1", "north-2"] { set_peer(peer, :ok) }
    set_peer("north-gateway", :slow(12s))
    since = checkpoint()
    kill_after(15s, command("cut.csv", [quick, journaled, "--max-change 50"]))
    expect was_sent("tea", since) and Peers.charged("tea") == "320"

    set_peer("north-gateway", :ok)
    expect run_command(command("empty.csv", [quick, journaled])) == CommandResult {
      exit_code: 1,
      stdout: "North\n  Refused:\n    tea (carried): 3.20 -> 1.55; {over_half}\n",
    }
  })
}

// There are few of these, so that the runs of a history often disagree about one row.
table MilkRow | text: Str        | cents: Int? {
  unlisted    | ""               | none
  free        | "milk,0,,,\n"    | 0
  cut         | "milk,1.20,,,\n" | 120
  rise        | "milk,3.50,,,\n" | 350
}

table Caution | flags: Str        | max_change: MaxChange? {
  no_limit    | ""                | none
  loose       | "--max-change 60" | 60
  tight       | "--max-change 20" | 20
}

data Attempt { milk: MilkRow, caution: Caution, fate: Fate }

// What becomes of milk, by README.md's "Catch a slip in the list".
type MilkLedger { charged: Int = 200, wanted: Int? = none, max_change: MaxChange? = none }

// Returns the limit that milk is refused by, if it is.
fn MilkLedger.play(edit self, attempt: Attempt) -> MaxChange? {
  if attempt.milk is not :unlisted {
    @wanted = attempt.milk.cents
    @max_change = attempt.caution.max_change
  }

  wanted = try @wanted
  if attempt.fate is :blind { return none }

  limits: List<MaxChange> = [@max_change, attempt.caution.max_change].filter_map(percent => percent)
  broken = limits.filter(percent => (wanted - @charged).abs() > @charged * percent / 100)
  if broken.is_empty() {
    @max_change = none
    if wanted < @charged or attempt.fate is :goes_on { @charged = wanted }
  }

  // It's forgotten once a report has called it refused or completed.
  if attempt.fate is not :killed and (not broken.is_empty() or @charged == wanted) {
    @wanted = none
  }

  broken.min()
}

// Returns the report, if there is one. Here it's a register that a blind run can't read.
fn Attempt.run(self) -> Text {
  set_peer("north-1", if @fate is :blind { :status(404) } else { :ok })
  run = start_command(command("list.csv", [quick, journaled, @caution.flags]))
  _ = run.wait_for_exit(10s)
  @fate.strike(run)
  expect run.wait_for_exit(10m) is not none
  run.stdout()
}

test "over any runs, a row is held to its own limit and to that of the run that carries it" (
  attempts: [Attempt; 8],
) {
  set_time_limit(120s)
  with_stores(() => {
    Peers.set_radio("L2", :dead)  // So every run has something to wait for.
    var ledger = MilkLedger {}
    for attempt in attempts {
      write_list("list.csv", "tea,3.00,,,\n{attempt.milk.text}")
      since = checkpoint()
      printed = attempt.run()

      broken = ledger.play(attempt)
      expect Peers.charged("milk") == "{ledger.charged}"
      if broken is some(percent) {
        expect not was_sent("milk", since)
        expect attempt.fate is :killed or printed.contains("by more than {percent}%\n")
      } else {
        expect not printed.contains("Refused")
      }
    }
  })
}
