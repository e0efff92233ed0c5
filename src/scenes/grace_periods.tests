// How long a change waits when it goes from one run to the next.
import server/scenarios { Peers, checkpoint, run_command, set_peer, start_command, wait }
import ./fake_stores { FakeStores, shopping_time, yogurt }
import ./faults { Fate }
import ./helpers {
  command, expect_nothing_remembered, expect_taken_over, expect_tea_to_rise, journaled, kill,
  kill_after, leave_tea_one_label, list_while_unread, quick, take_down, with_stores, write_list,
}

with scenarios

with Peers = FakeStores.new()

// ## The time already waited

test "an urgent cut comes at once, and doesn't hold up a rise that's waiting" {
  with_stores(() => {
    write_list("milk.csv", "milk,1.50,,,\n")
    first = start_command(command("tea.csv", [journaled]))
    wait(40m)
    second = start_command(command("milk.csv", [journaled]))
    wait(1s)
    expect Peers.charged("milk") == "150" and Peers.shown("milk") == "150"

    expect_tea_to_rise(second, 20m - 1s, 22m)
    expect_taken_over(first)
    expect second.stdout() == """
      North
        Completed:
          milk: 2.00 -> 1.50
          tea (carried): 3.00 -> 3.20

      """
    expect_nothing_remembered()
  })
}

test "the time before a crash counts toward the new grace period, and the time after it doesn't" {
  with_stores(() => {
    kill_after(40m, command("tea.csv", [journaled]))
    wait(140m)
    list = each("empty.csv", "tea.csv")
    shortened = if list == "tea.csv" { 0s } else { 20m }
    (flags, left) = each(("", 20m), ("--grace 2h", 80m), ("--grace 10m", shortened))
    run = start_command(command(list, [journaled, flags]))
    expect_tea_to_rise(run, left, left + 2m)
  })
}

test "the time adds up over runs, even ones that end before the labels confirm again" {
  with_stores(() => {
    leave_tea_one_label()
    for _ in 0..2 { kill_after(20m, command("tea.csv", [journaled])) }
    Peers.set_radio("L2", each(:works, :slow(1m), :dead))
    for time in [100ms, 10s] { kill_after(time, command("empty.csv", [journaled])) }
    wait(5m)
    Peers.set_radio("L2", :works)
    expect_tea_to_rise(start_command(command("empty.csv", [journaled])), 20m, 22m)
  })
}

test "the time is kept if a run is killed before it hears that the registers took its write" {
  with_stores(() => {
    kill_after(40m, command("tea.csv", [journaled]))
    set_peer("north-2", :slow(2s))
    kill_after(3s, command("empty.csv", [journaled]))
    set_peer("north-2", :ok)
    wait(1m)
    expect_tea_to_rise(start_command(command("empty.csv", [journaled])), 20m, 22m)
  })
}

type Break =
  | cut_by_hand
  | run_without_journal
  | register_reset
  | new_label
  | blank_label
  | other_terms

test "the grace period starts again after a break, even if the run that found it is killed" {
  with_stores(() => {
    leave_tea_one_label()
    write_list("milk.csv", "milk,1.50,,,\n")
    write_list("other.csv", "tea,3.10,,,\n")
    kill_after(40m, command("tea.csv", [journaled]))
    wait(80m)
    match each(Break.all) {
      :cut_by_hand => Peers.set_by_hand("1", "milk", 150)
      :run_without_journal => _ = run_command(command("milk.csv", [quick]))
      :register_reset => Peers.reset_register("2")
      :new_label => Peers.link("L5", "tea")
      :blank_label => Peers.link("L2", "tea")
      :other_terms => {
        set_peer("north-gateway", :down)
        for list in ["other.csv", "tea.csv"] { _ = run_command(command(list, [journaled])) }
        set_peer("north-gateway", :ok)
      }
    }

    wait(1h)
    if each(false, true) { kill_after(100ms, command("empty.csv", [journaled])) }
    expect_tea_to_rise(start_command(command("empty.csv", [journaled])), 1h, 62m)
  })
}

test "a write that a run never heard back from doesn't hide someone else's" {
  with_stores(() => {
    // Revisions that are ahead of the clock are the easiest to mix up.
    for register in ["1", "2"] { Peers.set_register_revision(register, 1 << 50) }
    kill_after(40m, command("tea.csv", [journaled]))
    if each(false, true) {
      // The change by hand comes first, and both registers take the write.
      Peers.set_by_hand("1", "milk", 150)
      set_peer("north-2", :slow(2s))
      kill_after(3s, command("empty.csv", [journaled]))
      set_peer("north-2", :ok)
    } else {
      // Neither takes it, and the change by hand has the next revision.
      for register in ["1", "2"] { Peers.jam_register(register) }
      kill_after(3s, command("empty.csv", [journaled]))
      for register in ["1", "2"] { Peers.mend_register(register) }
      Peers.set_by_hand("1", "milk", 150)
    }

    wait(1m)
    expect_tea_to_rise(start_command(command("empty.csv", [journaled])), 1h, 62m)
  })
}

test "a label that goes blank while a later run reads the store starts the grace period again" {
  with_stores(() => {
    leave_tea_one_label()
    first = start_command(command("tea.csv", [journaled]))
    wait(40m)

    // The first run has mended the label before the second has heard from register 2.
    set_peer("north-2", :slow(35s))
    second = start_command(command("empty.csv", [journaled]))
    wait(1s)
    set_peer("north-2", :ok)
    Peers.link("L2", "tea")
    expect_tea_to_rise(second, 1h, 62m)
    expect_taken_over(first)
  })
}

test "a row with other terms waits a whole grace period, and the old ones are never charged" {
  with_stores(() => {
    write_list("other.csv", "tea,3.10,,,\n")
    kill_after(40m, command("tea.csv", [journaled]))
    wait(140m)
    since = checkpoint()
    expect_tea_to_rise(start_command(command("other.csv", [journaled])), 1h, 62m, "310")
    expect_nothing_remembered()
    expect not since.outgoing_calls("POST").any(call => call.contains(`"cents":320`))
  })
}

test "a cut that was forgotten for having no label keeps the time that it waits once it has one" {
  with_stores(() => {
    take_down("L3")
    write_list("yogurt.csv", "peach,0.80,Yogurt,3,2\nplum,0.90,Yogurt,3,2\n")
    first = start_command(command("yogurt.csv", [journaled]))
    wait(200ms)
    Peers.link("L3", "peach")
    wait(40m)
    kill(first)
    expect not run_command(command("empty.csv", [journaled, "--dry-run"])).stdout.contains("peach")

    second = start_command(command("yogurt.csv", [journaled]))
    expect second.wait_for_exit(20m) is none and second.wait_for_exit(2m) == 0
  })
}

test "a new start holds up the changes that are tied to it, and no others" {
  with_stores(() => {
    write_list("list.csv", "tea,3.20,,,\npeach,0.90,Yogurt,3,2\nplum,0.90,Yogurt,3,2\n")
    kill_after(40m, command("list.csv", [journaled]))
    row = each("plum,0.95,Yogurt,3,2\n", "milk,2.00,Yogurt,3,2\n", "")
    if row == "" { Peers.link("L4", "plum") }
    write_list("later.csv", row)

    run = start_command(command("later.csv", [journaled]))
    wait(22m)
    expect Peers.charged("tea") == "320"
    wait(38m)
    expect Peers.charged("peach") == "85 3/200"
    expect run.wait_for_exit(2m) == 0 and Peers.charged("peach") == "90 3/200"
  })
}

// ## The grace period that a change was listed with

test "a cut with no grace period doesn't shorten that of a rise which it carries" {
  with_stores(() => {
    write_list("milk.csv", "milk,1.50,,,\n")
    kill_after(10m, command("tea.csv", [journaled]))
    run = start_command(command("milk.csv", [journaled, "--grace 0s"]))
    wait(1s)
    expect Peers.charged("milk") == "150" and Peers.shown("milk") == "150"

    expect_tea_to_rise(run, 50m - 1s, 52m)
    expect run.stdout() == """
      North
        Completed:
          milk: 2.00 -> 1.50
          tea (carried): 3.00 -> 3.20

      """
  })
}

test "listing a rise again gives it that run's grace period" {
  with_stores(() => {
    write_list("both.csv", "milk,1.50,,,\ntea,3.20,,,\n")
    kill_after(10m, command("tea.csv", [journaled]))
    run = start_command(command("both.csv", [journaled, "--grace 0s"]))
    expect run.wait_for_exit(1s) == 0 and Peers.charged("tea") == "320"
  })
}

test "a run's own rise waits as long as one that it carries, in just that store" {
  with_stores(() => {
    write_list("milk.csv", "milk,2.10,,,\n")
    kill_after(10s, command("tea.csv", [journaled, "--grace 10m"]))
    run = start_command(command("milk.csv", [quick, journaled], "both.json"))
    wait(10m)
    expect Peers.charged("milk") == "200" and Peers.charged("milk", "South") == "210"
    expect run.wait_for_exit(1m) == 0 and Peers.charged("milk") == "210"
  })
}

test "a dropped change's grace period holds nothing up" {
  with_stores(() => {
    write_list("milk.csv", "milk,2.10,,,\n")
    kill_after(10s, command("tea.csv", [journaled]))
    Peers.set_by_hand("2", "tea", 290)
    expect start_command(command("milk.csv", [quick, journaled])).wait_for_exit(2m) == 1
    expect Peers.charged("milk") == "210"
  })
}

test "a run that's waiting goes by a longer grace period, from one that couldn't read the store" {
  with_stores(() => {
    kill_after(10m, command("tea.csv", [journaled]))
    run = start_command(command("empty.csv", [journaled, "--grace 0s"]))
    wait(10m)
    list_while_unread("tea,3.20,,,\n", "--grace 2h --device-timeout 1s")
    expect_tea_to_rise(run, 100m - 10s, 102m)
  })
}

table Patience | grace: Duration {
  hasty        | shopping_time
  usual        | 3m
  patient      | 6m
}

type MinutesApart = Int where 0 <= it <= 2

// The next run starts `minutes` after this one, which may still be going.
data Leg { lists_tea: Bool, patience: Patience, fate: Fate, minutes: MinutesApart }

test "over any runs, a rise waits out the grace period that it was last listed with" (
  first: Patience,
  legs: [Leg; 4],
) {
  set_time_limit(120s)
  with_stores(() => {
    var grace = first.grace, waited = 0s
    opening = Leg { lists_tea: true, patience: first, fate: :goes_on, minutes: 0 }
    for leg in [opening] + legs[..] {
      if Peers.charged("tea") != "300" { break }
      if leg.lists_tea { grace = leg.patience.grace }
      list = if leg.lists_tea { "tea.csv" } else { "empty.csv" }
      stores = leg.fate.stores_file()
      run = start_command(command(list, [journaled, "--grace {leg.patience.grace}"], stores))
      for _ in 0..=leg.minutes * 6 {
        wait(10s)
        waited += 10s
        expect waited >= grace or Peers.charged("tea") == "300"
        leg.fate.strike(run)
      }
    }

    // Nor does it wait for longer than anyone asked.
    run = start_command(command("empty.csv", [journaled, "--grace 0s"]))
    if waited < grace { expect run.wait_for_exit(grace - waited) is none }
    expect run.wait_for_exit(min(waited, grace) + 1m) == 0 and Peers.charged("tea") == "320"
  })
}
