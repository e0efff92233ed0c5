// The journal loses no change, whatever faults and runs are drawn.
import sim
import server/scenarios { HostProcess, Peers, checkpoint, run_command, start_command, wait }
import ./fake_stores { FakeStores, yogurt }
import ./faults { Fate, Fault, Health, Onset, Seconds, run_with_faults }
import ./helpers {
  Promotion, command, expect_weekly_prices, finish_what_is_carried, journaled, kill_after, quick,
  with_stores, write_list,
}

with scenarios

with Peers = FakeStores.new()

// The faults strike a run that takes over the weekly list in its grace period, and lists milk
// again.
fn play_handover_with_faults(kinds: [sim.FaultKind], waited: Duration) {
  with_stores(() => {
    write_list("milk.csv", "milk,1.50,,,\n")
    kill_after(waited, command("weekly.csv", [quick, journaled]))
    since = checkpoint()
    run = simulate(only: kinds, () => run_command(command("milk.csv", [quick, journaled])))
    was_read = not since.outgoing_calls("GET").is_empty()
    if run.exit_code == 2 {
      culprits = ["milk.csv", "north.json", "can't use the journal"]
      expect not was_read and culprits.any(words => run.stderr.contains(words))
    }

    if run.exit_code == 0 { expect not run.stderr.contains("can't use the journal") }
    finish_what_is_carried()
    expect Peers.charged("tea") == "320" and Peers.shown("tea") == "320"
    expect Peers.charged("peach") == "85 4/300" and Peers.charged("plum") == "90 4/300"
    expect Peers.charged("milk") == "150" or (not was_read and Peers.charged("milk") == "180")
  })
}

test "a crash or a bad disk loses no change, and doesn't damage the journal" {
  set_time_limit(120s)
  play_handover_with_faults([each<sim.FaultKind>(:crash, :power_loss, :error)], 40s)
}

test "no change is lost or dropped by drawn faults of every kind" (waited: Seconds) {
  set_time_limit(120s)
  play_handover_with_faults(sim.FaultKind.all, 1s * waited)
}

test "no change is lost or dropped when any three kinds of fault meet" (faults: [Fault; 3]) {
  set_time_limit(120s)
  with_stores(() => {
    write_list("rises.csv", "milk,2.10,,,\ntea,3.20,,,\n")
    kill_after(30s, command("rises.csv", [quick, journaled]))
    first = start_command(command("weekly.csv", [quick, journaled]))
    wait(1s)
    _ = run_with_faults(command("empty.csv", [quick, journaled]), faults)
    expect first.wait_for_exit(10m) is not none

    wait(30s)  // The last late request has arrived by then.
    finish_what_is_carried()
    expect_weekly_prices()
  })
}

type Meddling = raise_milk | raise_tea | blank_label | register_reset
type Cents = Int where 10 <= it <= 13

// Peach and plum are listed together, so that nothing is refused.
data Turn {
  milk: Cents?,
  tea: Cents?,
  yogurt: (Cents, Promotion)?,
  health: Health,
  fate: Fate,
  seconds: Onset,
  meddling: Meddling?,
}

// What each product should come to in the end, by README.md's "Carry unfinished changes".
type Ledger {
  expected: Map<Text, Text> = Map(),
  unread: Set<Text> = Set(),  // listed since a run last read the store
}

// Returns the turn's rows.
fn Ledger.list(edit self, turn: Turn) -> Text {
  var rows = ""
  for (product, listed) in [
    ("milk", turn.milk.map(cents => (cents, Promotion.plain))),
    ("tea", turn.tea.map(cents => (cents, Promotion.plain))),
    ("peach", turn.yogurt),
    ("plum", turn.yogurt),
  ] {
    (cents, promotion) = listed else continue
    rows += "{product},{cents},{promotion.cells}\n"
    @expected[product] = "{cents}00{promotion.summary}"
    @unread.add(product)
  }

  if turn.fate is not :blind { @unread = Set() }
  rows
}

// Register 1 is left alone, since a run relies on some register still honoring what's in the carts.
fn Ledger.raise_by_hand(edit self, product: Str) {
  Peers.set_by_hand("2", product, 9999)
  if not @unread.has(product) { @expected[product] = "9999" }
}

// Returns the run, which may still be going.
fn Ledger.play(edit self, turn: Turn) -> HostProcess {
  write_list("turn.csv", @list(turn))
  Peers.set_radio("L2", turn.health.radio)
  run = start_command(command("turn.csv", [quick, journaled], turn.fate.stores_file()))
  _ = run.wait_for_exit(1s + 1s * turn.seconds)
  turn.fate.strike(run)

  match turn.meddling {
    some(:raise_milk) => @raise_by_hand("milk")
    some(:raise_tea) => @raise_by_hand("tea")
    some(:blank_label) => Peers.link("L4", "plum")
    some(:register_reset) => Peers.reset_register("2")
    none => {}
  }

  run
}

test "over any runs, each product ends at the last price that anyone gave it" (turns: [Turn; 4]) {
  set_time_limit(120s)
  with_stores(() => {
    var ledger = Ledger {}, runs = List<HostProcess>()
    for product in ["milk", "tea", "peach", "plum"] {
      ledger.expected[product] = Peers.charged(product)
    }

    for turn in turns { runs.push(ledger.play(turn)) }

    Peers.set_radio("L2", :works)
    runs.push(start_command(command("empty.csv", [quick, journaled])))
    for run in runs { expect run.wait_for_exit(10m) is not none }
    for product, terms in ledger.expected {
      charged = Peers.charged(product)
      expect if terms == "9999" { charged.ends_with(" or 9999") } else { charged == terms }
    }

    // Only a price that was raised by hand is dropped, and nothing is left to carry.
    is_raised = turns.any(turn => turn.meddling is some(:raise_milk | :raise_tea))
    expect is_raised or not runs.any(run => run.stdout().contains("Dropped"))
    last = run_command(command("empty.csv", [quick, journaled]))
    expect not last.stdout.contains("(carried)") and not last.stdout.contains("Dropped")
  })
}
