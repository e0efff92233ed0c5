// What the journal remembers of one store, and the rules for changing that.
//
// No run waits for another's devices. It reads the memory and then the store, and takes over only
// if the memory's version is still the same. From then on, it checks before each write that it's
// still the owner. That leaves at most one write of an earlier run on its way, which the registers
// refuse unless it gets there first.
part handover, old_memory

import bytes { Bytes }
import ./change { Change }
import ./limit { KeptLimit, Percent }
import ./plan { Plan }
import ./progress { Progress }
import ./safeguards { Safeguards }
import ./setback { Outdated, Setback }
import ./shelf { Shelf }
import ./sighting { Sighting }
import ./terms { Prices, Terms }
import ./wait { Wait, Waits }

// All that's kept of one product's unfinished change.
pub data Remembered {
  wanted: Terms,
  run: Int,             // the latest that has listed it or worked on it
  grace: Duration,      // that it was last listed with, or 0s if its journal kept none
  limit: KeptLimit?,    // likewise, until every register has accepted a write for it
  sighting: Sighting?,  // once a run has read the store since it was listed
  wait: Wait?,
}

pub type Memory {
  pub readonly store: Text,
  pub readonly runs: Int = 0,   // Each run is numbered as it remembers its list, starting from 1.
  pub readonly owner: Int = 0,  // No run before this one may change the store.
  pub readonly changes: Map<Text, Remembered> = Map(),

  // Goes up with anything that could make a run that's reading the store misjudge it.
  pub readonly version: Int = 0,

  // Of the last write that every register accepted, and of those that have been sent since.
  revisions: List<Int> = [],

  // Each product's terms in the writes that have been sent since, which any register may have.
  unanswered: Map<Text, List<Terms>> = Map(),

  // A cut with no label is forgotten at once, but may get one while its run goes on. It then waits
  // with its group, and that time still counts if it's listed again.
  waits_without_change: Waits = Map(),
}

pub Memory is Bytes {
  is_saved = true
  version = 2
  fn upgrade(take old: MemoryV1) -> Memory { old.into_memory() }
}

pub spec fn Memory.is_blank(self) -> Bool {
  @changes.is_empty() and @waits_without_change.is_empty()
}

spec fn Memory.limit_of(self, product: Text) -> KeptLimit? { @changes.get(product)?.limit }

spec fn Memory.wait_of(self, product: Text) -> Wait? {
  @changes.get(product)?.wait else @waits_without_change.get(product)
}

pub fn Memory.new(store: Str) -> Memory { Memory { store } }

fn Memory.waits(self) -> Waits {
  claim every product: Text { result.get(product) == @wait_of(product) }

  var waits = copy @waits_without_change
  waits.reserve(@changes.count((_, change) => change.wait is not none))
  for product, change in @changes {
    if change.wait is some(wait) { waits[product] = wait }
  }

  waits
}

// Returns whether any product has lost its wait.
fn Memory.replace_waits(edit self, take waits: Waits) -> Bool {
  claim every product: Text { @wait_of(product) == (old waits).get(product) }
  claim @has_same_rows(old self) and @loses_only(old self, [])

  var is_any_lost = @waits_without_change.any((product, _) => not waits.has(product))
  for product, edit change in @changes {
    wait = waits.swap_remove(product)
    if wait is none and change.wait is not none { is_any_lost = true }
    change.wait = wait
  }

  @waits_without_change = waits
  is_any_lost
}

// Starts the run with this number.
pub fn Memory.remember(edit self, run: Int, listed: Prices, safeguards: Safeguards) {
  proved require run > @runs

  // A row replaces any change of its product, and its limit even if that's none. The others stay.
  claim @runs == run
  claim every product, wanted in listed {
    @changes.get(product) is some(change)
      and change.wanted == wanted
      and change.run == run
      and change.grace == safeguards.grace
      and change.limit == safeguards.max_change.map(percent => KeptLimit { percent })
  }

  claim every product: Text {
    listed.has(product) or @changes.get(product) == (old @changes).get(product)
  }

  // No earlier run goes on with a change that's replaced, even if this one can't read the store.
  claim every product, wanted in listed {
    if (old @changes).get(product) is some(before) and before.wanted != wanted { @owner == @runs }
  }

  @runs = run
  @version += 1
  limit = safeguards.max_change.map(percent => KeptLimit { percent })
  for product, wanted in listed {
    invariant every other: Text {
      if not listed.has(other) or _rest.has(other) {
        @changes.get(other) == (old @changes).get(other)
      }
    }

    var wait = @waits_without_change.swap_remove(product)
    if edit @changes.get(product) is some(before) {
      if before.wanted == wanted { wait = before.wait.take() } else { @owner = run }
    }

    @changes[product] = Remembered {
      wanted,
      run,
      grace: safeguards.grace,
      limit,
      sighting: none,
      wait,
    }
  }
}

// Whether it has just the changes of `before`, with the same terms, runs and grace periods.
spec fn Memory.has_same_rows(self, before: Memory) -> Bool {
  every product: Text {
    match @changes.get(product) {
      some(change) => before.changes.get(product) is some(was)
        and was.wanted == change.wanted
        and was.run == change.run
        and was.grace == change.grace
      none => not before.changes.has(product)
    }
  }
}

// Whether it has the same changes as `before`, with their limits and grace periods, apart from any
// of `forgotten`.
spec fn Memory.loses_only(self, before: Memory, forgotten: [Text]) -> Bool {
  every product: Text {
    match @changes.get(product) {
      some(change) => before.changes.get(product) is some(was)
        and was.wanted == change.wanted
        and was.grace == change.grace
        and was.limit == change.limit
      none => forgotten.has(product) or not before.changes.has(product)
    }
  }
}

fn Memory.check_turn(self, run: Int) {
  claim succeeds == (@owner <= run <= @runs)

  if @runs < run {
    fail Setback.unusable("it was removed or replaced during the run")
  }

  if @owner > run { fail Setback.later_owner }
}

// What a run has read and planned, as it takes the store over.
pub data Takeover {
  handover: read Handover,
  plan: read Plan,
  shelves: read Shelf,
  revisions: [Int],     // that each register was at
  first_revision: Int,  // of the run's first write, and of its screens
}

fn Remembered.note_sighting(edit self, change: Change, takeover: Takeover) {
  // A gateway that lists no labels says nothing of them, so what was known still stands. If they've
  // never been seen, only a screen that outranks this run's is sure to have come since.
  if takeover.shelves.is_empty() {
    seen = @sighting.take() else Sighting.of([], [], takeover.first_revision)
    @sighting = Sighting { ..seen, charged: change.charged }
    return
  }

  revision = takeover.revisions.max() else panic("a store has a register")
  @sighting = Sighting.of(change.charged, takeover.shelves.labels_of(change.product), revision)
}

pub fn Memory.take_over(edit self, run: Int, takeover: Takeover) {
  // The plan was made from the latest rows, and no later run has begun.
  claim if succeeds {
    takeover.handover.outdated is none
      and old @version == takeover.handover.version
      and old @owner <= run
  }

  claim if succeeds { @owner == run }
  claim @loses_only(old self, takeover.handover.done_without_labels)

  if takeover.handover.outdated is some(cause) { fail Setback.outdated(cause) }
  if @version != takeover.handover.version { fail Setback.outdated(:journal_changed) }
  @check_turn(run)
  @owner = run
  @version += 1

  // This run's first write will hide any that someone else has made.
  _ = @replace_waits(takeover.handover.waits)
  for group in takeover.plan.groups {
    for change in group {
      edit taken = @changes.get(change.product) else continue
      taken.run = max(taken.run, run)
      taken.note_sighting(change, takeover)
    }
  }

  for refusal in takeover.plan.refusals {
    for change in refusal.group {
      if edit @changes.get(change.product) is some(refused) {
        refused.note_sighting(change, takeover)
      }
    }
  }

  @forget(run, takeover.handover.done_without_labels)
}

// `grace` is what the run goes by.
pub fn Memory.begin_write(edit self, run: Int, prices: Prices, revision: Int, grace: Duration) {
  claim if succeeds { @owner <= run and @is_enough_grace(grace, prices) }
  claim @has_same_rows(old self)

  // The write may never reach a register, so it takes no limit away.
  claim every product: Text {
    if (old self).limit_of(product) is some(before) {
      @limit_of(product) is some(kept)
        and kept.percent == before.percent
        and every write in kept.writes {
          before.writes.has(write) or (write == revision and prices.has(product))
        }
    }
  }

  @check_turn(run)
  if @longest_grace(prices) > grace { fail Setback.outdated(:longer_grace) }

  @version += 1
  @revisions.push(revision)
  for product, sent in prices {
    @unanswered.get_or_insert(product, []).push_unique(sent)
    edit change = @changes.get(product) else continue
    if edit change.limit is some(kept) { kept.writes.push(revision) }
  }
}

// No earlier write can take effect now, since every register has moved on.
pub fn Memory.end_write(edit self, run: Int, prices: Prices, revision: Int) {
  claim @has_same_rows(old self)
  claim every product: Text {
    prices.has(product) or @limit_of(product) == (old self).limit_of(product)
  }

  @check_turn(run)
  @version += 1
  @revisions = [revision]
  @unanswered = Map()
  for product, taken in prices {
    edit change = @changes.get(product) else continue
    if edit change.sighting is some(seen) { seen.charged = [taken] }
    change.limit = none
  }
}

// A run that's reading the store can do without the latest time, but has to know of a new start.
pub fn Memory.record(edit self, run: Int, so_far: Progress) {
  claim if succeeds { @owner <= run }
  claim @loses_only(old self, so_far.done_without_labels())
  claim if so_far.shelves.is_empty() { @loses_only(old self, []) }

  @check_turn(run)
  is_any_lost = @replace_waits(so_far.waits())
  if is_any_lost { @version += 1 }
  @forget(run, so_far.done_without_labels())
}

// A change that a later run has made its own is left for that run to finish.
pub fn Memory.forget(edit self, run: Int, products: [Text]) {
  claim every product: Text {
    before = (old @changes).get(product)
    is_forgotten = products.has(product) and before is some(change) and change.run <= run <= @owner
    @changes.get(product) == if is_forgotten { none } else { before }
  }

  for product in products {
    if @changes.get(product) is some(change) and change.run <= run <= @owner {
      _ = @changes.swap_remove(product)
      @version += 1
    }
  }
}
