// How far one store's groups have come, and which labels are holding them up.
import ./change { Change }
import ./rollout { Rollout }
import ./shelf { Label, Screen, Shelf }
import ./terms { Prices }
import ./ties { Group }

pub data Timing { grace: Duration, label_timeout: Duration }

// A label, and the screen that it hasn't confirmed.
pub data Pending { label: Label, screen: Screen }

// Whether a later run has reached the label, which will then refuse this screen.
fn Pending.is_overtaken(self) -> Bool {
  @label.confirmed is some(shown) and shown.revision > @screen.revision
}

pub type Progress {
  pub readonly rollouts: List<Rollout>,
  timing: Timing,
  shelves: Shelf,
  checked_at: MonotonicTime = MonotonicTime.distant_past(),

  // By label and product. An entry outlasts the label's confirmation, so that one that keeps going
  // blank can't start the grace period again forever.
  first_sent: Map<(Text, Text), MonotonicTime> = Map(),
}

pub fn Progress.new(
  groups: [Group],
  revision: Int,
  take shelves: Shelf,
  timing: Timing,
) -> Progress {
  Progress { rollouts: groups.map(group => Rollout.new(group, revision)), timing, shelves }
}

pub fn Progress.pending(self) -> List<Pending> {
  var found = List<Pending>()
  for rollout in @rollouts {
    if rollout.status is :confirmed(_, _) { continue }
    for change in rollout.group {
      screen = Screen { revision: rollout.revision, terms: change.wanted }
      for label in @shelves.labels_of(change.product) {
        if label.confirmed != screen { found.push(Pending { label, screen }) }
      }
    }
  }

  found
}

pub fn Progress.mark_sent(edit self, sent: [Pending], now: MonotonicTime) {
  for item in sent {
    _ = @first_sent.get_or_insert((item.label.id, item.label.product), now)
  }
}

// Records what the labels had confirmed by `now`.
pub fn Progress.check(edit self, take shelves: Shelf, now: MonotonicTime) {
  for edit rollout in @rollouts { rollout.check(shelves, now) }
  @shelves = shelves
  @checked_at = now
}

pub fn Progress.is_overtaken(self) -> Bool { @pending().any(item => item.is_overtaken()) }

pub fn Progress.is_in_grace_period(self) -> Bool {
  @rollouts.any(rollout => {
    rollout.status is :confirmed(_, _)
      and not (rollout.is_written or rollout.is_ready(@timing.grace))
  })
}

// The rises and the ends of offers that the registers may take now.
pub fn Progress.final_prices(self) -> Prices {
  claim every product, final in result {
    any rollout in @rollouts {
      rollout.is_ready(@timing.grace)
        and any change in rollout.group { change.product == product and change.wanted == final }
    }
  }

  var prices: Prices = Map()
  for rollout in @rollouts {
    if rollout.is_written or not rollout.is_ready(@timing.grace) { continue }
    for change in rollout.group {
      if change.takes_away() { prices[change.product] = change.wanted }
    }
  }

  prices
}

// Call this once every register has confirmed `final_prices`.
pub fn Progress.complete_ready(edit self) {
  for edit rollout in @rollouts {
    if rollout.is_ready(@timing.grace) { rollout.mark_written() }
  }
}

// Call this with what the registers have, once someone else has changed them.
pub fn Progress.compare(edit self, books: [Prices]) {
  for edit rollout in @rollouts { rollout.compare(books) }
}

pub fn Progress.completed(self) -> List<Change> {
  @rollouts.filter(rollout => rollout.is_completed()).flat_map(rollout => rollout.group)
}

pub fn Progress.held(self) -> List<Rollout> {
  @rollouts.filter(rollout => not rollout.is_completed())
}

fn Progress.is_overdue(self, label: Label) -> Bool {
  sent_at = @first_sent.get((label.id, label.product)) else return false
  @checked_at - sent_at >= @timing.label_timeout
}

pub fn Progress.labels_to_replace(self) -> List<Label> {
  @pending()
    .filter(item => @is_overdue(item.label) and not item.is_overtaken())
    .map(item => item.label)
}

// Whether all that's left, if anything, needs a person.
pub fn Progress.is_over(self) -> Bool {
  @rollouts.all(rollout => rollout.is_completed() or rollout.status is :in_doubt(_))
    and @pending().all(item => @is_overdue(item.label))
}
