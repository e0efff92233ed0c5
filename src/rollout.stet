// Decides when the registers may take a group's new terms.
import ./change { Change }
import ./shelf { Label, Screen, Shelf }
import ./terms { Offer, Prices }
import ./ties { Group }
import ./wait { Wait, Waits, have_all_waited }

// Why a shopper might still see the old terms.
pub type Doubt =
  | not_checked
  | no_label(product: Text)
  | unconfirmed(Label)
  | advertised(Offer)
  | later_screen  // A later run has changed some of the labels, and nothing else is in doubt.

pub type Status = in_doubt(Doubt) | confirmed(since: MonotonicTime, until: MonotonicTime)

// What the labels had confirmed by a certain time.
pub spec data Reading { shelves: Shelf, at: MonotonicTime }

pub type Rollout {
  pub readonly group: Group,
  pub readonly revision: Int,  // of the screens that this run sends
  pub readonly status: Status = :in_doubt(:not_checked),
  pub readonly is_written: Bool = false,  // whether every register has taken the new terms
  pub readonly earlier: Frozen<Waits>,
  pub readonly head_start: Duration,  // the time from earlier runs that still counts
  pub readonly readings: ProofOnly<List<Reading>> = proof_only([]),
}
  claim @head_start >= 0s
    and is_earned_head_start(@head_start, @group, @revision, @readings, @earlier)
  claim if @status is :confirmed(since, until) {
    @readings.last() is some(latest) and latest.at == until and any first in 0..@readings.size {
      @readings[first].at == since and confirmed_from(first, @group, @revision, @readings)
    }
  }

  // Staff are never sent to look at a label that has answered.
  claim if @status is :in_doubt(:unconfirmed(label)) {
    @readings.last() is some(latest) and is_behind(label, @group, @revision, latest.shelves)
  }

// Whether the label is one of the group's, and has confirmed neither this run's screen nor a later
// run's.
spec fn is_behind(label: Label, group: Group, revision: Int, shelves: Shelf) -> Bool {
  not (label.confirmed is some(shown) and shown.revision > revision) and any change in group {
    shelves.labels_of(change.product).has(label)
      and label.confirmed != Screen { revision, terms: change.wanted }
  }
}

spec fn confirmed_from(first: Int, group: Group, revision: Int, readings: [Reading]) -> Bool {
  every i, reading in readings { i < first or all_confirmed(group, revision, reading.shelves) }
}

// Whether the group has waited for `time` in earlier runs, and no reading has found a break since.
spec fn is_earned_head_start(
  time: Duration,
  group: Group,
  revision: Int,
  readings: [Reading],
  earlier: Waits,
) -> Bool {
  time == 0s or every reading in readings {
    have_all_waited(group, time, earlier, revision, reading.shelves)
  }
}

// Whether the group's old terms have left both the shelves and the carts: every reading over a
// whole grace period, up to the latest, found its labels confirmed. Part of that period may have
// been in earlier runs.
pub spec fn has_cleared(
  group: Group,
  revision: Int,
  readings: [Reading],
  grace: Duration,
  earlier: Waits,
) -> Bool {
  readings.last() is some(latest) and any first in 0..readings.size {
    confirmed_from(first, group, revision, readings) and any head_start: Duration {
      is_earned_head_start(head_start, group, revision, readings, earlier)
        and latest.at - readings[first].at + head_start >= grace
    }
  }
}

// Each product has labels, and they've all confirmed its new terms in this run. No label in the
// store advertises an offer that one of them is losing.
pub spec fn all_confirmed(group: Group, revision: Int, shelves: Shelf) -> Bool {
  every change in group {
    shelves.labels_of(change.product).size > 0
      and every label in shelves.labels_of(change.product) {
        label.confirmed is some(screen)
          and screen.revision == revision
          and screen.terms == change.wanted
      }
      and every offer in change.interim.offers {
        change.wanted.offers.has(offer) or not shelves.advertises(offer)
      }
  }
}

// `shelves` is what the labels had confirmed before this run sent any screen.
pub fn Rollout.new(
  take group: Group,
  revision: Int,
  earlier: Frozen<Waits>,
  shelves: Shelf,
) -> Rollout {
  claim result.head_start == 0s
    or have_all_waited(result.group, result.head_start, earlier, revision, shelves)

  head_start = wait.shortest(group, earlier.value, revision, shelves)
  Rollout { group, revision, earlier, head_start }
}

fn Rollout.has_later_screen(self, shelves: Shelf) -> Bool {
  @group.any(change => shelves.labels_of(change.product).any(label => label.is_past(@revision)))
}

fn Rollout.find_doubt(self, shelves: Shelf) -> Doubt? {
  claim (result is none) == all_confirmed(@group, @revision, shelves)
  claim if result is some(:unconfirmed(label)) { is_behind(label, @group, @revision, shelves) }

  // A later run never hides a label that needs looking at.
  claim every label: Label {
    if result is some(:later_screen) { not is_behind(label, @group, @revision, shelves) }
  }

  // A later run's screen in the group changes three things. First, a label that's behind comes
  // before any other doubt.
  has_later_screen = @has_later_screen(shelves)
  if has_later_screen {
    for change in @group {
      if @find_label_behind(change, shelves) is some(label) { return :unconfirmed(label) }
    }
  }

  for change in @group {
    if shelves.labels_of(change.product).is_empty() { return :no_label(change.product) }
    if @find_label_behind(change, shelves) is some(label) { return :unconfirmed(label) }
    for offer in change.ending_offers() {
      // Second, an offer that's only on that run's screens is nobody's fault.
      if has_later_screen and not shelves.advertises_up_to(offer, @revision) { continue }
      if shelves.advertises(offer) { return :advertised(offer) }
    }
  }

  // Third, it's a doubt itself.
  if has_later_screen { :later_screen } else { none }
}

// The right terms at an older revision won't do: an earlier run's screen may yet replace them.
fn Rollout.find_label_behind(self, change: Change, shelves: Shelf) -> Label? {
  screen = Screen { revision: @revision, terms: change.wanted }
  for label in shelves.labels_of(change.product) {
    if label.confirmed != screen and not label.is_past(@revision) { return label }
  }

  none
}

// Records what the labels had confirmed by `now`. Any doubt starts the grace period again.
pub fn Rollout.check(edit self, shelves: Shelf, now: MonotonicTime) {
  claim @group == old @group and @revision == old @revision and @is_written == old @is_written
  claim identical(@earlier, old @earlier) and @head_start <= old @head_start
  claim (@status is :confirmed(_, _)) == all_confirmed(@group, @revision, shelves)
  claim identical(@readings, old @readings + [Reading { shelves, at: now }])

  // A check that passes doesn't start the grace period again.
  claim if old @status is :confirmed(first, _) and @status is :confirmed(kept, _) { kept == first }

  if @head_start > 0s {
    @head_start = min(@head_start, wait.shortest(@group, @earlier.value, @revision, shelves))
  }

  doubt = @find_doubt(shelves)
  since = if @status is :confirmed(earlier, _) { earlier } else { now }
  @status = if doubt is some(reason) { :in_doubt(reason) } else { :confirmed(since, now) }
  @readings = proof_only(@readings + [Reading { shelves, at: now }])
}

pub fn Rollout.is_ready(self, grace: Duration) -> Bool {
  claim if result {
    @readings.last() is some(latest) and all_confirmed(@group, @revision, latest.shelves)
  }

  // A price only rises, and an offer only ends, after a whole grace period of passed checks.
  claim every change in @group {
    if result and not change.wanted.honors(change.interim) {
      has_cleared(@group, @revision, @readings, grace, @earlier)
    }
  }

  // It doesn't wait any longer than that.
  claim if @status is :confirmed(since, until) and until - since + @head_start >= grace { result }

  :confirmed(since, until) = @status else return false
  until - since + @head_start >= grace or not @group.any(change => change.takes_away())
}

// What a later run may count on for one of the changes. `shelves` is the latest reading.
pub fn Rollout.wait_of(self, change: Change, shelves: Shelf) -> Wait? {
  // It's no more than runs have watched, without a break.
  claim if result is some(wait) {
    has_cleared(@group, @revision, @readings, wait.time, @earlier)
      or is_earned_head_start(wait.time, @group, @revision, @readings, @earlier)
  }

  if @status is :confirmed(since, until) {
    labels = shelves.labels_of(change.product).map(label => label.id)
    time = until - since + @head_start
    return Wait { time, terms: change.wanted, labels, revisions: [@revision] }
  }

  // The labels have yet to confirm again, and may do so after this run has gone.
  if @head_start == 0s { return none }
  before = try @earlier.get(change.product)
  Wait { ..before, time: @head_start, revisions: before.revisions + [@revision] }
}

pub fn Rollout.mark_written(edit self) { @is_written = true }

// Takes back `mark_written`, unless every one of `books` still has the new terms.
pub fn Rollout.compare(edit self, books: [Prices]) {
  if not @group.all(change => books.all(book => book.get(change.product) == change.wanted)) {
    @is_written = false
  }
}

// The labels are still checked afterward, since one may yet be linked or go blank.
pub fn Rollout.is_completed(self) -> Bool { @is_written and @status is :confirmed(_, _) }
