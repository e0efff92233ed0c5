// Decides when the registers may take a group's new terms.
import ./shelf { Label, Screen, Shelf }
import ./terms { Offer, Prices }
import ./ties { Group }

// Why a shopper might still see the old terms.
pub type Doubt = not_checked | no_label(product: Text) | unconfirmed(Label) | advertised(Offer)

pub type Status = in_doubt(Doubt) | confirmed(since: MonotonicTime, until: MonotonicTime)

// What the labels had confirmed by a certain time.
pub spec data Reading { shelves: Shelf, at: MonotonicTime }

pub type Rollout {
  pub readonly group: Group,
  pub readonly revision: Int,  // of the screens that this run sends
  pub readonly status: Status = :in_doubt(:not_checked),
  pub readonly is_written: Bool = false,  // whether every register has taken the new terms
  pub readonly readings: ProofOnly<List<Reading>> = proof_only([]),
}
  claim if @status is :confirmed(since, until) {
    @readings.last() is some(latest) and latest.at == until and any first in 0..@readings.size {
      @readings[first].at == since and confirmed_from(first, @group, @revision, @readings)
    }
  }

spec fn confirmed_from(first: Int, group: Group, revision: Int, readings: [Reading]) -> Bool {
  every i, reading in readings { i < first or all_confirmed(group, revision, reading.shelves) }
}

// Whether the group's old terms have left both the shelves and the carts: every reading over a
// whole grace period, up to the latest, found its labels confirmed.
pub spec fn has_cleared(group: Group, revision: Int, readings: [Reading], grace: Duration) -> Bool {
  readings.last() is some(latest) and any first in 0..readings.size {
    latest.at - readings[first].at >= grace and confirmed_from(first, group, revision, readings)
  }
}

// Each product has labels, and they've all confirmed its new terms in this run. No label in the
// store advertises an offer that one of them is losing.
pub spec fn all_confirmed(group: Group, revision: Int, shelves: Shelf) -> Bool {
  every change in group {
    shelves.labels_of(change.product).size > 0
      and every label in shelves.labels_of(change.product) {
        label.confirmed is some(screen)
          and screen.revision == revision
          and screen.terms == change.wanted
      }
      and every offer in change.interim.offers {
        change.wanted.offers.has(offer) or not shelves.advertises(offer)
      }
  }
}

pub fn Rollout.new(take group: Group, revision: Int) -> Rollout { Rollout { group, revision } }

fn Rollout.find_doubt(self, shelves: Shelf) -> Doubt? {
  claim (result is none) == all_confirmed(@group, @revision, shelves)

  for change in @group {
    labels = shelves.labels_of(change.product)
    if labels.is_empty() { return :no_label(change.product) }

    // The right terms at an older revision won't do: an earlier run's screen may yet replace them.
    screen = Screen { revision: @revision, terms: change.wanted }
    for label in labels {
      if label.confirmed != screen { return :unconfirmed(label) }
    }

    for offer in change.ending_offers() {
      if shelves.advertises(offer) { return :advertised(offer) }
    }
  }

  none
}

// Records what the labels had confirmed by `now`. Any doubt starts the grace period again.
pub fn Rollout.check(edit self, shelves: Shelf, now: MonotonicTime) {
  claim @group == old @group and @revision == old @revision and @is_written == old @is_written
  claim (@status is :confirmed(_, _)) == all_confirmed(@group, @revision, shelves)
  claim identical(@readings, old @readings + [Reading { shelves, at: now }])

  // A check that passes doesn't start the grace period again.
  claim if old @status is :confirmed(first, _) and @status is :confirmed(kept, _) { kept == first }

  doubt = @find_doubt(shelves)
  since = if @status is :confirmed(earlier, _) { earlier } else { now }
  @status = if doubt is some(reason) { :in_doubt(reason) } else { :confirmed(since, now) }
  @readings = proof_only(@readings + [Reading { shelves, at: now }])
}

pub fn Rollout.is_ready(self, grace: Duration) -> Bool {
  claim if result {
    @readings.last() is some(latest) and all_confirmed(@group, @revision, latest.shelves)
  }

  // A price only rises, and an offer only ends, after a whole grace period of passed checks.
  claim every change in @group {
    if result and not change.wanted.honors(change.interim) {
      has_cleared(@group, @revision, @readings, grace)
    }
  }

  // It doesn't wait any longer than that.
  claim if @status is :confirmed(since, until) and until - since >= grace { result }

  :confirmed(since, until) = @status else return false
  until - since >= grace or not @group.any(change => change.takes_away())
}

pub fn Rollout.mark_written(edit self) { @is_written = true }

// Takes back `mark_written`, unless every one of `books` still has the new terms.
pub fn Rollout.compare(edit self, books: [Prices]) {
  if not @group.all(change => books.all(book => book.get(change.product) == change.wanted)) {
    @is_written = false
  }
}

// The labels are still checked afterward, since one may yet be linked or go blank.
pub fn Rollout.is_completed(self) -> Bool { @is_written and @status is :confirmed(_, _) }
