// Decides when the registers may take a group's new terms.
import ./shelf { Label, Screen, Shelf }
import ./terms { Offer, Prices }
import ./ties { Group }

// Why a shopper might still see the old terms.
pub type Doubt = not_checked | no_label(product: Text) | unconfirmed(Label) | advertised(Offer)

pub type Status = in_doubt(Doubt) | confirmed(since: MonotonicTime, until: MonotonicTime)

data Check { at: MonotonicTime, passed: Bool }

pub type Rollout {
  pub readonly group: Group,
  pub readonly revision: Int,  // of the screens that this run sends
  pub readonly status: Status = :in_doubt(:not_checked),
  pub readonly is_written: Bool = false,  // whether every register has taken the new terms
  checks: ProofOnly<List<Check>> = proof_only([]),
}
  claim if @status is :confirmed(since, until) { passed_throughout(@checks, since, until) }

// A check passed at `since`, and so has every one after it, up to the latest, at `until`.
spec fn passed_throughout(checks: [Check], since: MonotonicTime, until: MonotonicTime) -> Bool {
  checks.last() is some(latest) and latest.at == until and any first in 0..checks.size {
    checks[first].at == since and every i in first..checks.size { checks[i].passed }
  }
}

// Each product has labels, and they've all confirmed its new terms in this run. No label in the
// store advertises an offer that one of them is losing.
spec fn all_confirmed(group: Group, revision: Int, shelves: Shelf) -> Bool {
  every change in group {
    shelves.labels_of(change.product).size > 0
      and every label in shelves.labels_of(change.product) {
        label.confirmed is some(screen)
          and screen.revision == revision
          and screen.terms == change.wanted
      }
      and every offer in change.interim.offers {
        change.wanted.offers.has(offer) or not shelves.advertises(offer)
      }
  }
}

pub fn Rollout.new(take group: Group, revision: Int) -> Rollout { Rollout { group, revision } }

fn Rollout.find_doubt(self, shelves: Shelf) -> Doubt? {
  claim (result is none) == all_confirmed(@group, @revision, shelves)

  for change in @group {
    labels = shelves.labels_of(change.product)
    if labels.is_empty() { return :no_label(change.product) }

    // The right terms at an older revision won't do: an earlier run's screen may yet replace them.
    screen = Screen { revision: @revision, terms: change.wanted }
    for label in labels {
      if label.confirmed != screen { return :unconfirmed(label) }
    }

    for offer in change.ending_offers() {
      if shelves.advertises(offer) { return :advertised(offer) }
    }
  }

  none
}

// Records what the labels had confirmed by `now`. Any doubt starts the grace period again.
pub fn Rollout.check(edit self, shelves: Shelf, now: MonotonicTime) {
  claim @group == old @group and @revision == old @revision
  claim (@status is :confirmed(_, _)) == all_confirmed(@group, @revision, shelves)
  claim @checks == old @checks + [Check { at: now, passed: @status is :confirmed(_, _) }]

  doubt = @find_doubt(shelves)
  since = if @status is :confirmed(earlier, _) { earlier } else { now }
  @status = if doubt is some(reason) { :in_doubt(reason) } else { :confirmed(since, now) }
  @checks =
    proof_only(@checks + [Check { at: now, passed: all_confirmed(@group, @revision, shelves) }])
}

pub fn Rollout.is_ready(self, grace: Duration) -> Bool {
  claim if result { @checks.last() is some(latest) and latest.passed }

  // A price only rises, and an offer only ends, after a whole grace period of passed checks.
  claim every change in @group {
    if result and not change.wanted.honors(change.interim) {
      @status is :confirmed(since, until)
        and until - since >= grace
        and passed_throughout(@checks, since, until)
    }
  }

  // It doesn't wait any longer than that.
  claim if @status is :confirmed(since, until) and until - since >= grace { result }

  :confirmed(since, until) = @status else return false
  until - since >= grace or not @group.any(change => change.takes_away())
}

pub fn Rollout.mark_written(edit self) { @is_written = true }

// Takes back `mark_written`, unless every one of `books` still has the new terms.
pub fn Rollout.compare(edit self, books: [Prices]) {
  if not @group.all(change => books.all(book => book.get(change.product) == change.wanted)) {
    @is_written = false
  }
}

// The labels are still checked afterward, since one may yet be linked or go blank.
pub fn Rollout.is_completed(self) -> Bool { @is_written and @status is :confirmed(_, _) }
