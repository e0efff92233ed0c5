// The grace time that a change has waited in earlier runs, and whether it still counts.
import ./change { Change }
import ./shelf { Shelf }
import ./terms { Terms }

type Elapsed = Duration where it >= 0s

pub data Wait {
  time: Elapsed,
  terms: Terms,
  labels: List<Text>,    // the ids of those that had confirmed the terms for all of that time
  revisions: List<Int>,  // of the screens that they confirmed, and that later runs have sent again
}

// By product.
pub type Waits = Map<Text, Wait>

// The change has the terms that waited. It has labels, and none is new, has gone blank or has had
// anyone else's screen. No label in the store advertises an offer that it ends. `revision` is that
// of this run's screens, which may have replaced the earlier ones.
pub spec fn Wait.is_unbroken(self, change: Change, revision: Int, shelves: Shelf) -> Bool {
  @terms == change.wanted
    and shelves.labels_of(change.product).size > 0
    and every label in shelves.labels_of(change.product) {
      @labels.has(label.id)
        and label.confirmed is some(screen)
        and (screen.revision == revision or @revisions.has(screen.revision))
        and screen.terms == change.wanted
    }
    and every offer in change.interim.offers {
      change.wanted.offers.has(offer) or not shelves.advertises(offer)
    }
}

fn Wait.still_counts(self, change: Change, revision: Int, shelves: Shelf) -> Bool {
  claim result == @is_unbroken(change, revision, shelves)

  labels = shelves.labels_of(change.product)
  @terms == change.wanted
    and not labels.is_empty()
    and labels.all(label => {
      @labels.has(label.id)
        and label.confirmed is some(screen)
        and (screen.revision == revision or @revisions.has(screen.revision))
        and screen.terms == change.wanted
    })
    and not change.ending_offers().any(offer => shelves.advertises(offer))
}

// Every change in the group has waited at least `time`, and the shelves show no break since.
pub spec fn have_all_waited(
  group: [Change],
  time: Duration,
  waits: Waits,
  revision: Int,
  shelves: Shelf,
) -> Bool {
  every change in group {
    waits.get(change.product) is some(wait)
      and wait.time >= time
      and wait.is_unbroken(change, revision, shelves)
  }
}

// Returns the least that any change in the group has waited, or 0s if one has to start again.
pub fn shortest(group: [Change], waits: Waits, revision: Int, shelves: Shelf) -> Duration {
  claim result >= 0s
  claim result == 0s or have_all_waited(group, result, waits, revision, shelves)

  // No time is lost without a reason.
  claim every time: Duration {
    if group.size > 0 and have_all_waited(group, time, waits, revision, shelves) { result >= time }
  }

  var least: Duration? = none
  for change in group {
    wait = waits.get(change.product) else return 0s
    if not wait.still_counts(change, revision, shelves) { return 0s }
    least = min(wait.time, least else wait.time)
  }

  least else 0s
}
