// What a run takes on from the runs before it.
part of memory

pub data Handover {
  carried: Prices,                  // sorted by product
  dropped: Prices,                  // likewise, and changed by someone else
  done_without_labels: List<Text>,  // since their terms are on every register
  waits: Waits,
  limits: Map<Text, Percent>,  // of the carried changes that no run has begun
  grace: Duration,             // the longest of any change that's carried or listed
  version: Int,
  outdated: Outdated?,  // none if that was still the version after the reading
  revisions: List<Int>,
}

// `books` has each register's prices, and `revisions` the one that it's at. If this memory is
// `outdated`, they may have another run's write that it doesn't know of, so nothing is dropped.
pub fn Memory.hand_over(
  self,
  listed: Prices,
  books: [Prices],
  revisions: [Int],
  shelves: Shelf,
  outdated: Outdated?,
) -> Handover {
  claim result.version == @version and result.outdated == outdated
  claim identical(
    Sorted {
      carried: result.carried,
      dropped: result.dropped,
      done_without_labels: result.done_without_labels,
    },
    @sort_changes(listed, books, shelves, outdated),
  )

  claim if @is_blank() { result.carried.is_empty() and result.waits.is_empty() }

  // A carried change keeps what it was listed with, and nothing else makes the run wait.
  claim @are_limits_of(result.limits, result.carried, revisions)
  claim @is_enough_grace(result.grace, result.carried)
  claim result.grace == 0s or any product, change in @changes {
    (listed.has(product) or result.carried.has(product)) and change.grace == result.grace
  }

  // No time counts if anything else has written to any register.
  claim if every revision in revisions { @revisions.has(revision) } {
    every product: Text { result.waits.get(product) == @wait_of(product) }
  } else {
    result.waits.is_empty()
  }

  Sorted { carried, dropped, done_without_labels } = @sort_changes(listed, books, shelves, outdated)
  Handover {
    waits: @waits_that_count(revisions),
    limits: @limits_of(carried, revisions),
    grace: max(@longest_grace(listed), @longest_grace(carried)),
    carried,
    dropped,
    done_without_labels,
    version: @version,
    outdated,
    revisions: @revisions,
  }
}

// What becomes of each remembered change that a run doesn't list.
data Sorted {
  carried: Prices = Map(),
  dropped: Prices = Map(),
  done_without_labels: List<Text> = [],
}

fn Memory.sort_changes(
  self,
  listed: Prices,
  books: [Prices],
  shelves: Shelf,
  outdated: Outdated?,
) -> Sorted {
  // What's carried is the latest that was listed, and never stands in for one of this run's rows.
  claim every product, wanted in result.carried {
    not listed.has(product) and @changes.get(product) is some(change) and change.wanted == wanted
  }

  // No other change is overlooked.
  claim every product, _ in @changes {
    listed.has(product)
      or result.carried.has(product)
      or result.dropped.has(product)
      or result.done_without_labels.has(product)
  }

  claim every product, wanted in result.dropped {
    not listed.has(product)
      and not result.carried.has(product)
      and @changes.get(product) is some(change)
      and change.wanted == wanted
  }

  claim outdated is none or result.dropped.is_empty()
  claim every product in result.done_without_labels {
    shelves.labels_of(product).is_empty()
      and @changes.get(product) is some(change)
      and every book in books { book.get(product) == change.wanted }
  }

  // A gateway that lists no labels doesn't show that any product has none.
  claim if shelves.is_empty() { result.done_without_labels.is_empty() }

  var sorted = Sorted {}
  unlisted = @changes.keys().filter(product => not listed.has(product)).sorted()
  sorted.carried.reserve(unlisted.size)
  for index, product in unlisted {
    invariant every done in unlisted[..index] {
      sorted.carried.has(done) or sorted.dropped.has(done) or sorted.done_without_labels.has(done)
    }

    invariant every done, row in sorted.carried {
      not listed.has(done)
        and @changes.get(done) is some(change)
        and change.wanted == row
        and not (outdated is none and @is_changed_by_another(done, row, books, shelves))
    }

    invariant every done, row in sorted.dropped {
      not listed.has(done)
        and @changes.get(done) is some(change)
        and change.wanted == row
        and outdated is none
        and @is_changed_by_another(done, row, books, shelves)
    }

    wanted = @changes[product].wanted
    if shelves.is_known_unlabeled(product) and books.all(book => book.get(product) == wanted) {
      sorted.done_without_labels.push(product)
    } else if outdated is none and @is_changed_by_another(product, wanted, books, shelves) {
      sorted.dropped[product] = wanted
    } else {
      sorted.carried[product] = wanted
    }
  }

  sorted
}

fn Memory.is_changed_by_another(
  self,
  product: Str,
  wanted: Terms,
  books: [Prices],
  shelves: Shelf,
) -> Bool {
  seen = @changes.get(product)?.sighting else return false
  ours = seen.charged + (@unanswered.get(product) else [])
  books.any(book => book.get(product) is some(charged) and not charged.is_among(ours))
    or shelves.labels_of(product).any(label => not seen.explains(label, wanted))
}

fn Memory.waits_that_count(self, revisions: [Int]) -> Waits {
  if revisions.all(revision => @revisions.has(revision)) { @waits() } else { Map() }
}

// Whether none of the products' changes was listed with a longer grace period.
spec fn Memory.is_enough_grace(self, grace: Duration, products: Prices) -> Bool {
  every product, change in @changes { not products.has(product) or change.grace <= grace }
}

fn Memory.longest_grace(self, products: Prices) -> Duration {
  claim @is_enough_grace(result, products)
  claim result == 0s
    or any product, change in @changes { products.has(product) and change.grace == result }

  var longest = 0s
  for product, change in @changes {
    if change.grace > longest and products.has(product) { longest = change.grace }
  }

  longest
}

// `revisions` has the one that each register is at.
fn Memory.limits_of(self, carried: Prices, revisions: [Int]) -> Map<Text, Percent> {
  claim @are_limits_of(result, carried, revisions)

  var limits = Map<Text, Percent>()
  for product, change in @changes {
    kept = change.limit else continue
    if carried.has(product) and kept.still_applies(revisions) { limits[product] = kept.percent }
  }

  limits
}

// Each carried change has the limit that it was listed with, until a register has begun it.
spec fn Memory.are_limits_of(
  self,
  limits: Map<Text, Percent>,
  carried: Prices,
  revisions: [Int],
) -> Bool {
  every product: Text {
    limits.get(product) == match @limit_of(product) {
      some(kept) if carried.has(product) and kept.still_applies(revisions) => kept.percent
      else => none
    }
  }
}
