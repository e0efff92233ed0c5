// Measures a new price against `--max-change`, to catch a slip in the price list.
import ./terms { Cents, Prices }

pub type Percent = Int where 1 <= it <= 1000

// Whether `cents` is outside the band of `percent` around some register's price for the product.
pub spec fn is_outside(percent: Percent, product: Text, cents: Int, books: [Prices]) -> Bool {
  any book in books {
    book.get(product) is some(before)
      and not (before.cents * (100 - percent) <= cents * 100 <= before.cents * (100 + percent))
  }
}

// `books` has each register's prices.
pub fn is_exceeded(percent: Percent, product: Str, cents: Cents, books: [Prices]) -> Bool {
  claim result == is_outside(percent, product, cents, books)

  // However large the prices are, they get an answer.
  claim never panics

  books.any(book => {
    book.get(product) is some(before)
      and (i128(cents) - before.cents).abs() * 100 > i128(before.cents) * percent
  })
}

// A run's own limit, and by product those that the rows which it carries were listed with.
pub data Limits { own: Percent? = none, carried: Map<Text, Percent> = Map() }

pub fn Limits.is_empty(self) -> Bool { @own is none and @carried.is_empty() }

pub spec fn Limits.are_broken(self, product: Text, cents: Int, books: [Prices]) -> Bool {
  (@own is some(percent) and is_outside(percent, product, cents, books))
    or (@carried.get(product) is some(kept) and is_outside(kept, product, cents, books))
}

pub spec fn Limits.is_smallest(self, product: Text, percent: Percent) -> Bool {
  (@own == percent or @carried.get(product) == percent)
    and percent <= (@own else percent)
    and percent <= (@carried.get(product) else percent)
}

// Returns the product's smallest limit, if the price breaks any.
pub fn Limits.find_broken(self, product: Str, cents: Cents, books: [Prices]) -> Percent? {
  claim (result is not none) == @are_broken(product, cents, books)
  claim if result is some(percent) { @is_smallest(product, percent) }

  percent = try (@carried.get(product) else @own)
  smallest = min(percent, @own else percent)
  if is_exceeded(smallest, product, cents, books) { smallest } else { none }
}

// The limit that a remembered row was listed with, and the revisions of the writes that have been
// sent for the row since. Those may all have been lost or refused.
pub data KeptLimit { percent: Percent, writes: List<Int> = [] }

// Whether no register has begun the change. `revisions` has the one that each is at.
pub fn KeptLimit.still_applies(self, revisions: [Int]) -> Bool {
  claim result == every revision in revisions { not @writes.has(revision) }

  not revisions.any(revision => @writes.has(revision))
}
