// Measures a new price against `--max-change`, to catch a slip in the price list.
import ./terms { Cents, Prices }

pub type Percent = Int where 1 <= it <= 1000

// Whether `cents` is outside the band of `percent` around some register's price for the product.
pub spec fn is_outside(percent: Percent, product: Text, cents: Int, books: [Prices]) -> Bool {
  any book in books {
    book.get(product) is some(before)
      and not (before.cents * (100 - percent) <= cents * 100 <= before.cents * (100 + percent))
  }
}

// `books` has each register's prices.
pub fn is_exceeded(percent: Percent, product: Str, cents: Cents, books: [Prices]) -> Bool {
  claim result == is_outside(percent, product, cents, books)

  // However large the prices are, they get an answer.
  claim never panics

  books.any(book => {
    book.get(product) is some(before)
      and (i128(cents) - before.cents).abs() * 100 > i128(before.cents) * percent
  })
}
