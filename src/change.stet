// One product's way from its old terms to its new ones, in one store.
//
// Every change takes the same three steps. The registers get interim terms, which honor the old and
// the new. The labels get the new terms. After the grace period, the registers get them too. For a
// plain cut the last step has nothing to do, and for a plain rise the first changes no price.
import ./shelf { Shelf }
import ./terms { Offer, Prices, Terms, best_of }

pub type Change {
  pub readonly product: Text,
  pub readonly charged: List<Terms>,  // by the registers before the change, with no repeats
  pub readonly interim: Terms,
  pub readonly wanted: Terms,
}
  claim @interim.honors(@wanted)

  // So a change that takes nothing away needs no second write.
  claim if @wanted.honors(@interim) { @interim == @wanted }

// The interim terms honor what each label is known to show. They also honor whatever any register
// did, which covers the items in carts, and the screens that an earlier run sent and no label has
// confirmed.
pub spec fn Change.honors_the_past(self, books: [Prices], shelves: Shelf) -> Bool {
  (every label in shelves.labels_of(@product) {
    if label.confirmed is some(screen) { @interim.honors(screen.terms) }
  })
    and every book in books {
      if book.get(@product) is some(before) { @interim.honors(before) }
    }
}

// Whether a register had these terms for the product, or one of its labels had confirmed them.
pub spec fn was_offered(product: Str, terms: Terms, books: [Prices], shelves: Shelf) -> Bool {
  (any book in books { book.get(product) == terms }) or any label in shelves.labels_of(product) {
    label.confirmed is some(screen) and screen.terms == terms
  }
}

// The interim terms have no price or offer that's neither old nor new.
pub spec fn Change.makes_nothing_up(self, books: [Prices], shelves: Shelf) -> Bool {
  (@interim.cents == @wanted.cents or any before: Terms {
    was_offered(@product, before, books, shelves) and before.cents == @interim.cents
  })
    and every offer in @interim.offers {
      @wanted.offers.has(offer) or any before: Terms {
        was_offered(@product, before, books, shelves) and before.offers.has(offer)
      }
    }
}

// A shopper could tell any two of these apart, so they aren't reported as a false disagreement.
spec fn all_differ(charged: [Terms]) -> Bool {
  every i, a in charged {
    every j, b in charged { i == j or not (a.honors(b) and b.honors(a)) }
  }
}

// `books` has each register's prices. Returns none if none of them sells the product.
pub fn Change.of(product: Str, wanted: Terms, books: [Prices], shelves: Shelf) -> Change? {
  claim (result is not none) == any book in books { book.has(product) }
  claim if result is some(change) { change.product == product and change.wanted == wanted }
  claim if result is some(change) { change.honors_the_past(books, shelves) }
  claim if result is some(change) { change.makes_nothing_up(books, shelves) }
  claim if result is some(change) { all_differ(change.charged) }

  var charged = List<Terms>()
  for index, book in books {
    invariant every earlier in books[..index] {
      if earlier.get(product) is some(before) { before.is_among(charged) }
    }

    if book.get(product) is some(before) and not before.is_among(charged) { charged.push(before) }
  }

  if charged.is_empty() { return none }

  shown: List<Terms> = shelves.labels_of(product).filter_map(label => label.confirmed?.terms)
  prove every before in charged + shown { was_offered(product, before, books, shelves) }
  Change { product, charged, interim: best_of(wanted, charged + shown), wanted }
}

// Whether the price rises or an offer ends, which has to wait for the labels and the carts.
pub fn Change.takes_away(self) -> Bool { not @wanted.honors(@interim) }

// Whether some register has to lower its price or add an offer before a label may change.
pub fn Change.gives(self) -> Bool { @charged.any(before => not before.honors(@interim)) }

pub spec fn Change.ends(self, offer: Offer) -> Bool {
  @interim.offers.has(offer) and not @wanted.offers.has(offer)
}

pub fn Change.ending_offers(self) -> List<Offer> {
  claim every offer: Offer { result.has(offer) == @ends(offer) }

  @interim.offers.filter(offer => not @wanted.offers.has(offer))
}
