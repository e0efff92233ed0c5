// One product's way from its old terms to its new ones, in one store.
//
// Every change takes the same three steps. The registers get interim terms, which honor the old and
// the new. The labels get the new terms. After the grace period, the registers get them too. For a
// plain cut the last step has nothing to do, and for a plain rise the first changes no price.
import ./shelf { Shelf }
import ./terms { Offer, Prices, Terms, best_of }

pub type Change {
  pub readonly product: Text,
  pub readonly charged: List<Terms>,  // by the registers before the change, with no repeats
  pub readonly interim: Terms,
  pub readonly wanted: Terms,
}
  claim @interim.honors(@wanted)

// `books` has each register's prices. Returns none if none of them sells the product.
pub fn Change.of(product: Str, wanted: Terms, books: [Prices], shelves: Shelf) -> Change? {
  claim (result is not none) == any book in books { book.has(product) }
  claim if result is some(change) { change.product == product and change.wanted == wanted }

  // The interim terms honor what each label is known to show.
  claim if result is some(change) {
    every label in shelves.labels_of(product) {
      if label.confirmed is some(screen) { change.interim.honors(screen.terms) }
    }
  }

  // They also honor whatever any register did. That covers the items in carts, and the screens that
  // an earlier run sent and no label has confirmed.
  claim if result is some(change) {
    every book in books {
      if book.get(product) is some(before) { change.interim.honors(before) }
    }
  }

  var charged = List<Terms>()
  for index, book in books {
    invariant every earlier in books[..index] {
      if earlier.get(product) is some(before) { charged.has(before) }
    }

    if book.get(product) is some(before) { charged.push_unique(before) }
  }

  if charged.is_empty() { return none }

  shown: List<Terms> = shelves.labels_of(product).filter_map(label => label.confirmed?.terms)
  Change { product, charged, interim: best_of(wanted, charged + shown), wanted }
}

// Whether the price rises or an offer ends, which has to wait for the labels and the carts.
pub fn Change.takes_away(self) -> Bool { not @wanted.honors(@interim) }

// Whether some register has to lower its price or add an offer before a label may change.
pub fn Change.gives(self) -> Bool { @charged.any(before => not before.honors(@interim)) }

pub fn Change.ending_offers(self) -> List<Offer> {
  @interim.offers.filter(offer => not @wanted.offers.has(offer))
}
