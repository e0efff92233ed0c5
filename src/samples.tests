// Short ways to write the values that the tests use.
import ./shelf { Label, Screen }
import ./terms { Cents, Offer, Terms }

pub const three_for_two: Offer = Offer { name: "Yogurt", quantity: 3, cents: 200 }
pub const four_for_three: Offer = Offer { name: "Yogurt", quantity: 4, cents: 300 }

pub fn price(cents: Cents, offers: [Offer] = []) -> Terms { Terms { cents, offers } }

pub fn label(product: Str, shown: Terms, revision: Int = 1) -> Label {
  Label { id: product, product, place: "aisle 1", confirmed: Screen { revision, terms: shown } }
}

pub fn minute(minutes: Int) -> MonotonicTime { MonotonicTime.distant_past() + 1m * minutes }
