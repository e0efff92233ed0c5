// Short ways to write the values that the tests use.
import ./terms { Cents, Offer, Terms }

pub const three_for_two: Offer = Offer { name: "Yogurt", quantity: 3, cents: 200 }
pub const four_for_three: Offer = Offer { name: "Yogurt", quantity: 4, cents: 300 }

pub fn price(cents: Cents, offers: [Offer] = []) -> Terms { Terms { cents, offers } }
