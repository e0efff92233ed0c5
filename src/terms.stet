// What a product sells for: on a label, at a register or in the price list.
import json { Json }

pub type Cents = Int where it >= 0, "can't be negative"
pub type Quantity = Int where it >= 2, "must be at least 2"

// Any `quantity` items for `cents` in all. A shopper may mix the products that have an equal offer.
pub data Offer is Json { name: Text, quantity: Quantity, cents: Cents }

// A price for one item, and the offers that the item counts toward. A register with several offers
// for a product gives the shopper the cheapest total.
//
// A device may list the offers in any order, so compare its terms by `is_same_as`. `==` will only
// do if one side is from the price list, which gives a product one offer at most.
pub data Terms is Json { cents: Cents, offers: List<Offer> = [] }

// The terms of each product, by its code.
pub type Prices = Map<Text, Terms>

// Whether a register with these terms gives a shopper all that `promised` does.
pub fn Terms.honors(self, promised: Terms) -> Bool {
  claim result
    == (@cents <= promised.cents and every offer in promised.offers { @offers.has(offer) })

  @cents <= promised.cents and promised.offers.all(offer => @offers.has(offer))
}

pub fn Terms.is_same_as(self, other: Terms) -> Bool {
  claim result
    == (@cents == other.cents
      and every offer: Offer { @offers.has(offer) == other.offers.has(offer) })

  @honors(other) and other.honors(self)
}

pub fn Terms.is_among(self, others: [Terms]) -> Bool { others.any(other => @is_same_as(other)) }

// Returns terms that honor all of the given ones, and give nothing more away.
pub fn best_of(first: Terms, others: [Terms]) -> Terms {
  claim result.honors(first)
  claim every other in others { result.honors(other) }

  // No price or offer is made up.
  claim result.cents == first.cents or any other in others { result.cents == other.cents }
  claim every offer in result.offers {
    first.offers.has(offer) or any other in others { other.offers.has(offer) }
  }

  claim if first.honors(result) { result == first }

  var best = first
  for other in others {
    best.cents = min(best.cents, other.cents)
    for offer in other.offers { best.offers.push_unique(offer) }
  }

  best
}

fn money(cents: Cents) -> Text { "{cents / 100}.{(cents % 100).zero_pad(2)}" }

pub fn Offer.describe(self) -> Text { "{@name} {@quantity} for {money(@cents)}" }

pub fn Terms.describe(self) -> Text {
  if @offers.is_empty() { return money(@cents) }
  "{money(@cents)} ({@offers.map(offer => offer.describe()).join(", ")})"
}
