// Turns the price list into one store's groups of changes.
import ./change { Change }
import ./shelf { Shelf }
import ./terms { Offer, Prices }
import ./ties { Group, tie_by_offers }

// The group would end `offer` for some of its products, though `kept_by` goes on advertising it.
pub data Refusal { group: Group, offer: Offer, kept_by: Text }

pub data Plan { groups: List<Group> = [], refusals: List<Refusal> = [], not_sold: List<Text> = [] }

pub fn Plan.of(wanted: Prices, books: [Prices], shelves: Shelf) -> Plan {
  var plan = Plan {}, changes = List<Change>()
  for product, new_terms in wanted {
    match Change.of(product, new_terms, books, shelves) {
      some(found) => changes.push(found)
      none => plan.not_sold.push(product)
    }
  }

  kept = kept_offers(wanted, books)
  for group in tie_by_offers(changes) {
    ending = group.flat_map(member => member.ending_offers())
    match ending.first_where(offer => kept.has(offer)) {
      some(offer) => plan.refusals.push(Refusal { group, offer, kept_by: kept[offer] })
      none => plan.groups.push(group)
    }
  }

  plan
}

// Returns each offer that would remain after the whole list, with one product that has it. This
// goes by the registers, since they also know of an offer that's still on its way to a label.
fn kept_offers(wanted: Prices, books: [Prices]) -> Map<Offer, Text> {
  var kept = Map<Offer, Text>()
  for book in books {
    for product, before in book {
      for offer in (wanted.get(product) else before).offers { kept[offer] = product }
    }
  }

  kept
}

// What every register has to confirm before any label changes.
pub fn Plan.interim_prices(self) -> Prices {
  claim every group in @groups {
    every member in group { result.has(member.product) }
  }

  claim every product, sent in result {
    any group in @groups {
      any member in group { member.product == product and member.interim == sent }
    }
  }

  var prices: Prices = Map()
  for group in @groups {
    for member in group { prices[member.product] = member.interim }
  }

  prices
}
