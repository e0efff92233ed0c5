// Finds the overcharges that a run leaves alone, on products that are unlisted or refused.
import ./plan { Plan }
import ./shelf { Label, Shelf }
import ./terms { Prices, Terms }

// `register` is the name of the first one that doesn't honor what the label has confirmed.
pub data Overcharge { label: Label, shown: Terms, register: Text, charged: Terms }

// `books` has the prices of each register in `names`.
fn Overcharge.of(label: Label, books: [Prices], names: [Text]) -> Overcharge? {
  require names.size == books.size

  claim if result is some(found) { found.label == label }
  claim (result is not none)
    == (label.confirmed is some(screen) and any book in books {
      book.get(label.product) is some(charged) and not charged.honors(screen.terms)
    })

  screen = try label.confirmed
  for index, book in books {
    if book.get(label.product) is some(charged) and not charged.honors(screen.terms) {
      return Overcharge { label, shown: screen.terms, register: names[index], charged }
    }
  }

  none
}

// Whether these are for just the labels that the plan leaves overcharged.
pub spec fn are_all_left_by(overcharges: [Overcharge], plan: Plan) -> Bool {
  every label: Label {
    (any found in overcharges { found.label == label }) == plan.leaves_overcharged(label)
  }
}

// They're sorted by product, and then by label.
pub fn find_all(plan: Plan, shelves: Shelf, books: [Prices], names: [Text]) -> List<Overcharge> {
  proved require identical(shelves, plan.source.shelves) and identical(books, plan.source.books)
  require names.size == books.size
  claim are_all_left_by(result, plan)

  planned = plan.products()
  shelves.all_labels()
    .filter(label => not planned.has(label.product))
    .filter_map(label => Overcharge.of(label, books, names))
    .sorted_by(found => (found.label.product[..], found.label.id[..]))
}
