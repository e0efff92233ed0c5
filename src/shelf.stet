// What a store's labels last confirmed that they show.
import json { Json }
import ./terms { Offer, Terms }

// A label only takes a screen with a higher revision than the one that it shows. So once it has
// confirmed ours, an older screen that's still on its way can't replace it.
pub data Screen is Json { revision: Int, terms: Terms }

// `confirmed` is none while the label is blank, as it is after being linked to a product.
pub data Label is Json { id: Text, product: Text, place: Text, confirmed: Screen? }

// `advertised` has the lowest revision of the screens that show each offer.
pub type Shelf { by_product: Map<Text, List<Label>>, advertised: Map<Offer, Int> }
  claim every product, labels in @by_product {
    every label in labels { label.product == product }
  }

pub fn Shelf.of(labels: [Label]) -> Shelf {
  // No label is overlooked, and nor is any offer that one advertises.
  claim every label in labels { result.labels_of(label.product).has(label) }
  claim every label in labels {
    every offer in label.offers() { result.advertises(offer) }
  }

  // None is made up, either.
  claim every product: Text {
    every label in result.labels_of(product) { labels.has(label) }
  }

  claim every offer: Offer {
    if result.advertises(offer) {
      any label in labels { label.offers().has(offer) }
    }
  }

  var by_product = Map<Text, List<Label>>(), advertised = Map<Offer, Int>()
  for label in labels {
    by_product.get_or_insert(label.product, []).push(label)
    screen = label.confirmed else continue
    for offer in screen.terms.offers {
      advertised[offer] = min(screen.revision, advertised.get(offer) else screen.revision)
    }
  }

  Shelf { by_product, advertised }
}

pub fn Label.offers(self) -> [Offer] {
  if @confirmed is some(screen) { screen.terms.offers } else { [] }
}

// Whether a later run has reached the label, which will then refuse a screen with this revision.
pub fn Label.is_past(self, revision: Int) -> Bool {
  @confirmed is some(screen) and screen.revision > revision
}

pub fn Shelf.labels_of(self, product: Str) -> [Label] {
  if @by_product.get(product) is some(labels) { labels } else { [] }
}

pub fn Shelf.is_empty(self) -> Bool {
  claim result == every product: Text { @labels_of(product).is_empty() }

  @by_product.all((_, labels) => labels.is_empty())
}

// A gateway that lists no labels at all may only have lost its list.
pub fn Shelf.is_known_unlabeled(self, product: Str) -> Bool {
  @labels_of(product).is_empty() and not @is_empty()
}

pub fn Shelf.advertises(self, offer: Offer) -> Bool { @advertised.has(offer) }

// The same, leaving out the labels that are past `revision`.
pub fn Shelf.advertises_up_to(self, offer: Offer, revision: Int) -> Bool {
  @advertised.get(offer) is some(lowest) and lowest <= revision
}

pub fn Shelf.all_labels(self) -> List<Label> {
  claim every label: Label { result.has(label) == @labels_of(label.product).has(label) }

  var all = List<Label>()
  for _, labels in @by_product {
    invariant every label: Label {
      all.has(label) == (@labels_of(label.product).has(label) and not _rest.has(label.product))
    }

    all.extend(labels)
  }

  all
}
