// Turns the price list into one store's groups of changes.
import ./change { Change }
import ./limit { Limits, Percent }
import ./shelf { Label, Shelf }
import ./terms { Offer, Prices }
import ./ties { Group, is_one_group, tie_by_offers, times_in }

pub type Reason =
  | over_limit(Percent)
  | offer_kept(offer: Offer, kept_by: Text)  // The group would end it for the other products.

pub data Refusal { group: Group, reason: Reason }

// What a plan was made from, the rows that aren't over the limit, and their changes, which it ties
// into groups.
pub spec data Source {
  wanted: Prices,
  books: List<Prices>,
  shelves: Shelf,
  limits: Limits,
  allowed: Prices,
  changes: List<Change>,
}

pub type Plan {
  pub readonly groups: List<Group>,
  pub readonly refusals: List<Refusal>,
  pub readonly not_sold: List<Text>,
  pub readonly source: ProofOnly<Source>,
}
  // Each listed product is in the plan exactly once, and no other product is.
  claim every product: Text {
    @groups.sum(group => times_in(group, product))
        + @refusals.sum(refusal => times_in(refusal.group, product))
        + @not_sold.count_of(product)
      == Int(@source.wanted.has(product))
  }
  claim every product in @not_sold { not is_sold(product, @source.books) }

  // A row is set aside just when it's over the limit, and is then refused for that.
  claim every product: Text {
    @source.allowed.get(product)
      == if @source.is_over_limit(product) { none } else { @source.wanted.get(product) }
  }
  claim every product: Text {
    @source.is_over_limit(product) == is_refused_as_over(product, @refusals)
  }

  // It has a change for each other product that's sold, as `Change.of` works it out.
  claim are_changes_for(@source.changes, @source.allowed, @source.books, @source.shelves)
  claim one_for_each_product(@source.changes)
  claim every group in @groups { is_one_group(group, @source.changes) }

  // Such a group is refused just when it would end an offer that a product keeps. One that's over
  // the limit keeps all that it has.
  claim every group in @groups {
    every offer: Offer {
      not (ends(group, offer) and is_kept(offer, @source.allowed, @source.books))
    }
  }
  claim every refusal in @refusals {
    match refusal.reason {
      :over_limit(percent) =>
        refusal.group is [only] and @source.limits.is_smallest(only.product, percent)
      :offer_kept(offer, kept_by) => is_one_group(refusal.group, @source.changes)
        and ends(refusal.group, offer)
        and keeps(kept_by, offer, @source.allowed, @source.books)
    }
  }

spec fn is_row_over_limit(product: Text, wanted: Prices, books: [Prices], limits: Limits) -> Bool {
  wanted.get(product) is some(row) and limits.are_broken(product, row.cents, books)
}

pub spec fn Source.is_over_limit(self, product: Text) -> Bool {
  is_row_over_limit(product, @wanted, @books, @limits)
}

pub spec fn is_refused_as_over(product: Text, refusals: [Refusal]) -> Bool {
  any refusal in refusals {
    refusal.reason is :over_limit(_) and any change in refusal.group { change.product == product }
  }
}

spec fn is_sold(product: Text, books: [Prices]) -> Bool {
  any book in books { book.has(product) }
}

pub spec fn are_changes_for(
  changes: [Change],
  wanted: Prices,
  books: [Prices],
  shelves: Shelf,
) -> Bool {
  (every change in changes {
    wanted.get(change.product) == change.wanted
      and is_sold(change.product, books)
      and change.honors_the_past(books, shelves)
      and change.makes_nothing_up(books, shelves)
  })
    and every product, _ in wanted {
      if is_sold(product, books) {
        any change in changes { change.product == product }
      }
    }
}

spec fn one_for_each_product(changes: [Change]) -> Bool {
  every a in changes {
    every b in changes {
      if a.product == b.product { a == b }
    }
  }
}

spec fn ends(group: Group, offer: Offer) -> Bool {
  any change in group { change.ends(offer) }
}

// Whether a register would have the offer for this product after the whole list.
spec fn keeps(product: Text, offer: Offer, wanted: Prices, books: [Prices]) -> Bool {
  any book in books {
    book.get(product) is some(before) and (wanted.get(product) else before).offers.has(offer)
  }
}

spec fn is_kept(offer: Offer, wanted: Prices, books: [Prices]) -> Bool {
  any product: Text { keeps(product, offer, wanted, books) }
}

pub fn Plan.of(
  take wanted: Prices,
  books: [Prices],
  shelves: Shelf,
  limits: Limits = Limits {},
) -> Plan {
  claim identical(result.source.wanted, wanted) and identical(result.source.limits, limits)
  claim identical(result.source.books, books) and identical(result.source.shelves, shelves)

  spec listed = wanted
  (allowed, over_limit) = apply_limit(wanted, books, shelves, limits)
  (changes, not_sold) = work_out_changes(allowed, books, shelves)
  kept = kept_offers(allowed, books)
  tied = tie_by_offers(changes)
  var groups = List<Group>(), refusals = List<Refusal>()
  for index, group in tied {
    invariant every product: Text {
      groups.sum(done => times_in(done, product))
          + refusals.sum(refusal => times_in(refusal.group, product))
        == tied[..index].sum(done => times_in(done, product))
    }

    invariant every refusal in refusals {
      refusal.reason is :offer_kept(offer, kept_by)
        and is_one_group(refusal.group, changes)
        and ends(refusal.group, offer)
        and kept.get(offer) == kept_by
    }

    match first_kept_ending(group, kept) {
      some(offer) => refusals.push(Refusal { group, reason: :offer_kept(offer, kept[offer]) })
      none => groups.push(group)
    }
  }

  Plan {
    groups,
    refusals: over_limit + refusals,
    not_sold,
    source: proof_only(Source { wanted: listed, books, shelves, limits, allowed, changes }),
  }
}

// Returns the rows that aren't over the limit, and a refusal for each that is, in the list's order.
fn apply_limit(
  take wanted: Prices,
  books: [Prices],
  shelves: Shelf,
  limits: Limits,
) -> (Prices, List<Refusal>) {
  claim every product: Text {
    is_refused = is_row_over_limit(product, wanted, books, limits)
    result.0.get(product) == (if is_refused { none } else { wanted.get(product) })
      and result.1.sum(refusal => times_in(refusal.group, product)) == Int(is_refused)
      and is_refused_as_over(product, result.1) == is_refused
  }

  claim every refusal in result.1 {
    refusal.reason is :over_limit(percent)
      and refusal.group is [only]
      and limits.is_smallest(only.product, percent)
  }

  if limits.is_empty() { return (wanted, []) }
  var allowed: Prices = Map(), refusals = List<Refusal>()
  for product, new_terms in wanted {
    invariant every listed: Text {
      is_done = not _rest.has(listed)
      is_refused = is_done and is_row_over_limit(listed, wanted, books, limits)
      allowed.get(listed) == (if is_done and not is_refused { wanted.get(listed) } else { none })
        and refusals.sum(refusal => times_in(refusal.group, listed)) == Int(is_refused)
        and is_refused_as_over(listed, refusals) == is_refused
    }

    if limits.find_broken(product, new_terms.cents, books) is some(percent) {
      change = Change.of(product, new_terms, books, shelves) else panic("a register has its price")
      refusals.push(Refusal { group: [change], reason: :over_limit(percent) })
    } else {
      allowed[product] = new_terms
    }
  }

  (allowed, refusals)
}

// Also returns the products that no register sells.
fn work_out_changes(wanted: Prices, books: [Prices], shelves: Shelf) -> (List<Change>, List<Text>) {
  claim are_changes_for(result.0, wanted, books, shelves) and one_for_each_product(result.0)
  claim every product in result.1 { not is_sold(product, books) }
  claim every product: Text {
    times_in(result.0, product) + result.1.count_of(product) == Int(wanted.has(product))
  }

  var changes = List<Change>(), not_sold = List<Text>()
  for product, new_terms in wanted {
    invariant every listed: Text {
      times_in(changes, listed) + not_sold.count_of(listed)
        == Int(wanted.has(listed) and not _rest.has(listed))
    }

    match Change.of(product, new_terms, books, shelves) {
      some(found) => changes.push(found)
      none => not_sold.push(product)
    }
  }

  (changes, not_sold)
}

// Returns each offer that would remain after the whole list, with one product that has it. This
// goes by the registers, since they also know of an offer that's still on its way to a label.
fn kept_offers(wanted: Prices, books: [Prices]) -> Map<Offer, Text> {
  claim every offer, product in result { keeps(product, offer, wanted, books) }
  claim every book in books {
    every product, before in book {
      every offer in (wanted.get(product) else before).offers { result.has(offer) }
    }
  }

  var kept = Map<Offer, Text>()
  for book in books {
    for product, before in book {
      for offer in (wanted.get(product) else before).offers { kept[offer] = product }
    }
  }

  kept
}

fn first_kept_ending(group: Group, kept: Map<Offer, Text>) -> Offer? {
  claim if result is some(offer) { ends(group, offer) and kept.has(offer) }
  claim if result is none {
    every offer: Offer { not (ends(group, offer) and kept.has(offer)) }
  }

  for member in group {
    if member.ending_offers().first_where(offer => kept.has(offer)) is some(offer) { return offer }
  }

  none
}

// So a label that advertises an offer which is ending doesn't show its product's new terms.
pub proof fn no_change_keeps_what_ends(plan: Plan, offer: Offer, group: Group, change: Change) {
  require plan.ends(offer), plan.groups.has(group), group.has(change)
  claim not change.wanted.offers.has(offer)

  prove plan.source.changes.has(change)
}

// An offer never ends for one product alone. Whatever else has it at any register is in the same
// group, so that it waits for the same labels, and loses the offer in the same write.
pub proof fn offers_end_together(
  plan: Plan,
  group: Group,
  offer: Offer,
  book: Prices,
  product: Text,
) {
  require plan.groups.has(group), ends(group, offer)
  require any read in plan.source.books { identical(read, book) }
  require book.get(product) is some(before) and before.offers.has(offer)

  claim any change in group { change.product == product and change.ends(offer) }

  prove not keeps(product, offer, plan.source.allowed, plan.source.books)
  prove plan.source.allowed.has(product) and is_sold(product, plan.source.books)
}

pub spec fn Plan.has_change_for(self, product: Text) -> Bool {
  any group in @groups {
    any member in group { member.product == product }
  }
}

pub spec fn Plan.ends(self, offer: Offer) -> Bool {
  any group in @groups { ends(group, offer) }
}

pub fn Plan.products(self) -> Set<Text> {
  claim every product: Text { result.has(product) == @has_change_for(product) }

  var products = Set<Text>()
  for group in @groups {
    for member in group { products.add(member.product) }
  }

  products
}

fn Plan.ending_offers(self) -> Set<Offer> {
  claim every offer: Offer { result.has(offer) == @ends(offer) }

  var offers = Set<Offer>()
  for group in @groups {
    for member in group { offers.extend(member.ending_offers()) }
  }

  offers
}

// Whether the label advertised an offer that the plan ends, and will get no screen, as when its
// product is no longer sold. The offer can't end until someone takes that label away.
pub spec fn Plan.leaves_over(self, label: Label) -> Bool {
  @source.shelves.labels_of(label.product).has(label)
    and not @has_change_for(label.product)
    and any offer in label.offers() { @ends(offer) }
}

pub fn Plan.leftover_labels(self, shelves: Shelf) -> List<Label> {
  proved require identical(shelves, @source.shelves)
  claim every label: Label { result.has(label) == @leaves_over(label) }

  planned = @products()
  ending = @ending_offers()
  shelves.all_labels().filter(label => {
    not planned.has(label.product) and label.offers().any(offer => ending.has(offer))
  })
}

// Whether the label's product is unlisted or refused, and some register charges more than the label
// has confirmed, or lacks an offer that it shows. The run won't mend that.
pub spec fn Plan.leaves_overcharged(self, label: Label) -> Bool {
  @source.shelves.labels_of(label.product).has(label)
    and not @has_change_for(label.product)
    and label.confirmed is some(screen)
    and any book in @source.books {
      book.get(label.product) is some(charged) and not charged.honors(screen.terms)
    }
}

// What every register has to confirm before any label changes.
pub fn Plan.interim_prices(self) -> Prices {
  claim every group in @groups {
    every member in group { result.get(member.product) == member.interim }
  }

  claim every product, sent in result {
    any group in @groups {
      any member in group { member.product == product and member.interim == sent }
    }
  }

  var prices: Prices = Map()
  for group in @groups {
    for member in group { prices[member.product] = member.interim }
  }

  prices
}
