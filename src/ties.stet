// Ties together the changes that share an offer.
import ./change { Change }
import ./partition { Partition }
import ./terms { Offer }

// Changes that are tied together by offers, old or new. None completes before the others.
pub type Group = List<Change>

// The interim terms have both the old offers and the new ones, so either kind makes a tie.
spec fn share_an_offer(a: Change, b: Change) -> Bool {
  any offer in a.interim.offers { b.interim.offers.has(offer) }
}

// Whether no offer ties a product that's in `side` to one that isn't.
spec fn stands_apart(side: Set<Text>, changes: [Change]) -> Bool {
  every a in changes {
    every b in changes {
      if share_an_offer(a, b) { side.has(a.product) == side.has(b.product) }
    }
  }
}

// The group has every one of `changes` that shares an offer with a member. It has nothing
// unrelated, since it couldn't be split without parting two changes that share an offer.
pub spec fn is_one_group(group: Group, changes: [Change]) -> Bool {
  (every member in group {
    changes.has(member) and every other in changes {
      if share_an_offer(member, other) { group.has(other) }
    }
  })
    and every side: Set<Text> {
      if stands_apart(side, changes) {
        every a in group {
          every b in group { side.has(a.product) == side.has(b.product) }
        }
      }
    }
}

pub spec fn times_in(changes: [Change], product: Text) -> Int {
  changes.count(change => change.product == product)
}

pub fn tie_by_offers(changes: [Change]) -> List<Group> {
  // No change is lost or repeated.
  claim every product: Text {
    result.sum(group => times_in(group, product)) == times_in(changes, product)
  }

  claim every change in changes {
    any group in result { group.has(change) }
  }

  claim every group in result { is_one_group(group, changes) }

  numbers = group_numbers(changes)
  var groups = Map<Size, Group>()
  for index, member in changes {
    invariant every product: Text {
      groups.values().sum(group => times_in(group, product)) == times_in(changes[..index], product)
    }

    invariant every number, group in groups {
      every found in group {
        any i in 0..index { changes[i] == found and numbers[i] == number }
      }
    }

    invariant every i in 0..index {
      groups.get(numbers[i]) is some(group) and group.has(changes[i])
    }

    groups.get_or_insert(numbers[index], []).push(member)
  }

  groups.values()
}

// Returns a number for each change, which is the same for those that belong in one group.
fn group_numbers(changes: [Change]) -> List<Size> {
  claim result.size == changes.size
  claim every i, a in changes {
    every j, b in changes {
      if share_an_offer(a, b) { result[i] == result[j] }
    }
  }

  claim only_ties_the_related(result, changes)

  first_with = first_with_each_offer(changes)
  var ties = Partition.new(changes.size)
  for index, member in changes {
    invariant every i in 0..index {
      is_tied(ties.leaders, first_with, i, changes[i].interim.offers)
    }

    for at, offer in member.interim.offers {
      invariant is_tied(ties.leaders, first_with, index, member.interim.offers[..at])

      first = first_with[offer]
      prove share_an_offer(member, changes[first])
      ties.merge(index, first)
    }
  }

  ties.leaders
}

fn first_with_each_offer(changes: [Change]) -> Map<Offer, Size> {
  claim every change in changes {
    every offer in change.interim.offers { result.has(offer) }
  }

  claim every offer, first in result {
    first < changes.size and changes[first].interim.offers.has(offer)
  }

  var first_with = Map<Offer, Size>()
  for index, member in changes {
    for offer in member.interim.offers { _ = first_with.get_or_insert(offer, index) }
  }

  first_with
}

// The change at `index` has the same number as the first change with each of the offers.
spec fn is_tied(
  numbers: [Size],
  first_with: Map<Offer, Size>,
  index: Int,
  offers: [Offer],
) -> Bool {
  every offer in offers {
    first_with.get(offer) is some(first) and numbers.get(first) == numbers.get(index)
  }
}

spec fn only_ties_the_related(numbers: [Size], changes: [Change]) -> Bool {
  every side: Set<Text> {
    if stands_apart(side, changes) {
      every i, a in changes {
        every j, b in changes {
          if numbers.get(i) == numbers.get(j) { side.has(a.product) == side.has(b.product) }
        }
      }
    }
  }
}
