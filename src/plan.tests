import ./samples { four_for_three, price, three_for_two }
import ./terms { Terms }

fn plan_for(wanted: [(Text, Terms)], book: [(Text, Terms)]) -> Plan {
  Plan.of(Map.of_pairs(wanted), [Map.of_pairs(book)], Shelf.of([]))
}

fn Plan.grouping(self) -> Text {
  @groups.map(group => group.map(member => member.product).join("+")).join(" ")
}

const in_offer: Terms = price(85, [three_for_two])
const in_new_offer: Terms = price(85, [four_for_three])

test "products without offers change alone, and one that isn't sold is set aside" {
  plan = plan_for(
    [("a", price(90)), ("x", price(1)), ("b", price(110))],
    [("a", price(100)), ("b", price(100)), ("c", price(100))],
  )
  expect plan.grouping() == "a b" and plan.not_sold == ["x"]
  expect plan.interim_prices() == Map.of_pairs([("a", price(90)), ("b", price(100))])
}

test "an old offer and a new one tie products in a chain" {
  plan = plan_for(
    [("a", price(85)), ("d", price(85)), ("c", in_new_offer), ("b", in_new_offer)],
    [("a", in_offer), ("b", in_offer), ("c", price(85)), ("d", price(85))],
  )
  expect plan.grouping() == "a+c+b d"
}

test "an offer can't end for one product while another keeps it, listed or not" {
  var wanted: List<(Text, Terms)> = [("a", price(85)), ("c", price(90))]
  if each(false, true) { wanted.push(("b", in_offer)) }
  plan = plan_for(wanted, [("a", in_offer), ("b", in_offer), ("c", price(85))])
  expect plan.grouping() == "c" and plan.interim_prices().keys() == ["c"]
  expect plan.refusals is [refusal] and refusal.offer == three_for_two and refusal.kept_by == "b"
}

test "a product can join an offer, or change its price in one, without the others being listed" {
  plan = plan_for(
    [("a", price(95, [three_for_two])), ("c", in_offer)],
    [("a", in_offer), ("b", in_offer), ("c", price(85))],
  )
  expect plan.grouping() == "a+c" and plan.refusals.is_empty()
}
