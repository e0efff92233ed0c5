import ./samples { four_for_three, price, three_for_two }
import ./terms { Terms }

fn plan_for(wanted: [(Text, Terms)], book: [(Text, Terms)], max_change: Percent? = none) -> Plan {
  Plan.of(Map.of_pairs(wanted), [Map.of_pairs(book)], Shelf.of([]), Limits { own: max_change })
}

fn Plan.grouping(self) -> Text {
  @groups.map(group => group.map(member => member.product).join("+")).join(" ")
}

const in_offer: Terms = price(85, [three_for_two])
const in_new_offer: Terms = price(85, [four_for_three])

test "products without offers change alone, and one that isn't sold is set aside" {
  plan = plan_for(
    [("a", price(90)), ("x", price(1)), ("b", price(110))],
    [("a", price(100)), ("b", price(100)), ("c", price(100))],
  )
  expect plan.grouping() == "a b" and plan.not_sold == ["x"]
  expect plan.interim_prices() == Map.of_pairs([("a", price(90)), ("b", price(100))])
}

test "an old offer and a new one tie products in a chain" {
  plan = plan_for(
    [("a", price(85)), ("d", price(85)), ("c", in_new_offer), ("b", in_new_offer)],
    [("a", in_offer), ("b", in_offer), ("c", price(85)), ("d", price(85))],
  )
  expect plan.grouping() == "a+c+b d"
}

test "an offer can't end for one product while another keeps it, listed or not" {
  var wanted: List<(Text, Terms)> = [("a", price(85)), ("c", price(90))]
  if each(false, true) { wanted.push(("b", in_offer)) }
  plan = plan_for(wanted, [("a", in_offer), ("b", in_offer), ("c", price(85))])
  expect plan.grouping() == "c" and plan.interim_prices().keys() == ["c"]
  expect plan.refusals is [refusal] and refusal.reason == :offer_kept(three_for_two, "b")
}

test "a product can join an offer, or change its price in one, without the others being listed" {
  plan = plan_for(
    [("a", price(95, [three_for_two])), ("c", in_offer)],
    [("a", in_offer), ("b", in_offer), ("c", price(85))],
  )
  expect plan.grouping() == "a+c" and plan.refusals.is_empty()
}

fn Plan.refused(self) -> List<(Text, Reason)> {
  @refusals.map(refusal => (refusal.group.map(member => member.product).join("+"), refusal.reason))
}

test "a product over the limit is refused alone, and ties no others together" {
  plan = plan_for(
    [("c", in_offer), ("a", price(850, [four_for_three])), ("b", in_new_offer), ("x", price(1))],
    [("a", in_offer), ("b", price(85)), ("c", in_offer)],
    max_change: 50,
  )
  expect plan.grouping() == "c b" and plan.not_sold == ["x"]
  expect plan.refused() == [("a", :over_limit(50))]
}

test "a product over the limit keeps its offer, and comes before the group that would end it" {
  plan = plan_for(
    [("a", in_new_offer), ("c", price(0, [four_for_three])), ("b", price(850))],
    [("a", in_offer), ("b", price(85)), ("c", in_offer)],
    max_change: 50,
  )
  expect plan.groups.is_empty()
    and plan.refused()
      == [("c", :over_limit(50)), ("b", :over_limit(50)), ("a", :offer_kept(three_for_two, "c"))]
}

test "an offer can end though a row that's over the limit would have joined it" {
  plan = plan_for(
    [("a", price(85)), ("b", price(850, [three_for_two]))],
    [("a", in_offer), ("b", price(85))],
    max_change: 50,
  )
  expect plan.grouping() == "a" and plan.refused() == [("b", :over_limit(50))]
}
