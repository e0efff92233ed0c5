import ./samples { four_for_three, price, three_for_two }

test "a register may charge less than the label, but not a cent more" {
  expect price(99).honors(price(100))
  expect price(100).honors(price(100))
  expect not price(101).honors(price(100))
}

test "an offer isn't honored by a lower price, or by another offer of the same name" {
  promised = price(100, [three_for_two])
  expect price(100, [four_for_three, three_for_two]).honors(promised)
  expect not price(90).honors(promised)
  expect not price(100, [four_for_three]).honors(promised)
}

test "the best terms have the lowest price, and each offer once" {
  others = [price(80, [three_for_two]), price(95, [three_for_two, four_for_three])]
  expect best_of(price(90, [four_for_three]), others) == price(80, [four_for_three, three_for_two])
  expect best_of(price(90), []) == price(90)
}

expect price(5).describe() == "0.05"
expect price(1290, [three_for_two]).describe() == "12.90 (Yogurt 3 for 2.00)"
