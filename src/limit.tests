import ./samples { price, three_for_two }

fn is_over(percent: Percent, charged: [Cents], cents: Cents) -> Bool {
  books: List<Prices> = charged.map(before => Map.of_pairs([("milk", price(before))]))
  is_exceeded(percent, "milk", cents, books)
}

test "exactly the limit passes, up or down, and a cent more doesn't" {
  expect not is_over(50, [300], 450) and is_over(50, [300], 451)
  expect not is_over(50, [200], 100) and is_over(50, [200], 99)
  expect not is_over(1000, [100], 1100) and is_over(1000, [100], 1101)
}

test "nothing is rounded" {
  expect not is_over(50, [85], 127) and is_over(50, [85], 128)
  expect not is_over(50, [85], 43) and is_over(50, [85], 42)
  expect is_over(1, [99], each(98, 100))
}

test "any rise from 0.00 is over, and a cut to 0.00 is 100%" {
  expect is_over(1000, [0], 1) and not is_over(1, [0], 0)
  expect is_over(99, [200], 0) and not is_over(100, [200], 0)
}

test "each register is measured by its own price" {
  charged = each<List<Cents>>([200, 250], [250, 200])
  expect is_over(50, charged, each(124, 301)) and not is_over(50, charged, each(125, 300))
}

test "offers aren't measured, and nor is a register that lacks the product" {
  books: List<Prices> = [Map(), Map.of_pairs([("plum", price(85, [three_for_two]))])]
  expect not is_exceeded(1, "plum", 85, books) and is_exceeded(1, "plum", 86, books)
}

test "the largest prices are measured exactly" {
  most = Int.max_value()
  expect is_over(1000, [200], most) and is_over(99, [most], 0) and not is_over(1000, [most], 0)
  expect is_over(50, [most], most / 2) and not is_over(50, [most], most / 2 + 1)
}
