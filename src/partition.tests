type Number = Int where 0 <= it < 6

test "a partition agrees with relabeling the whole list at each merge" (
  pairs: List<(Number, Number)>,
) {
  var partition = Partition.new(6), names: List<Int> = [0, 1, 2, 3, 4, 5]
  for (a, b) in pairs {
    partition.merge(a, b)
    names = names.map(name => if name == names[b] { names[a] } else { name })
  }

  for a in 0..6 {
    for b in 0..6 {
      expect (partition.leaders[a] == partition.leaders[b]) == (names[a] == names[b])
    }
  }
}

// Moving the larger set each time would take 20 billion steps.
test "a long chain is merged quickly, from either end" {
  var partition = Partition.new(200_000)
  for number in 1..200_000 {
    if number % 2 == 0 {
      partition.merge(number, number - 1)
    } else {
      partition.merge(number - 1, number)
    }
  }

  expect partition.leaders[0] == partition.leaders[199_999]
}
