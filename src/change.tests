import ./samples { four_for_three, label, price, three_for_two }

fn change_to(wanted: Terms, charged: [Terms], shown: [Terms] = []) -> Change {
  books: List<Prices> = charged.map(before => Map.of_pairs([("milk", before)]))
  shelves = Shelf.of(shown.map(before => label("milk", before)))
  Change.of("milk", wanted, books, shelves) else panic("the store sells milk")
}

test "a cut goes to the registers at once" {
  cut = change_to(price(90), [price(100)])
  expect cut.interim == price(90) and cut.gives() and not cut.takes_away()
}

test "a rise leaves the registers as they were for now" {
  rise = change_to(price(110), [price(100)])
  expect rise.interim == price(100) and not rise.gives() and rise.takes_away()
}

test "an offer that's replaced is honored beside the new one" {
  change = change_to(price(90, [four_for_three]), [price(100, [three_for_two])])
  expect change.interim == price(90, [four_for_three, three_for_two])
  expect change.gives() and change.takes_away() and change.ending_offers() == [three_for_two]
}

test "registers that disagree all get the lowest price" {
  expect change_to(price(110), [price(110), price(100)]).interim == price(100)
}

test "a label that already shows less than the registers charge is honored" {
  change = change_to(price(90), [price(100)], shown: [price(100), price(80)])
  expect change.interim == price(80) and change.takes_away()
}

expect Change.of("milk", price(90), [Map()], Shelf.of([label("milk", price(80))])) is none
