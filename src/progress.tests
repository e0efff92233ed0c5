import ./samples { label, minute, price, three_for_two }

const this_run = 7
const old_milk: Label = label("milk", price(100))
const old_tea: Label = label("tea", price(100))
const new_milk: Label = label("milk", price(90), this_run)
const new_tea: Label = label("tea", price(110), this_run)

// Milk falls and tea rises. Their screens are sent at minute 0.
fn started() -> Progress {
  shelves = Shelf.of([old_milk, old_tea])
  book: Prices = Map.of_pairs([("milk", price(100)), ("tea", price(100))])
  wanted: Prices = Map.of_pairs([("milk", price(90)), ("tea", price(110))])
  timing = Timing { grace: 60m, label_timeout: 10m }
  var progress = Progress.new(Plan.of(wanted, [book], shelves), this_run, shelves, timing)
  progress.mark_sent(progress.pending())
  progress
}

// Polls at the given minute, after a pause. Returns the products that go to the registers.
fn Progress.step(edit self, minutes: Int, labels: [Label], pause: Duration = 1m) -> List<Text> {
  @check(Shelf.of(labels), minute(minutes))
  @count_wait(pause)
  raised = @final_prices().keys()
  @complete_ready()
  @mark_sent(@pending())
  raised
}

test "each group completes in its own time" {
  var progress = started()
  expect progress.step(1, [new_milk, new_tea]).is_empty()
  expect progress.completed().map(change => change.product) == ["milk"] and not progress.can_end()
  expect progress.step(61, [new_milk, new_tea]) == ["tea"]
  expect progress.completed().size == 2 and progress.can_end()
}

test "a label is given up on at its timeout, however often it was sent" {
  var progress = started()
  _ = progress.step(9, [new_milk, old_tea], 9m)
  expect progress.labels_to_replace().is_empty() and not progress.can_end()
  _ = progress.step(10, [new_milk, old_tea])
  expect progress.labels_to_replace() == [old_tea] and progress.can_end()
}

test "a label that keeps going blank is given up on once its waits add up to the timeout" {
  var progress = started()
  blank = Label { ..old_tea, confirmed: none }
  for round in 1..=10 {
    expect not progress.can_end()
    _ = progress.step(2 * round - 1, [new_milk, new_tea])
    _ = progress.step(2 * round, [new_milk, blank])
  }

  expect progress.labels_to_replace() == [blank] and progress.can_end()
}

test "a replacement gets a timeout of its own" {
  var progress = started()
  _ = progress.step(10, [new_milk, Label { ..old_tea, id: "spare", confirmed: none }], 10m)
  expect progress.labels_to_replace().is_empty() and not progress.can_end()
}

test "a leftover label is to be replaced only while it's on the shelves as it was" {
  in_offer = price(85, [three_for_two])
  peach = label("peach", in_offer)
  kiwi = label("kiwi", in_offer)
  shelves = Shelf.of([peach, kiwi, old_milk])
  wanted: Prices = Map.of_pairs([("peach", price(85))])
  plan = Plan.of(wanted, [Map.of_pairs([("peach", in_offer)])], shelves)
  var progress = Progress.new(plan, this_run, shelves, Timing { grace: 60m, label_timeout: 10m })
  expect progress.labels_to_replace() == [kiwi]

  // It's taken down, or a later run puts its product back on sale.
  _ = progress.step(1, List.filled(each(0, 1), label("kiwi", in_offer, this_run + 1)) + [peach])
  expect progress.labels_to_replace().is_empty()
}

test "only a later revision means that a screen is a later run's" {
  var progress = started()
  expect not progress.has_later_screen()
  _ = progress.step(1, [new_milk, label("tea", price(110), this_run + 1)])
  expect progress.has_later_screen()
}

test "a label that has answered a later run doesn't need replacing" {
  var progress = started()
  _ = progress.step(30, [new_milk, label("tea", price(95), this_run + 1)], 30m)
  expect progress.labels_to_replace().is_empty()
}
