import ./samples { label, minute, price, three_for_two }
import ./terms { Terms }

const this_run = 7

fn rollout_of(
  before: Terms,
  wanted: Terms,
  earlier: Waits = Map(),
  labels: [Label] = [],
) -> Rollout {
  milk = Change.of("milk", wanted, [Map.of_pairs([("milk", before)])], Shelf.of([]))
  group: Group = [milk else panic("the store sells milk")]
  Rollout.new(group, this_run, Frozen.of(earlier), Shelf.of(labels))
}

fn Rollout.is_ready_at(edit self, minutes: Int, labels: [Label]) -> Bool {
  @check(Shelf.of(labels), minute(minutes))
  @is_ready(60m)
}

const old_label: Label = label("milk", price(100))
const new_label: Label = label("milk", price(110), this_run)

test "the grace period runs from when the last label confirms" {
  var rise = rollout_of(price(100), price(110))
  expect not rise.is_ready(0s)
  expect not rise.is_ready_at(0, [new_label, old_label])
  expect not rise.is_ready_at(10, [new_label, new_label])
  expect not rise.is_ready_at(69, [new_label, new_label])
  expect rise.is_ready_at(70, [new_label, new_label])
}

test "a label that turns up late starts the grace period again" {
  var rise = rollout_of(price(100), price(110))
  expect not rise.is_ready_at(0, [new_label])
  expect not rise.is_ready_at(60, [new_label, old_label])
  expect not rise.is_ready_at(61, [new_label, new_label])
  expect rise.is_ready_at(121, [new_label, new_label])
}

test "a cut waits for its labels, but not for the carts" {
  var cut = rollout_of(price(120), price(110))
  expect not cut.is_ready_at(0, [label("milk", price(120))])
  expect cut.is_ready_at(0, [new_label])
}

test "the right price from an earlier run isn't a confirmation, and nor is having no label" {
  var rise = rollout_of(price(100), price(110))
  labels = List.filled(each(0, 1), label("milk", price(110), this_run - 2))
  expect not rise.is_ready_at(0, labels)
  expect not rise.is_ready_at(1_000_000, labels)
}

test "an offer doesn't end while another product's label advertises it" {
  var ending = rollout_of(price(110, [three_for_two]), price(110))
  labels = [new_label, label("cream", price(50, [three_for_two]))]
  expect not ending.is_ready_at(0, labels)
  expect not ending.is_ready_at(60, labels)
  expect ending.status == :in_doubt(:advertised(three_for_two))
}

test "a later run is the reason only if nothing else holds the group" {
  in_offer = price(110, [three_for_two])
  later = label("milk", each(price(110), in_offer), this_run + 1)
  blank = Label { ..old_label, confirmed: none }
  (other, reason) = each<(Label, Doubt)>(
    (new_label, :later_screen),
    (label("cream", in_offer, this_run + 1), :later_screen),
    (label("cream", in_offer, each(1, this_run)), :advertised(three_for_two)),
    (old_label, :unconfirmed(old_label)),
    (blank, :unconfirmed(blank)),
  )
  var ending = rollout_of(in_offer, price(110))
  expect not ending.is_ready_at(0, each([later, other], [other, later]))
  expect ending.status == :in_doubt(reason)
}

test "a later run's screen in the group puts its silent label first, and excuses that run's offers" {
  in_offer = price(110, [three_for_two])
  book: Prices = Map.of_pairs([("cream", in_offer), ("milk", in_offer)])
  group: Group = book.keys().filter_map(name => Change.of(name, price(110), [book], Shelf.of([])))
  cream = label("cream", price(110), this_run)
  later_milk = label("milk", price(110), this_run + 1)
  later_kiwi = label("kiwi", in_offer, this_run + 1)
  (labels, reason) = each<(List<Label>, Doubt)>(
    ([old_label], :no_label("cream")),
    ([old_label, later_milk], :unconfirmed(old_label)),
    ([cream, new_label, later_kiwi], :advertised(three_for_two)),
    ([cream, later_milk, later_kiwi], :later_screen),
  )
  var ending = Rollout.new(group, this_run, Frozen.of(Map()), Shelf.of([]))
  expect not ending.is_ready_at(0, labels) and ending.status == :in_doubt(reason)
}

const earlier_label: Label = label("milk", price(110), this_run - 2)

// The label confirmed the rise in an earlier run, 40 minutes before that ended.
fn rise_with_head_start(at_start: [Label]) -> Rollout {
  waited = Wait { time: 40m, terms: price(110), labels: ["milk"], revisions: [this_run - 2] }
  rollout_of(price(100), price(110), Map.of_pairs([("milk", waited)]), at_start)
}

test "a head start counts once the labels have confirmed again" {
  var rise = rise_with_head_start([earlier_label])
  expect not rise.is_ready_at(0, [earlier_label])
  expect not rise.is_ready_at(100, [earlier_label])
  expect not rise.is_ready_at(100, [new_label])
  expect not rise.is_ready_at(119, [new_label])
  expect rise.is_ready_at(120, [new_label])
}

test "a head start is lost for good to a break at any moment" {
  broken = each<List<Label>>(
    [],
    [Label { ..earlier_label, confirmed: none }],
    [earlier_label, Label { ..earlier_label, id: "another" }],
    [label("milk", price(110), this_run - 1)],
    [label("milk", price(100), this_run - 2)],
  )
  moment = each(0..3)
  var rise = rise_with_head_start(if moment == 0 { broken } else { [earlier_label] })
  if moment == 2 { expect not rise.is_ready_at(0, [new_label]) }
  if moment > 0 { expect not rise.is_ready_at(0, broken) }

  expect not rise.is_ready_at(1, [new_label])
  expect not rise.is_ready_at(60, [new_label])
  expect rise.is_ready_at(61, [new_label])
}
