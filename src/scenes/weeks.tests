// Generated weeks of lists, labels and upsets, whose reports are compared with a model.
import server/scenarios { CommandResult, Peers, checkpoint, start_command }
import ./fake_stores { FakeStores }
import ./faults { Health }
import ./helpers {
  MaxChange, Promotion, command, quick, sections_with, was_sent, with_stores, write_list,
}

with scenarios

with Peers = FakeStores.new()

type Product = Int where 0 <= it < 3

type Upset = killed | raised_by_hand(Product) | register_reset

data Listing { cents: u8, promotion: Promotion }

// An upset comes after the given number of seconds, if the run is still going.
data Week { listings: [Listing?; 3], health: [Health; 3], upset: (u8, Upset)? }

const products: List<Text> = ["tea", "peach", "plum"]
const aisles: List<Int> = [2, 3, 4]

// Returns how the run ended, and the upset if it came in time.
fn play(week: Week, max_change: MaxChange?) -> (CommandResult, Upset?) {
  var rows = ""
  for index, product in products {
    Peers.set_radio("L{aisles[index]}", week.health[index].radio)
    listing = week.listings[index] else continue
    rows += "{product},{(F64(listing.cents) / 100.0).to_fixed(2)},{listing.promotion.cells}\n"
  }

  write_list("week.csv", rows)
  flags = if max_change is some(percent) { "--max-change {percent}" } else { "" }
  run = start_command(command("week.csv", [quick, flags]))
  var happened: Upset? = none
  if week.upset is some((seconds, upset)) and run.wait_for_exit(1s * Int(seconds)) is none {
    happened = upset
    match upset {
      :killed => run.signal(:kill)
      :raised_by_hand(index) => Peers.set_by_hand("2", products[index], 999)
      :register_reset => Peers.reset_register("2")
    }
  }

  exit_code = run.wait_for_exit(10m) else panic("the run didn't end")
  (CommandResult { exit_code, stdout: run.stdout() }, happened)
}

// Whether the product is over the limit when the run reads the store, worked out from README.md.
fn is_over_limit(week: Week, index: Product, max_change: MaxChange?) -> Bool {
  (some(listing), some(percent)) = (week.listings[index], max_change) else return false
  var prices = Peers.item_prices(products[index])
  if week.upset == (0, :raised_by_hand(index)) { prices[1] = 999 }
  prices.any(cents => {
    most = cents * percent / 100  // A change is in whole cents, so a part of one allows no more.
    listing.cents > cents + most or listing.cents < cents - most
  })
}

// The section that each product belongs in if nothing upsets the run, worked out from NOTES.md.
fn expected_sections(week: Week, is_over: [Bool]) -> List<Text?> {
  before = products.map(product => Peers.offers(product))
  var after = copy before
  for index, listing in week.listings {
    if is_over[index] { continue }
    promotion = listing?.promotion else continue
    after[index] = if promotion is :plain {
      Set()
    } else {
      Set.of([copy promotion.cells.cut(',').0])
    }
  }

  listed = [0, 1, 2].filter(index => week.listings[index] is not none and not is_over[index])
  [0, 1, 2].map(index => {
    if is_over[index] { return "Refused" }
    if not listed.has(index) { return none }
    var group: List<Int> = [index]
    for _ in listed {
      offers = Set.of(group.flat_map(member => before[member].union(after[member]).keys()))
      for other in listed {
        if offers.has_any(before[other].union(after[other])) { group.push_unique(other) }
      }
    }

    ended = group.flat_map(member => before[member].difference(after[member]).keys())
    if ended.any(offer => after.any(kept => kept.has(offer))) { return "Refused" }
    if group.all(member => week.health[member].confirms) { "Completed" } else { "Held" }
  })
}

// An Overcharging line for each of the product's labels, if a register was raised by hand before
// the run read it, and the run leaves it alone.
fn expected_overcharges(week: Week, index: Product, section: Text?) -> List<Text> {
  product = products[index]
  is_raised = Peers.charged(product).contains("999") or week.upset == (0, :raised_by_hand(index))
  if not is_raised or section is some("Completed" | "Held") { return [] }
  List.filled(if product == "tea" { 2 } else { 1 }, "Overcharging")
}

fn play_and_check(week: Week, max_change: MaxChange? = none) {
  is_over = [0, 1, 2].map(index => is_over_limit(week, index, max_change))
  expected = expected_sections(week, is_over)
  overcharges = [0, 1, 2].map(index => expected_overcharges(week, index, expected[index]))
  since = checkpoint()
  (run, upset) = play(week, max_change)
  for index, product in products { expect not (is_over[index] and was_sent(product, since)) }
  if upset is some(:killed) and run.stdout.is_empty() { return }

  over_lines = run.stdout.lines().filter(line => line.contains("the price changes by more than"))
  expect over_lines.map(line => copy line.trim().cut(':').0)
    == [0, 1, 2].filter(index => is_over[index]).map(index => copy products[index])

  var is_all_completed = true
  for index, product in products {
    sections = sections_with(run.stdout, " {product}: ")
    expect sections.size == overcharges[index].size + Int(week.listings[index] is not none)
    expect sections[..overcharges[index].size] == overcharges[index]
    listing = week.listings[index] else continue
    if sections[0] == "Completed" {
      terms = "{listing.cents}{listing.promotion.summary}"
      expect Peers.charged(product) == terms and Peers.shown(product) == terms
    } else {
      is_all_completed = false
    }
  }

  is_clean = is_all_completed and overcharges.all(lines => lines.is_empty())
  expect run.exit_code == if is_clean { 0 } else { 1 }
  if upset is not none { return }

  // Nothing is held or refused without a reason, and just the silent labels are to be replaced.
  var to_replace = List<Text>()
  for index, product in products {
    section = expected[index] else continue
    expect sections_with(run.stdout, " {product}: ") == overcharges[index] + [section]
    if section == "Held" and not week.health[index].confirms {
      to_replace.push("    aisle {aisles[index]}: label L{aisles[index]}, for {product}\n")
    }
  }

  expect (run.stdout.cut_text("  Replace by hand:\n").1 else "") == to_replace.sorted().join("")
}

test "over any weeks, nobody is overcharged and the report is true" (weeks: [Week; 3]) {
  set_time_limit(120s)
  with_stores(() => for week in weeks { play_and_check(week) })
}

test "over any weeks and limits, just what's over is left alone for that" (
  weeks: [(Week, MaxChange?); 3],
) {
  set_time_limit(120s)
  with_stores(() => for (week, max_change) in weeks { play_and_check(week, max_change) })
}

test "a price that's raised by hand is reported each week, until a change mends it" {
  health: [Health; 3] = [:good; 3]
  refused = Listing { cents: 90, promotion: :plain }
  mended = Listing { cents: 90, promotion: :three }
  with_stores(() => {
    play_and_check(Week { listings: [none; 3], health, upset: (0, :raised_by_hand(each(0, 2))) })
    play_and_check(Week { listings: [none, none, refused], health, upset: none })
    play_and_check(Week { listings: [mended; 3], health, upset: none })
    play_and_check(Week { listings: [none; 3], health, upset: none })
  })
}

// This tries every way to tie the three products, which generated weeks may miss.
test "whichever offers are listed, a silent label holds just the products that are tied to it" {
  set_time_limit(120s)
  listings: [Listing?; 3] = [
    Listing { cents: 90, promotion: each(Promotion.all) },
    Listing { cents: 90, promotion: each(Promotion.all) },
    Listing { cents: 90, promotion: each(Promotion.all) },
  ]
  with_stores(() => play_and_check(Week { listings, health: [:good, :good, :mute], upset: none }))
}
