// The overcharges that a run reports and leaves alone.
import server/scenarios {
  CommandResult, Peers, checkpoint, read_file, run_command, set_peer, start_command, wait,
  write_file,
}
import ./fake_stores { Deal, FakeStores, Tag, yogurt }
import ./helpers { command, milk_line, quick, sections_with, with_stores, write_list }

with scenarios

with Peers = FakeStores.new()

test "an overcharge on an unlisted product is announced at once, reported and left alone" {
  with_stores(() => {
    Peers.set_by_hand("2", "milk", 250)
    run = start_command(command("tea.csv", [quick]))
    wait(1s)
    expect run.stderr() == "North: {milk_line}\n"

    expect run.wait_for_exit(2m) == 1 and run.stdout() == """
      North
        Overcharging:
          {milk_line}
        Completed:
          tea: 3.00 -> 3.20

      """
    expect run.stderr() == "North: {milk_line}\n"
    expect Peers.charged("milk") == "200 or 250" and Peers.charged("tea") == "320"
  })
}

test "a price that's raised by hand during a run is reported by the rerun, until it's listed" {
  with_stores(() => {
    first = start_command(command("tea.csv", [quick]))
    wait(10s)
    Peers.set_by_hand("2", "milk", 250)
    expect first.wait_for_exit(1m) == 1 and first.stderr().contains("run the list again")

    rerun = run_command(command("tea.csv", [quick]))
    expect rerun.exit_code == 1 and rerun.stdout.contains("  Overcharging:\n    {milk_line}\n")

    write_list("milk.csv", "milk,2.00,,,\n")
    expect run_command(command("milk.csv", [quick]))
      == CommandResult { stdout: "North\n  Completed:\n    milk: 2.00 or 2.50 -> 2.00\n" }
    expect run_command(command("empty.csv", [quick])) == CommandResult { stdout: "North\n" }
  })
}

test "an overcharge on a refused product is reported, and no device is changed" {
  with_stores(() => {
    Peers.hang_by_hand("L4", "plum", "aisle 4", Tag { cents: 50, offers: [yogurt] })
    write_list("plum.csv", "plum,0.60,,,\n")
    plum_line = "plum: label L4 at aisle 4 shows 0.50 (Yogurt 3 for 2.00),"
      + " but register 1 charges 0.85 (Yogurt 3 for 2.00)"
    since = checkpoint()
    expect run_command(command("plum.csv", [quick])) == CommandResult {
      exit_code: 1,
      stdout: """
        North
          Overcharging:
            {plum_line}
          Refused:
            plum: 0.85 (Yogurt 3 for 2.00) -> 0.60; Yogurt 3 for 2.00 can't end while peach keeps it

        """,
      stderr: "North: {plum_line}\n",
    }

    expect since.outgoing_calls("POST").is_empty()
  })
}

test "a dry run of an empty list finds a higher price and a missing offer" {
  with_stores(() => {
    Peers.set_terms_by_hand("2", "peach", Tag { cents: 80 })
    Peers.hang_by_hand("L10", "milk", "aisle 9", Tag { cents: 199 })
    expect run_command(command("empty.csv", ["--dry-run"])) == CommandResult {
      exit_code: 1,
      stdout: """
        North
          Overcharging:
            milk: label L10 at aisle 9 shows 1.99, but register 1 charges 2.00
            peach: label L3 at aisle 3 shows 0.85 (Yogurt 3 for 2.00), but register 2 charges 0.80

        """,
    }
  })
}

test "a lower price, a blank label and a product that a register doesn't know aren't overcharges" {
  with_stores(() => {
    Peers.set_by_hand("1", "milk", 190)
    Peers.forget("2", "tea")
    Peers.hang_by_hand("L3", "peach", "aisle 3", none)
    Peers.hang_by_hand("L5", "kiwi", "aisle 5", Tag { cents: 40 })
    expect run_command(command("empty.csv", ["--dry-run"])) == CommandResult { stdout: "North\n" }
  })
}

test "a run that's stopped still reports the overcharges, after why it stopped" {
  with_stores(() => {
    Peers.set_by_hand("2", "milk", 250)
    run = start_command(command("tea.csv", [quick]))
    wait(10s)
    if each(false, true) { run.signal(:int) } else { Peers.jam_register("1") }
    expect run.wait_for_exit(5m) is some(code) and code != 0
    expect run.stdout().lines() is ["North", stop, "  Overcharging:", found, "  Held:", ..]
      and stop.starts_with("  Stopped: ")
      and found == "    {milk_line}"
  })
}

test "the register that's named is the first in the stores file that overcharges" {
  with_stores(() => {
    config = read_file("north.json") else panic("the scene wrote it")
    write_file("north.json", config.replace(`"1":`, `"9":`))
    Peers.set_by_hand("1", "milk", 210)
    Peers.set_by_hand("2", "milk", 250)
    set_peer("north-1", :slow(1s))
    expect run_command(command("empty.csv", [quick])).stdout
      .ends_with("but register 9 charges 2.10\n")
  })
}

test "a label's odd place is safe to print, and is announced whole" {
  with_stores(() => {
    far = "x".repeat(2000)
    Peers.hang_by_hand("L1", "milk", "aisle\n{far}", Tag { cents: 199 })
    line = "milk: label L1 at aisle\u{FFFD}{far} shows 1.99, but register 1 charges 2.00"
    expect run_command(command("empty.csv", [quick])) == CommandResult {
      exit_code: 1,
      stdout: "North\n  Overcharging:\n    {line}\n",
      stderr: "North: {line}\n",
    }
  })
}

test "a store whose gateway lists no labels isn't clean" {
  with_stores(() => {
    Peers.clear_shelves()
    expect run_command(command("empty.csv", [quick, each("", "--dry-run")]))
      == CommandResult { exit_code: 1, stdout: "North\n  The gateway lists no labels\n" }
  })
}

test "the changes go on in a store whose gateway lists no labels" {
  with_stores(() => {
    Peers.clear_shelves()
    write_list("list.csv", "milk,1.50,,,\n")
    expect run_command(command("list.csv", [quick])) == CommandResult {
      exit_code: 1,
      stdout: """
        North
          The gateway lists no labels
          Held:
            milk has no label
              milk: 2.00 -> 1.50
                registers charge 1.50

        """,
    }

    expect Peers.charged("milk") == "150"
  })
}

table PriceTag | cents: Int | deals: List<Deal> | words: Str {
  low          | 80         | []                | "0.80"
  high         | 85         | []                | "0.85"
  low_offer    | 80         | [yogurt]          | "0.80 (Yogurt 3 for 2.00)"
  high_offer   | 85         | [yogurt]          | "0.85 (Yogurt 3 for 2.00)"
}

fn PriceTag.tag(self) -> Tag { Tag { cents: @cents, offers: @deals } }

// One product, at registers that may not know it, on labels that may be blank, and in the list.
data Stock { registers: [PriceTag?; 2], labels: [PriceTag?; 2], listed: PriceTag? }

// These are in the order of the report, and the store is set up in the opposite one.
const stocked_products: List<Text> = ["fig", "fig 2", "kiwi"]
const label_numbers: List<Int> = [10, 9]

// Returns the product's row of the price list, if any.
fn Stock.set_up(self, product: Str) -> Text {
  for index, charged in @registers {
    if charged is some(price_tag) {
      Peers.set_terms_by_hand("{index + 1}", product, price_tag.tag())
    }
  }

  for index in reverse 0..2 {
    tag = @labels[index].map(price_tag => price_tag.tag())
    Peers.hang_by_hand("{product}/{label_numbers[index]}", product, "aisle {2 - index}", tag)
  }

  price_tag = @listed else return ""
  "{product},0.{price_tag.cents},{if price_tag.deals.is_empty() { ",," } else { "Yogurt,3,2" }}\n"
}

// What the report should say if the product is left alone, worked out from NOTES.md.
fn Stock.overcharge_lines(self, product: Str) -> List<Text> {
  var lines = List<Text>()
  for index, confirmed in @labels {
    shown = confirmed else continue
    for lane, known in @registers {
      charged = known else continue
      if charged.cents > shown.cents or charged.deals.size < shown.deals.size {
        label = "label {product}/{label_numbers[index]} at aisle {2 - index}"
        register = "register {lane + 1} charges {charged.words}"
        lines.push("{product}: {label} shows {shown.words}, but {register}")
        break
      }
    }
  }

  lines
}

test "in any store, just the overcharges that are left alone are reported" (
  stocks: [Stock; 3],
  is_dry_run: Bool,
) {
  set_time_limit(120s)
  with_stores(() => {
    Peers.clear_shelves()
    for register in ["1", "2"] {
      for product in ["peach", "plum"] { Peers.forget(register, product) }
    }

    var rows = ""
    for index in reverse 0..3 { rows += stocks[index].set_up(stocked_products[index]) }
    write_list("list.csv", rows)
    before = stocked_products.map(product => Peers.snapshot(product))
    run = run_command(command("list.csv", [quick, if is_dry_run { "--dry-run" } else { "" }]))

    var expected = List<Text>()
    for index, product in stocked_products {
      is_refused = sections_with(run.stdout, " {product}: ").has("Refused")
      if stocks[index].listed is not none and not is_refused { continue }
      expected.extend(stocks[index].overcharge_lines(product))
      expect Peers.snapshot(product) == before[index]
    }

    announced = run.stderr.lines().filter(line => not line.starts_with("North: replace label "))
    expect announced.size == if is_dry_run { 0 } else { expected.size }
    expect every i, line in announced { line == "North: {expected[i]}" }
    expect sections_with(run.stdout, " shows ").size == expected.size
    if expected.is_empty() {
      problems = ["  Held:", "  Refused:", "No store sells"]
      expect not run.stdout.contains("Overcharging")
      expect run.exit_code == Int(problems.any(words => run.stdout.contains(words)))
    } else {
      lines = expected.map(line => "    {line}\n").join("")
      expect run.stdout.starts_with("North\n  Overcharging:\n{lines}") and run.exit_code == 1
    }
  })
}
