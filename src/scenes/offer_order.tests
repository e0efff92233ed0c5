// A device may list a product's offers in any order.
import server/scenarios { CommandResult, Peers, run_command, start_command, wait }
import ./fake_stores { Deal, FakeStores, Order, Tag, yogurt }
import ./faults { Target }
import ./helpers {
  Promotion, command, expect_taken_over, journaled, kill_after, sections_with, with_stores,
  write_list,
}

with scenarios

with Peers = FakeStores.new()

const new_yogurt_rows = "peach,0.85,Yogurt,4,3.00\nplum,0.85,Yogurt,4,3.00\n"
const both_yogurts = "0.85 (Yogurt 3 for 2.00, Yogurt 4 for 3.00)"

test "a change of offer is carried, with its time, though the registers sort their offers" {
  with_stores(() => {
    for register in ["1", "2"] { Peers.set_order(register, :sorted) }
    write_list("yogurt.csv", new_yogurt_rows)
    write_list("milk.csv", "milk,1.50,,,\n")
    first = start_command(command("yogurt.csv", [journaled]))
    wait(40m)
    second = start_command(command("milk.csv", [journaled]))
    wait(20m)
    expect Peers.charged("peach") == "85 3/200 4/300" and Peers.charged("plum") == "85 3/200 4/300"

    expect second.wait_for_exit(4m) == 0 and second.stdout() == """
      North
        Completed:
          milk: 2.00 -> 1.50
          peach (carried): {both_yogurts} -> 0.85 (Yogurt 4 for 3.00)
          plum (carried): {both_yogurts} -> 0.85 (Yogurt 4 for 3.00)

      """
    expect Peers.charged("peach") == "85 4/300" and Peers.charged("plum") == "85 4/300"
    expect_taken_over(first)
  })
}

test "registers that list the same offers in different orders agree, until one is taken off" {
  with_stores(() => {
    Peers.set_order("1", :sorted)
    Peers.set_order("2", :reverse_sorted)
    write_list("yogurt.csv", new_yogurt_rows)
    kill_after(40m, command("yogurt.csv", [journaled]))
    plan = """
      North
        Planned:
          together; labels, grace period, then registers
            peach (carried): {both_yogurts} -> 0.85 (Yogurt 4 for 3.00)
            plum (carried): {both_yogurts} -> 0.85 (Yogurt 4 for 3.00)

      """
    expect run_command(command("empty.csv", [journaled, "--dry-run"]))
      == CommandResult { stdout: plan }
    expect run_command(command("yogurt.csv", ["--dry-run"]))
      == CommandResult { stdout: plan.replace(" (carried)", "") }

    Peers.set_terms_by_hand("2", "plum", Tag { cents: 85, offers: [yogurt] })
    run = run_command(command("empty.csv", [journaled, "--dry-run"]))
    expect run.exit_code == 1 and sections_with(run.stdout, "peach") == ["Refused"]
    expect sections_with(run.stdout, " plum: ") == ["Overcharging", "Dropped"]
  })
}

const dairy: Deal = Deal { name: "Dairy", quantity: 2, cents: 150 }

type Alteration = other_price | offer_added | offer_removed | offer_altered

// The tag's first offer is the one that's removed or altered.
fn Alteration.apply(self, edit tag: Tag) {
  match self {
    :other_price => tag.cents -= 1
    :offer_added => tag.offers.push(Deal { ..dairy, name: "Lunch" })
    :offer_removed => _ = tag.offers.remove(0)
    :offer_altered => tag.offers[0].cents -= 1
  }
}

// Peach has two offers, at the registers and on its label. Plum has none.
fn give_peach_two_offers() -> Tag {
  peach = Tag { cents: 85, offers: [yogurt, dairy] }
  for (label, product, tag) in [("L3", "peach", peach), ("L4", "plum", Tag { cents: 85 })] {
    for register in ["1", "2"] { Peers.set_terms_by_hand(register, product, tag) }
    Peers.hang_by_hand(label, product, "aisle 3", tag)
  }

  peach
}

fn set_orders(orders: [Order; 3]) {
  for index, device in ["1", "2", "gateway"] { Peers.set_order(device, orders[index]) }
}

test "however offers are listed, a change is dropped just if someone altered its terms" (
  first_orders: [Order; 3],
  later_orders: [Order; 3],
  promotion: Promotion,
  was_label_dead: Bool,
  meddling: (Target, Alteration)?,
) {
  set_time_limit(120s)
  with_stores(() => {
    var tag = give_peach_two_offers()
    write_list("peach.csv", "peach,0.90,{promotion.cells}\n")
    if was_label_dead { Peers.set_radio("L3", :dead) }
    set_orders(first_orders)
    kill_after(5m, command("peach.csv", [journaled, "--grace 8m"]))

    Peers.set_radio("L3", :works)
    set_orders(later_orders)
    if meddling is some((target, alteration)) {
      if target is not :gateway and promotion is :four {
        tag.offers.push(Deal { name: "Fruit", quantity: 4, cents: 300 })
      }

      alteration.apply(edit tag)
      match target {
        :first => Peers.set_terms_by_hand("1", "peach", tag)
        :second => Peers.set_terms_by_hand("2", "peach", tag)
        :gateway => Peers.hang_by_hand("L3", "peach", "aisle 3", tag)
      }
    }

    run = start_command(command("empty.csv", [journaled, "--grace 8m"]))
    if meddling is not none {
      expect run.wait_for_exit(1s) == 1 and sections_with(run.stdout(), "someone") == ["Dropped"]
      return
    }

    expect run.wait_for_exit(if was_label_dead { 8m } else { 3m }) is none
    expect run.wait_for_exit(2m) == 0 and not run.stdout().contains(" or ")
    expect Peers.charged("peach") == "90{promotion.summary}"
  })
}
