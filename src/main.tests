// These tests run the real main against fake stores, which check the rules at every call.
import json
import server/scenarios {
  CommandResult, Peers, checkpoint, peer_address, run_command, set_peer, start_command, wait,
  write_file,
}
import ./fake_stores { FakeStores, shopping_time }

with scenarios

with Peers = FakeStores.new()

const header = "product,price,offer,offer_quantity,offer_price\n"

// A cut, a rise, and an offer that's replaced.
const weekly_list = "milk,1.80,,,\ntea,3.20,,,\npeach,0.85,Yogurt,4,3\nplum,0.90,Yogurt,4,3\n"

fn store_json(name: Str) -> Text {
  lanes = json.object().put("1", peer_address("{name}-1")).put("2", peer_address("{name}-2"))
  store = json.object().put("gateway", peer_address("{name}-gateway")).object("registers", lanes)
  "\"{name}\": {store.finish()}"
}

fn with_stores(scene: fn()) {
  scenarios.run(main, autostart: false, () => {
    write_file("north.json", "\{{store_json("north")}}")
    write_file("both.json", "\{{store_json("north")}, {store_json("south")}}")
    write_file("weekly.csv", header + weekly_list)
    scene()
  })
}

fn command(list: Str = "weekly.csv", config: Str = "north.json") -> Text {
  "{list} --stores {config} --grace {shopping_time} --label-timeout 40s --device-timeout 45s"
}

fn expect_weekly_prices(store: Str = "north") {
  for (product, terms) in [
    ("milk", "180"),
    ("tea", "320"),
    ("peach", "85 4/300"),
    ("plum", "90 4/300"),
  ] {
    expect Peers.charged(product, store) == terms and Peers.shown(product, store) == terms
  }
}

test "the plan says which side changes first" {
  with_stores(() => {
    expect run_command("weekly.csv --stores north.json --dry-run") == CommandResult {
      stdout: """
        north
          Planned:
            milk: 2.00 -> 1.80; registers, then labels
            tea: 3.00 -> 3.20; labels, grace period, then registers
            together; registers, labels, grace period, then registers again
              peach: 0.85 (Yogurt 3 for 2.00) -> 0.85 (Yogurt 4 for 3.00)
              plum: 0.85 (Yogurt 3 for 2.00) -> 0.90 (Yogurt 4 for 3.00)

        """,
    }
  })
}

test "a bad price list is refused" {
  with_stores(() => {
    write_file("bad.csv", header + "milk,1,,,\nmilk,2,,,\n")
    expect run_command("bad.csv --stores north.json") == CommandResult {
      exit_code: 2,
      stderr: "reprice: the price list: line 3: milk is listed twice\n",
    }
  })
}

test "a bad list of stores is refused" {
  (config, message) = each(
    (`{"a": {"gateway": "http://g", "registers": {}}}`, "needs at least one register"),
    (`{"a": {"gateway": "g", "registers": {"1": "http://r"}}}`, "g isn't an http or https address"),
    (`{"a": {"gateway": "http://g", "registers": {"1": "http://g/"}}}`, "is listed twice"),
    (`{"a": {"gateway": "http://g", "registers": {"1": "http://r", "1": "http://s"}}}`, "twice"),
  )
  with_stores(() => {
    write_file("bad.json", config)
    run = run_command("weekly.csv --stores bad.json")
    expect run.exit_code == 2 and run.stderr.contains(message)
  })
}

test "cuts and new offers come at once, and rises after the grace period" {
  with_stores(() => {
    run = start_command(command())
    wait(55s)
    expect Peers.charged("milk") == "180" and Peers.shown("milk") == "180"
    expect Peers.charged("tea") == "300" and Peers.shown("tea") == "320"
    expect Peers.charged("plum") == "85 3/200 4/300" and Peers.shown("plum") == "90 4/300"

    expect run.wait_for_exit(1m) == 0
    expect_weekly_prices()
    expect run.stdout() == """
      north
        Completed:
          milk: 2.00 -> 1.80
          tea: 3.00 -> 3.20
          peach: 0.85 (Yogurt 3 for 2.00) -> 0.85 (Yogurt 4 for 3.00)
          plum: 0.85 (Yogurt 3 for 2.00) -> 0.90 (Yogurt 4 for 3.00)

      """
  })
}

test "a silent label holds its offer's products, until it's replaced and the list is run again" {
  with_stores(() => {
    Peers.set_radio("peach-a", each(:dead, :mute))
    run = run_command(command())
    expect run.exit_code == 1 and run.stdout == """
      north
        Completed:
          milk: 2.00 -> 1.80
          tea: 3.00 -> 3.20
        Held:
          label peach-a hasn't confirmed
            peach: 0.85 (Yogurt 3 for 2.00) -> 0.85 (Yogurt 4 for 3.00)
              registers charge 0.85 (Yogurt 4 for 3.00, Yogurt 3 for 2.00)
            plum: 0.85 (Yogurt 3 for 2.00) -> 0.90 (Yogurt 4 for 3.00)
              registers charge 0.85 (Yogurt 4 for 3.00, Yogurt 3 for 2.00)
        Replace by hand:
          aisle 1: label peach-a, for peach

      """
    expect Peers.charged("plum") == "85 3/200 4/300"

    Peers.take_down("peach-a", Moment.from_ms(checkpoint().at))
    Peers.hang_blank("peach-b")
    expect run_command(command()).exit_code == 0
    expect_weekly_prices()
  })
}

test "labels that are slow or miss messages are waited for" {
  with_stores(() => {
    Peers.set_radio("tea-b", :slow(35s))
    Peers.set_radio("plum-a", :drops(4))
    expect run_command(command()).exit_code == 0
    expect_weekly_prices()
  })
}
