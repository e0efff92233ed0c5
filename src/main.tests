// These tests run the real main against fake stores, which check the rules at every call.
import json
import server/scenarios { CommandResult, Peers, peer_address, run_command, set_peer, write_file }
import ./fake_stores { FakeStores }

with scenarios

with Peers = FakeStores.new()

const header = "product,price,offer,offer_quantity,offer_price\n"

// A cut, a rise, and an offer that's replaced.
const weekly_list = "milk,1.80,,,\ntea,3.20,,,\npeach,0.85,Yogurt,4,3\nplum,0.90,Yogurt,4,3\n"

fn store_json(name: Str) -> Text {
  lanes = json.object().put("1", peer_address("{name}-1")).put("2", peer_address("{name}-2"))
  store = json.object().put("gateway", peer_address("{name}-gateway")).object("registers", lanes)
  "\"{name}\": {store.finish()}"
}

fn with_stores(scene: fn()) {
  scenarios.run(main, autostart: false, () => {
    write_file("north.json", "\{{store_json("north")}}")
    write_file("both.json", "\{{store_json("north")}, {store_json("south")}}")
    write_file("weekly.csv", header + weekly_list)
    scene()
  })
}

test "the plan says which side changes first" {
  with_stores(() => {
    expect run_command("weekly.csv --stores north.json") == CommandResult {
      stdout: """
        north
          Planned:
            milk: 2.00 -> 1.80; registers, then labels
            tea: 3.00 -> 3.20; labels, grace period, then registers
            together; registers, labels, grace period, then registers again
              peach: 0.85 (Yogurt 3 for 2.00) -> 0.85 (Yogurt 4 for 3.00)
              plum: 0.85 (Yogurt 3 for 2.00) -> 0.90 (Yogurt 4 for 3.00)

        """,
    }
  })
}

test "a bad price list is refused" {
  with_stores(() => {
    write_file("bad.csv", header + "milk,1,,,\nmilk,2,,,\n")
    expect run_command("bad.csv --stores north.json") == CommandResult {
      exit_code: 2,
      stderr: "reprice: the price list: line 3: milk is listed twice\n",
    }
  })
}

test "a bad list of stores is refused" {
  (config, message) = each(
    (`{"a": {"gateway": "http://g", "registers": {}}}`, "needs at least one register"),
    (`{"a": {"gateway": "g", "registers": {"1": "http://r"}}}`, "g isn't an http or https address"),
    (`{"a": {"gateway": "http://g", "registers": {"1": "http://g/"}}}`, "is listed twice"),
    (`{"a": {"gateway": "http://g", "registers": {"1": "http://r", "1": "http://s"}}}`, "twice"),
  )
  with_stores(() => {
    write_file("bad.json", config)
    run = run_command("weekly.csv --stores bad.json")
    expect run.exit_code == 2 and run.stderr.contains(message)
  })
}
