// What the scenes in this folder share. Each runs the real main against fake stores, which check
// the rules at every call.
import json
import server/scenarios {
  CommandResult, HostProcess, Peers, checkpoint, main_host, peer_address, run_command, set_peer,
  start_command, wait, write_file,
}
import ../main
import ./fake_stores { FakeStores, shopping_time }

with scenarios

with Peers = FakeStores.new()

// ## The stores

// One store of a stores file. `store` is the fake that its registers belong to.
fn store_json(name: Str, store: Str, gateway: Str) -> Text {
  lanes = json.object().put("1", peer_address("{store}-1")).put("2", peer_address("{store}-2"))
  devices = json.object().put("gateway", peer_address(gateway)).object("registers", lanes)
  "\"{name}\": {devices.finish()}"
}

// North and South start alike. blind.json has North, with a gateway that can't be read.
pub fn with_stores(scene: fn()) {
  scenarios.run(main.main, autostart: false, () => {
    north = store_json("North", "north", "north-gateway")
    south = store_json("South", "south", "south-gateway")
    write_file("north.json", "\{{north}}")
    write_file("south.json", "\{{south}}")
    write_file("both.json", "\{{north}, {south}}")
    write_file("blind.json", "\{{store_json("North", "north", "nowhere")}}")
    set_peer("nowhere", :status(404), optional: true)

    write_list("weekly.csv", weekly_list)
    write_list("tea.csv", "tea,3.20,,,\n")
    write_list("empty.csv", "")
    scene()
  })
}

// For a test that needs tea to have just the label L2.
pub fn leave_tea_one_label() { Peers.take_down("L2b", Moment.epoch()) }

pub fn take_down(label: Str) { Peers.take_down(label, Moment.from_ms(checkpoint().at)) }

// ## Price lists

pub const header = "product,price,offer,offer_quantity,offer_price\n"

pub fn write_list(name: Str, rows: Str) { write_file(name, header + rows) }

// A cut, a rise, and an offer that's replaced.
const weekly_list = "milk,1.80,,,\ntea,3.20,,,\npeach,0.85,Yogurt,4,3\nplum,0.90,Yogurt,4,3\n"

// Undoes the weekly list, and takes tea below where it started.
pub const reverse_list = "milk,2.00,,,\ntea,2.50,,,\npeach,0.85,Yogurt,3,2\nplum,0.85,Yogurt,3,2\n"

pub table Promotion | cells: Str   | summary: Str {
  plain             | ",,"         | ""
  three             | "Yogurt,3,2" | " 3/200"
  four              | "Fruit,4,3"  | " 4/300"
}

// ## Runs

pub fn command(list: Str, flags: [Str] = [], stores: Str = "north.json") -> Text {
  "{list} --stores {stores} {flags.join(" ")}"
}

// The flags for a run's three times, which are short unless they're given.
pub fn times(
  grace: Duration = shopping_time,
  label_timeout: Duration = 40s,
  device_timeout: Duration = 45s,
) -> Text {
  "--grace {grace} --label-timeout {label_timeout} --device-timeout {device_timeout}"
}

pub const quick: Text = times()
pub const journaled = "--journal journal"

pub type MaxChange = Int where 1 <= it <= 150

pub fn kill(run: HostProcess) {
  run.signal(:kill)
  expect run.wait_for_exit(1s) == 137
}

pub fn kill_after(time: Duration, arguments: Str) {
  run = start_command(arguments)
  wait(time)
  kill(run)
}

// The run changes nothing, since register 1 is out of reach until it has ended.
pub fn list_while_unread(rows: Str, flags: Str) {
  write_list("list.csv", rows)
  set_peer("north-1", :down)
  run = start_command(command("list.csv", [journaled, flags]))
  expect run.wait_for_exit(3m) == 1 and run.stdout().contains("Nothing was changed")
  set_peer("north-1", :ok)
}

// ## What a run printed, sent and saved

// The overcharge that comes of setting milk to 2.50 at register 2.
pub const milk_line = "milk: label L1 at aisle 1 shows 2.00, but register 2 charges 2.50"

// Why `--max-change 50` refuses a row.
pub const over_half = "the price changes by more than 50%"

// The title of the report's section that each line with `words` is in.
pub fn sections_with(report: Str, words: Str) -> List<Text> {
  var title = "", found = List<Text>()
  for line in report.lines() {
    if not line.starts_with("    ") { title = line.trim().trim_suffix(":") }
    if line.contains(words) { found.push(title) }
  }

  found
}

pub fn was_sent(product: Str, since: scenarios.Checkpoint) -> Bool {
  since.outgoing_calls("POST").any(call => call.contains("\"{product}\""))
}

// The name and the contents of each file in the journal.
pub fn journal_files() -> List<(Text, List<u8>)> {
  main_host().edit_disk(disk => {
    disk.files.filter_map((path, contents) => {
      name = try path.cut_text("journal/").1
      (copy name, copy contents)
    })
  })
}

pub fn expect_weekly_prices(store: Str = "North") {
  for (product, terms) in [
    ("milk", "180"),
    ("tea", "320"),
    ("peach", "85 4/300"),
    ("plum", "90 4/300"),
  ] {
    expect Peers.charged(product, store) == terms and Peers.shown(product, store) == terms
  }
}

// The run has just started, and tea has to rise between `soonest` and `latest` from now.
pub fn expect_tea_to_rise(
  run: HostProcess,
  soonest: Duration,
  latest: Duration,
  to: Str = "320",
  exit_code: Int = 0,
) {
  wait(soonest)
  expect Peers.charged("tea") == "300"
  expect run.wait_for_exit(latest - soonest) == exit_code and Peers.charged("tea") == to
}

pub fn expect_taken_over(run: HostProcess) {
  expect run.wait_for_exit(3m) == 1 and run.stderr() == ""
  expect run.stdout().starts_with("North\n  Stopped: a later run has taken over\n")
}

pub fn expect_nothing_remembered() {
  expect run_command(command("empty.csv", [journaled])) == CommandResult { stdout: "North\n" }
}

// A run with an empty list finishes all that's left, and leaves nothing for another.
pub fn finish_what_is_carried() {
  run = run_command(command("empty.csv", [quick, journaled]))
  expect run.exit_code == 0 and run.stderr == ""
  expect run_command(command("empty.csv", [quick, journaled]))
    == CommandResult { stdout: "North\n" }
}
