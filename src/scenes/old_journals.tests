// Journals that earlier builds wrote, byte for byte.
import codec
import server/scenarios { Peers, run_command, start_command, write_file }
import ./fake_stores { FakeStores, Tag }
import ./helpers {
  command, expect_tea_to_rise, journaled, leave_tea_one_label, over_half, quick, sections_with,
  with_stores,
}

with scenarios

with Peers = FakeStores.new()

const north_file = "journal/North-32e1c18d625d09df.journal"

fn write_hex(file: Str, hex: Str) { write_file(file, codec.from_hex(hex) else panic("it's hex")) }

// A run with `--max-change 50` listed milk at 0 and tea at 3.20, before a journal kept either
// option.
const old_journal =
  "cea1627289cb36c97bf5b1b3b9bdba49dee6e863ec09f762437465618450a9d8c656d249de61424c321ba87416"
    + "2282646332ab19400160eb01296b5100a4010000454e6f7274686001644374656183d1593aa98eb96162424c32"
    + "828eb956d20182646332ab192c0160a102646332ab192c016001446d696c6b83d1593aa98eb96162424c31828e"
    + "b956d20182646332ab18c860a102646332ab18c86001eb01296b5100a40100000464446d696c6b8207640d7201"
    + "82646332ab0060437465618207640d720182646332ab1940016001"

test "a change in an old journal has no limit or grace period of its own" {
  with_stores(() => {
    write_hex(north_file, old_journal)
    run = start_command(command("empty.csv", [quick, journaled]))
    expect run.wait_for_exit(2m) == 0 and run.stdout() == """
      North
        Completed:
          milk (carried): 2.00 -> 0.00
          tea (carried): 3.00 -> 3.20

      """
  })
}

// The journals below were written while a change's limit, sighting and wait were saved apart from
// it. This is the revision of their first run's write and screens.
const saved_revision = 1803891600199

// A run with `--max-change 50 --grace 2h` listed milk at 0 and tea at 3.20, and was killed after
// forty minutes.
const journal_with_a_wait =
  "b15e71758acb36415fc97bf5b1b3b9bdba49dee6e863ec09f762437465618450a9d8c656d249de61424c321b68"
    + "bb718d82646332ab19400160eb01476b5100a401000062446d696c6b823113a38f401832454e6f727468600164"
    + "4374656183d1593aa98eb96162424c32828eb956d20182646332ab192c0160a102646332ab192c016001446d69"
    + "6c6b83d1593aa98eb96162424c31828eb956d20182646332ab18c860a102646332ab18c86001eb01476b5100a4"
    + "0100000464446d696c6b8307640d7223e60182646332ab00601c004827ad01437465618307640d7223e6018264"
    + "6332ab194001601c004827ad0101"

fn restore_journal_with_a_wait() {
  write_hex(north_file, journal_with_a_wait)
  leave_tea_one_label()
  Peers.hang_by_hand("L2", "tea", "aisle 2", Tag { cents: 320 })
  Peers.set_label_revision("L2", saved_revision)
  for register in ["1", "2"] { Peers.set_register_revision(register, saved_revision) }
}

test "an earlier build's journal keeps its limits, grace periods and time waited" {
  with_stores(() => {
    restore_journal_with_a_wait()
    run = start_command(command("empty.csv", [journaled, "--grace 0s"]))
    expect_tea_to_rise(run, 80m, 82m, exit_code: 1)
    expect run.stdout() == """
      North
        Completed:
          tea (carried): 3.00 -> 3.20
        Refused:
          milk (carried): 2.00 -> 0.00; {over_half}

      """
  })
}

test "an earlier build's journal still shows that someone else has changed a product" {
  with_stores(() => {
    restore_journal_with_a_wait()
    Peers.set_by_hand("2", "tea", 290)
    expect sections_with(run_command(command("empty.csv", [journaled])).stdout, "tea")
      == ["Dropped"]
  })
}

// A run with `--max-change 50 --grace 1m` listed milk at 2.00 while its label showed 0.19. Only
// register 1 took the write that brought milk down to that.
const journal_with_a_write =
  "f1d0a9aa8acb36415fc97bf5b1b3b9bdba49dee6e863ec09f76062446d696c6b823113a38feb01476b5100a401"
    + "00001832454e6f72746862446d696c6ba102646332ab13600162446d696c6b83d1593aa98eb96162424c31828e"
    + "b956d20182646332ab1360a102646332ab18c86001eb01476b5100a40100000362446d696c6b8307640d7223e6"
    + "0182646332ab18c8601b0087930301"

// The next had `--max-change 20 --grace 5m`, tea at 3.20 and plum at 0. It got no further than
// this.
const old_backlog =
  "09c93cf081abeda104ae2faf9923e609f714644374656182646332ab1940016044706c756d82646332ab00a103"
    + "df306463aac446596f6775727418c8031b00a3e11162454e6f72746802"

test "an earlier build's journal keeps its backlog, and knows which change a register has begun" {
  with_stores(() => {
    write_hex(north_file, journal_with_a_write)
    write_hex("journal/lists.backlog", old_backlog)
    Peers.hang_by_hand("L1", "milk", "aisle 1", Tag { cents: 19 })
    Peers.set_by_hand("1", "milk", 19)
    Peers.set_register_revision("1", saved_revision)

    run = start_command(command("empty.csv", [journaled, "--grace 0s"]))
    expect_tea_to_rise(run, 5m, 6m, exit_code: 1)
    expect run.stdout() == """
      North
        Completed:
          milk (carried): 0.19 or 2.00 -> 2.00
          tea (carried): 3.00 -> 3.20
        Refused:
          plum (carried): 0.85 (Yogurt 3 for 2.00) -> 0.00 (Yogurt 3 for 2.00); the price changes by more than 20%

      """
  })
}
