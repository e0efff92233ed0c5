// Bad input ends a run with exit code 2, before any device is called.
import server/scenarios {
  CommandResult, Peers, checkpoint, run_command, set_disk_fault, write_file,
}
import ./fake_stores { FakeStores }
import ./helpers { command, header, journal_files, journaled, quick, with_stores, write_list }

with scenarios

with Peers = FakeStores.new()

// ## Price lists and stores files

test "a bad price list is refused" {
  with_stores(() => {
    write_list("bad.csv", "milk,1,,,\nmilk,2,,,\n")
    expect run_command(command("bad.csv")) == CommandResult {
      exit_code: 2,
      stderr: "reprice: the price list: line 3: milk is listed twice\n",
    }
  })
}

test "a bad list of stores is refused" {
  (config, message) = each(
    (`{"a": {"gateway": "http://g", "registers": {}}}`, "needs at least one register"),
    (`{"a": {"gateway": "g", "registers": {"1": "http://r"}}}`, "g isn't an http or https address"),
    (`{"a": {"gateway": "http://g", "registers": {"1": "http://g/"}}}`, "is listed twice"),
    (`{"a": {"gateway": "http://g", "registers": {"1": "http://r", "1": "http://s"}}}`, "twice"),
  )
  with_stores(() => {
    write_file("bad.json", config)
    run = run_command(command("weekly.csv", stores: "bad.json"))
    expect run.exit_code == 2 and run.stderr.contains(message)
  })
}

test "a check of nothing doesn't pass as clean" {
  no_registers = `{"North": {"gateway": "http://gateway.example/", "registers": {}}}`
  north = no_registers.replace(`{}`, `{"1": "http://register.example/"}`)
  (list, config, flags, message) = each<(Text, Text, Str, Str)>(
    (header, `{}`, "--dry-run", "needs at least one store"),
    (header + "milk,1.89,,,\n", `{}`, "", "needs at least one store"),
    ("", north, "--dry-run", "product"),
    (header, no_registers, "--dry-run", "needs at least one register"),
  )
  with_stores(() => {
    write_file("prices.csv", list)
    write_file("stores.json", config)
    run = run_command(command("prices.csv", [flags], "stores.json"))
    expect run.exit_code == 2 and run.stdout == "" and run.stderr.contains(message)
  })
}

test "a bad offer or an empty stores file is bad input with a journal too" {
  (rows, config, flags, message) = each(
    (
      "peach,0.85,Yogurt,4,3.00\npeach,0.85,Yogurt,3,2.00\n",
      "north.json",
      "",
      "peach is listed twice",
    ),
    ("peach,0.85,Yogurt,4,3.00\nplum,0.85,Yogurt,3,2.00\n", "north.json", "", "Yogurt"),
    (
      "peach,0.85,Yogurt,4,\n",
      "north.json",
      "--dry-run",
      "an offer needs a name, a quantity and a price",
    ),
    ("peach,0.85,Yogurt,4,3.00\n", "none.json", "", "needs at least one store"),
  )
  with_stores(() => {
    write_file("none.json", `{}`)
    write_list("prices.csv", rows)
    run = run_command(command("prices.csv", [journaled, flags], config))
    expect run.exit_code == 2 and run.stdout == "" and run.stderr.contains(message)
  })
}

test "a bad list is bad input with the lowest limit or the highest" {
  with_stores(() => {
    write_list("twice.csv", "milk,1.89,,,\nmilk,189,,,\n")
    run = run_command(command("twice.csv", ["--max-change {each(1, 1000)}"]))
    expect run.exit_code == 2 and run.stdout == "" and run.stderr.contains("milk is listed twice")
  })
}

// ## Options

test "a limit that isn't a whole number from 1 to 1000 is bad input" {
  value = each("0", "1001 --dry-run", "12.5", "-5", "50%", "half", "9".repeat(30), "--dry-run", "")
  with_stores(() => {
    since = checkpoint()
    expect run_command(command("tea.csv", [journaled, "--max-change {value}"])) == CommandResult {
      exit_code: 2,
      stderr: "reprice: --max-change has to be a whole number from 1 to 1000 (see --help)\n",
    }

    expect since.outgoing_calls("GET").is_empty() and journal_files().is_empty()
  })
}

test "a bad price, offer, address, timeout or journal is bad input, and the message names it" {
  north = `"North": {"gateway": "http://gateway.example/", "registers": {"1": "http://register.example/"}}`
  south = `, "South": {"gateway": "http://gateway2.example/", "registers": {"1": "http://register.example"}}`
  (rows, more_stores, flags, message) = each<(Str, Str, Str, Str)>(
    ("milk,1.899,,,\n", "", "", "line 2"),
    ("peach,0.85,Yogurt,1,0.80\n", "", "--dry-run", "must be at least 2"),
    ("milk,1.89,,,\n", south, "", "store South: http://register.example is listed twice"),
    ("tea,3.20,,,\n", "", "--label-timeout 0s", "must be more than 0s"),
    (
      "tea,3.20,,,\n",
      "",
      "--journal bad_file",
      "can't use the journal: North-32e1c18d625d09df.journal is damaged",
    ),
    ("", "", "--journal bad_backlog --dry-run", "can't use the journal: lists.backlog is damaged"),
  )
  with_stores(() => {
    write_list("prices.csv", rows)
    write_file("stores.json", "\{{north}{more_stores}}")
    write_file("bad_file/North-32e1c18d625d09df.journal", "not a journal\n")
    write_file("bad_backlog/lists.backlog", "not a backlog\n")
    run = run_command(command("prices.csv", [flags], "stores.json"))
    expect run.exit_code == 2 and run.stdout == "" and run.stderr.contains(message)
  })
}

test "a bad option, store or journal is bad input with a limit and a grace period too" {
  north = `"North": {"gateway": "http://gateway.example/", "registers": {"1": "http://register.example/"}}`
  south = `, "South": {"gateway": "http://gateway2.example/", "registers": {}}`
  (row, more_stores, flags, message) = each<(Str, Str, Str, Str)>(
    (
      "milk,0",
      "",
      "journal --max-change 0",
      "--max-change has to be a whole number from 1 to 1000",
    ),
    ("tea,3.20", "", "journal --grace soon", "--grace"),
    ("milk,1.50", south, "journal --max-change 50 --grace 0s", "needs at least one register"),
    ("tea,3.20", "", "notes.txt --max-change 50 --grace 2h", "can't use the journal"),
  )
  with_stores(() => {
    write_list("prices.csv", "{row},,,\n")
    write_file("stores.json", "\{{north}{more_stores}}")
    write_file("notes.txt", "not a folder\n")
    run = run_command(command("prices.csv", ["--journal {flags}"], "stores.json"))
    expect run.exit_code == 2 and run.stdout == "" and run.stderr.contains(message)
  })
}

// ## Journals

test "a journal that can't be made is bad input" {
  (list, flags) = each(
    ("tea.csv", "--journal notes.txt"),
    ("empty.csv", "--journal notes.txt --dry-run"),
    ("tea.csv", "--journal notes.txt/journal"),
  )
  with_stores(() => {
    write_file("notes.txt", "not a folder\n")
    since = checkpoint()
    run = run_command(command(list, [flags]))
    expect run.exit_code == 2 and run.stdout == "" and run.stderr.contains("can't use the journal")
    expect since.outgoing_calls("GET").is_empty()
  })
}

test "a journal that can't be written is bad input, even if the list is empty" {
  with_stores(() => {
    if each(false, true) {
      expect run_command(command("empty.csv", [journaled])).exit_code == 0
    }

    since = checkpoint()
    set_disk_fault(each(:full, :error))
    run = run_command(command(each("tea.csv", "empty.csv"), [journaled]))
    expect run.exit_code == 2 and run.stdout == "" and run.stderr.contains("can't use the journal")
    expect since.outgoing_calls("GET").is_empty()
  })
}

test "a damaged journal is bad input, and no store remembers the list" {
  with_stores(() => {
    arguments = command("weekly.csv", [quick, journaled], "both.json")
    expect run_command(arguments).exit_code == 0
    [(_, north), (name, south)] = journal_files().sorted() else panic("a file for each store")

    var flipped = copy south
    flipped[flipped.size - 1] ^= 1
    damaged = each<List<u8>>([], copy south[..south.size - 1], south + [0], flipped, north)
    write_file("journal/{name}", damaged)

    before = journal_files()
    since = checkpoint()
    expect run_command("{arguments} {each("", "--dry-run")}") == CommandResult {
      exit_code: 2,
      stderr: "reprice: can't use the journal: {name} is damaged\n",
    }

    expect since.outgoing_calls("GET").is_empty() and journal_files() == before
  })
}
