// The journal's files, through a bad disk and runs that are cut off.
import sim
import server/scenarios {
  CommandResult, HostProcess, Peers, read_file, remove_file, run_command, set_disk_fault, set_peer,
  start_command, wait, write_file,
}
import ./fake_stores { FakeStores }
import ./helpers {
  command, journal_files, journaled, kill, over_half, quick, sections_with, with_stores, write_list,
}

with scenarios

with Peers = FakeStores.new()

test "a dry run or a bad list makes no journal" {
  with_stores(() => {
    expect run_command(command("tea.csv", [journaled, "--dry-run"])).exit_code == 0

    write_list("twice.csv", "tea,3.20,,,\ntea,3.10,,,\n")
    run = run_command(command("twice.csv", [journaled]))
    expect run.exit_code == 2 and run.stdout == "" and run.stderr.contains("tea is listed twice")
    expect journal_files().is_empty()
  })
}

test "a store with any name has a file of its own" {
  with_stores(() => {
    name = each("..", "../north", "SOUTH", "", "é".repeat(300))
    config = read_file("both.json") else panic("the scene wrote it")
    write_file("both.json", config.replace(`"North":`, "\"{name}\":"))
    expect run_command(command("weekly.csv", [quick, journaled], "both.json")).exit_code == 0
    expect Set.of(journal_files().map(((file, _)) => file.lower_ascii())).size == 2
  })
}

test "a store stops if its journal fails during the run" {
  with_stores(() => {
    run = start_command(command("tea.csv", [quick, journaled]))
    wait(10s)
    [(name, _)] = journal_files() else panic("a file for the store")
    match each(0..3) {
      0 => set_disk_fault(:error)
      1 => write_file("journal/{name}", "damaged")
      else => remove_file("journal/{name}")
    }

    expect run.wait_for_exit(2m) == 1 and Peers.charged("tea") == "300"
    expect run.stdout().starts_with("North\n  Stopped: can't use the journal: ")
  })
}

// ## A run that's cut off while it remembers its list

// Both stores remember a rise of tea, whose run is still waiting. off.csv calls that off.
fn with_rise_to_call_off(scene: fn(HostProcess)) {
  with_stores(() => {
    write_list("off.csv", "tea,3.00,,,\n")
    rise = start_command(command("tea.csv", [quick, journaled], "both.json"))
    wait(10s)
    scene(rise)
  })
}

test "a list that's called off just before Ctrl-C or a kill is called off in both stores or neither" {
  with_rise_to_call_off(rise => {
    kill(rise)
    set_disk_fault(:slow(1s))
    run = start_command(command("off.csv", [quick, journaled], "both.json"))
    wait(500ms + 1s * each(0..8))
    run.signal(each(:int, :kill))
    set_disk_fault(:ok)
    expect run.wait_for_exit(1m) is not none

    expect run_command(command("empty.csv", [quick, journaled], "both.json")).exit_code == 0
    expect Peers.charged("tea") == Peers.charged("tea", "South")
  })
}

fn is_called_off(config: Str) -> Bool {
  run = run_command(command("empty.csv", [quick, journaled, "--dry-run"], config))
  expect run.exit_code == 0 and sections_with(run.stdout, "tea (carried)") == ["Planned"]
  run.stdout.contains(" -> 3.00; ")
}

test "whatever cuts a run off, later runs of any stores go by all of its list or none" {
  set_time_limit(120s)
  kind = each<sim.FaultKind>(:crash, :power_loss, :error)
  with_rise_to_call_off(rise => {
    kill(rise)

    // It can't read the stores, so every fault falls on the journal.
    gateways = ["north-gateway", "south-gateway"]
    for peer in gateways { set_peer(peer, :status(404), optional: true) }
    run = simulate(
      only: [kind],
      () => run_command(command("off.csv", [quick, journaled], "both.json")),
    )
    for peer in gateways { set_peer(peer, :ok) }

    is_off = is_called_off("north.json")
    expect is_called_off("south.json") == is_off and (is_off or run.stdout.is_empty())
    for (store, config) in [("North", "north.json"), ("South", "south.json")] {
      expect run_command(command("empty.csv", [quick, journaled], config)).exit_code == 0
      expect Peers.charged("tea", store) == if is_off { "300" } else { "320" }
    }
  })
}

// The disk fails once the list is in the backlog, and before it's in any store's file.
fn leave_in_backlog(rows: Str, flags: Str = "") {
  write_list("list.csv", rows)
  before = journal_files().filter(((name, _)) => name.ends_with(".journal"))
  set_disk_fault(:error_after(3), checks_next_run: false)
  expect run_command(command("list.csv", [journaled, flags], "both.json")).exit_code == 2
  set_disk_fault(:ok)
  expect journal_files().filter(((name, _)) => name.ends_with(".journal")) == before
}

test "lists that were cut off keep their order, limits and grace periods, until each store has them" {
  with_rise_to_call_off(rise => {
    kill(rise)
    leave_in_backlog("tea,3.30,,,\nmilk,0,,,\n", "--max-change 50 --grace 0s")
    leave_in_backlog("tea,3.40,,,\n", "--grace 5m")
    for (store, config) in [("North", "north.json"), ("South", "south.json")] {
      expect journal_files().size == 3
      run = start_command(command("empty.csv", [quick, journaled], config))
      expect run.wait_for_exit(5m) is none and run.wait_for_exit(1m) == 1 and run.stdout() == """
        {store}
          Completed:
            tea (carried): 3.00 -> 3.40
          Refused:
            milk (carried): 2.00 -> 0.00; {over_half}

        """
    }

    expect journal_files().size == 2
    expect run_command(command("empty.csv", [quick, journaled], "both.json"))
      == CommandResult { stdout: "North\n\nSouth\n" }
  })
}

test "after a run was cut off, a damaged file stops just the runs that need it" {
  with_rise_to_call_off(rise => {
    kill(rise)
    leave_in_backlog("tea,3.00,,,\n")
    [_, (south, _), (backlog, _)] = journal_files().sorted() else panic("three files")
    write_file("journal/{south}", "damaged")
    expect run_command(command("empty.csv", [quick, journaled])).exit_code == 0
      and Peers.shown("tea") == "300"

    write_file("journal/{backlog}", "damaged")
    expect run_command(command("empty.csv", [quick, journaled, each("", "--dry-run")]))
      == CommandResult {
        exit_code: 2,
        stderr: "reprice: can't use the journal: {backlog} is damaged\n",
      }
  })
}

test "a run that's waiting goes by all or none of a list whose run was killed" {
  with_rise_to_call_off(rise => {
    set_disk_fault(:slow(1s))
    run = start_command(command("off.csv", [quick, journaled], "both.json"))
    wait(500ms + 1s * each(0..8))
    kill(run)
    set_disk_fault(:ok)

    expect rise.wait_for_exit(2m) is not none
    expect Peers.charged("tea") == Peers.charged("tea", "South")
  })
}
