// reprice PRICES --stores FILE
import cli
import client
import io
import settings
import sockets
import system
import tasks
import web { Http }
import ./account { Account }
import ./devices { DeviceError, Gateway, Register }
import ./journal { Journal }
import ./limit { Percent }
import ./price_list
import ./progress { Timing }
import ./report
import ./safeguards { Safeguards }
import ./setback { Setback }
import ./shelf { Label }
import ./stop { Stop }
import ./stores { Config, Store }
import ./survey { Survey }
import ./terms { Prices }
import ./update
import ./verdict { Summary, Verdict }

type Grace = Duration where it >= 0s, "can't be negative"
type Timeout = Duration where it > 0s, "must be more than 0s"

// Changes prices at the registers and on the shelf labels, so that nobody pays more than a label
// shows.
data Options {
  prices: cli.File,              // a CSV file of the new prices and offers
  stores: cli.File,              // a JSON file of each store's devices
  journal: cli.File?,            // a folder that carries unfinished changes from run to run
  dry_run: Bool,                 // print the plan, and change nothing
  max_change: Percent?,          // refuse a price that would change by more than this
  grace: Grace = 1h,             // how long a shopper may take from the shelf to the register
  label_timeout: Timeout = 10m,  // how long a label has to confirm
  device_timeout: Timeout = 2m,  // how long to retry a call to a register or a gateway
}

Options is cli.Cli {
  prices as "PRICES", journal as "--journal FOLDER", max_change as "--max-change PERCENT"
}

// Each store is visited with the list that was read, and the options on the command line.
claim before visit(_, _, wanted, _, options) {
  (any price_list.parse(_) returned listed { identical(wanted, listed) })
    and any cli.read<Options>(_) returned asked { identical(options, asked) }
}

// There's no way to a device but the calls that the claims of these two are about.
claim never uses network except [Survey.of, update.run]

claim never uses network except [
  Register.read_book,
  Register.set_prices,
  Register.check_unchanged,
  Gateway.read_shelves,
  Gateway.send,
]

claim never uses update.run except [visit]

// The list is remembered before any store is visited, and forgetting comes after the report.
claim before visit(_, _, wanted, _, _) {
  last open_journals(_, listed, _) returned _ and identical(listed, wanted)
}

claim before visit(_, log, _, _, options) { options.journal is not none or log.is_off() }
claim before Journal.forget(_, _) { io.write_stdout returned _ }
claim never uses files except [files.read, journal.remember, Journal.change]

fn load_stores(timeout: Duration) -> List<Store> {
  // There's always something to check, or a run would pass as clean without reading a price.
  claim if succeeds {
    result.size > 0 and every store in result { store.registers.size > 0 }
  }

  config = settings.load(() => {
    settings.read_json<Config>(cli.given<Options>().stores.path())
  })

  stores.from_config(config, timeout)
}

// This comes before any store is read, so that the list is remembered whatever follows.
fn open_journals(chain: [Store], wanted: Prices, options: Options) -> (List<Journal>, List<Text>) {
  claim if options.dry_run { journal.remember never called }
  claim if succeeds and options.journal is not none and not options.dry_run {
    last journal.remember(_, _, listed, kept) returned _
      and identical(listed, wanted)
      and kept.max_change == options.max_change
      and kept.grace == options.grace
  }

  claim if succeeds and options.journal is none {
    every opened in result.0 { opened.is_off() }
  }

  folder = options.journal?.path()
  (opened, remembered_products) = journal.open(folder, chain.map(store => store.name), wanted)
  var journals = opened
  if folder is some(path) and not options.dry_run {
    safeguards = Safeguards { max_change: options.max_change, grace: options.grace }
    journal.remember(path, edit journals, wanted, safeguards)
  }

  (journals, remembered_products)
}

// Fails with a Stop if the store can't be read.
fn visit(
  store: Store,
  log: Journal,
  wanted: Prices,
  remembered_products: [Text],
  options: Options,
) -> Verdict {
  claim if options.dry_run {
    Register.set_prices never called and Gateway.send never called and Journal.change never called
  }

  // The store is updated once, to the whole list, and with the times that it and the changes
  // which it carries were listed with.
  claim before update.run(updated, planned, timing, _) {
    identical(updated, store)
      and last Survey.of(read, listed, _, _, _) returned found
      and identical(read, store)
      and identical(listed, wanted)
      and identical(planned, found)
      and timing.grace == max(options.grace, found.handover.grace)
      and timing.label_timeout == options.label_timeout
  }

  // Without a journal it changes only what's listed, and waits the whole grace period itself.
  claim before update.run(_, planned, timing, _) {
    if log.is_off() {
      planned.handover.carried.is_empty()
        and planned.handover.waits.is_empty()
        and timing.grace == options.grace
    }
  }

  claim update.run.calls.size <= 1
  claim options.dry_run or Survey.of failed _ or update.run called

  // The report is of that update.
  claim before report.of_account(_, reported, _, _) {
    last update.run returned outcome
      and last Account.of(_, so_far) returned made
      and identical(so_far, outcome.progress)
      and identical(reported, made)
  }

  // Nothing is forgotten on the word of a reading that the journal didn't accept.
  claim if succeeds { result.to_forget.is_empty() or Journal.take_over returned _ }

  // A store never passes as clean while a shopper is known to be overcharged there.
  claim if succeeds and result.is_complete {
    last Survey.of returned found
      and every label: Label { not found.plan.leaves_overcharged(label) }
  }

  // Nor does it pass if there was no label to check, or a change was dropped.
  claim if succeeds and result.is_complete {
    last Survey.of returned found
      and not found.shelves.is_empty()
      and found.handover.dropped.is_empty()
  }

  // The store is measured by this run's limit, and doesn't pass if any product is over one.
  claim before Survey.of(_, _, _, _, max_change) { max_change == options.max_change }
  claim if succeeds and result.is_complete {
    last Survey.of returned found
      and every product: Text { not found.plan.source.is_over_limit(product) }
  }

  // Either report is given all that the survey found.
  claim before report.of_plan(_, reported) {
    last Survey.of returned found and identical(reported, found)
  }

  claim before report.of_account(_, _, reported, _) {
    last Survey.of returned found and identical(reported, found)
  }

  survey = Survey.of(store, wanted, log, remembered_products, options.max_change) catch e {
    match e {
      DeviceError(error) => fail Stop.after(:device(error))
      Setback(setback) => fail Stop.after(:journal(setback))
    }
  }

  if options.dry_run { return Verdict.of_dry_run(store.name, survey) }

  // The report may be an hour away.
  for found in survey.overcharges { Log.line(report.warning(store.name, found)) }

  grace = max(options.grace, survey.handover.grace)
  timing = Timing { grace, label_timeout: options.label_timeout }
  outcome = update.run(store, survey, timing, log)
  done = Account.of(survey.plan, outcome.progress)
  Verdict.of_update(store.name, done, survey, outcome.ending)
}

// A store's failure ends up in its report, so it never cancels the other stores.
fn visit_while_outdated(
  store: Store,
  log: Journal,
  wanted: Prices,
  remembered_products: [Text],
  options: Options,
) -> Verdict {
  var latest = visit(store, log, wanted, remembered_products, options) catch stop {
    return Verdict.of_unread_store(store.name, stop)
  }

  // If it can't be read again, the last verdict stands, since some registers may have changed.
  while latest.outdated is not none {
    latest = visit(store, log, wanted, remembered_products, options) catch _ { break }
  }

  latest
}

fn complain(exit_code: u8, message: Str) -> u8 {
  io.report(exit_code, "reprice: {system.unquoted_line(message)}")
}

// Whatever is wrong with the limit's value, the message says what it has to be.
fn report_bad_options(error: cli.Error) -> u8 {
  if "{error.name}" != "--max-change" { return cli.report(error) }
  cli.report(cli.invalid("reprice", "--max-change has to be a whole number from 1 to 1000"))
}

fn main() -> u8 {
  options = cli.read<Options>("reprice") catch e { return report_bad_options(e) }
  wanted = price_list.parse(io.read_text(options.prices.path())) catch e {
    return complain(2, "the price list: {e}")
  }

  chain = load_stores(options.device_timeout) catch e { return complain(2, "{e}") }
  (journals, remembered_products) = open_journals(chain, wanted, options) catch e {
    return complain(2, "{e}")
  }

  // The report names each failure, so the client needn't log it too.
  (verdicts, received) = with Http = client.new_pool(quiet: true) {
    sockets.until_signal([:int, :term, :hup], 30s, () => {
      tasks.map_index(chain.size, index => {
        visit_while_outdated(chain[index], journals[index], wanted, remembered_products, options)
      })
    })
  }

  summary = Summary.of(verdicts, wanted.keys() + remembered_products)
  io.write_stdout(summary.report) catch e { return complain(3, "the report was lost: {e}") }

  var exit_code: u8 = if summary.is_complete { 0 } else { 1 }
  for index, verdict in verdicts {
    journals[index].forget(verdict.to_forget) catch e { exit_code = complain(1, "{e}") }
  }

  if received is some(signal) { Signals.exit_with_signal(signal) }
  exit_code
}
