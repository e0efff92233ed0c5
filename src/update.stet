// Carries out one store's plan.
//
// At every moment the registers honor all that a label might show or a cart might hold. So a run
// that's cut off leaves a safe store, and the next one can start from the registers, with or
// without a journal.
import backoff
import tasks
import ./devices { DeviceError, Gateway, LabelUpdate, Register }
import ./journal { Journal }
import ./plan { Plan }
import ./polling { announce_labels_to_replace, check_labels, send_screens }
import ./progress { Progress, Timing }
import ./safety {
  are_marks_true, is_honored_everywhere, is_safe_to_charge, is_safe_to_show, is_written_everywhere,
}
import ./setback { Setback }
import ./stop { Stop }
import ./stores { Store }
import ./survey { Survey }
import ./terms { Prices }
import ./writing { RefusedWrite, check_registers, write }

const first_poll = 250ms
const slowest_poll = 30s

pub type Ending =
  | settled            // All that's left, if anything, needs a person.
  | turned_away(Stop)  // It stopped before it took the store over.
  | stopped(Stop)

pub fn Ending.stop(self) -> Stop? {
  match self {
    :settled => none
    :turned_away(stop) | :stopped(stop) => stop
  }
}

pub data Outcome { progress: Progress, ending: Ending }

pub fn run(store: Store, survey: Survey, timing: Timing, journal: Journal) -> Outcome {
  // No register ever charges more than a label might be showing, or a cart might hold.
  claim before Register.set_prices(_, prices, _, _) {
    is_safe_to_charge(prices, survey, timing.grace)
  }

  claim before Gateway.send(_, updates) { is_safe_to_show(updates, store, survey) }

  // A product that's unlisted or refused is left alone, even if it's overcharged.
  claim before Register.set_prices(_, prices, _, _) {
    every product, _ in prices { survey.plan.has_change_for(product) }
  }

  claim before Gateway.send(_, updates) {
    every update in updates { survey.plan.has_change_for(update.product) }
  }

  // So a slip in the list never reaches a register or a label.
  claim before Register.set_prices(_, prices, _, _) {
    every product, _ in prices { not survey.plan.source.is_over_limit(product) }
  }

  claim before Gateway.send(_, updates) {
    every update in updates { not survey.plan.source.is_over_limit(update.product) }
  }

  // Nothing is written until the store is this run's.
  claim before writing.set_registers(_, _, _, _) { Journal.take_over returned _ }
  claim if result.ending is not :turned_away(_) { Journal.take_over returned _ }

  // Nothing else counts toward a grace period or a label's timeout.
  claim never uses Gateway.read_shelves except [check_labels]
  claim never uses Progress.check except [check_labels]
  claim never uses Progress.count_wait except [check_labels]
  claim never uses Progress.mark_sent except [send_screens]

  // Every write takes all of its steps, in order.
  claim never uses writing.set_registers except [write]

  // Its revisions start above all that it read.
  claim before carry_out(_, _, _, first, _) {
    last Survey.next_revision(asked, _) returned lowest
      and identical(asked, survey)
      and first >= lowest
  }

  // What's completed is on every register. `Progress.completed` says that it's on every label.
  claim identical(result.progress.plan, survey.plan) and result.progress.timing == timing
  claim every change in result.progress.completed() { is_written_everywhere(store, change) }

  // Unless it was stopped, it goes on until all that's left needs a person.
  claim if result.ending.stop() is none { result.progress.is_settled() }

  revision = survey.next_revision(Clock.now()) + journal.revision_gap()
  var progress = Progress.new(survey.plan, revision, survey.shelves, timing, survey.handover.waits)
  journal.take_over(survey.takeover(revision)) catch setback {
    stop = wind_up(store, journal, Stop.after(:journal(setback)), edit progress)
    return Outcome { progress, ending: :turned_away(stop) }
  }

  carry_out(store, survey, journal, revision, edit progress) catch e {
    failure: Stop = match e {
      DeviceError(error) => Stop.after(:device(error))
      RefusedWrite(refused) => Stop.after(:device(refused.error))
      Setback(setback) => Stop.after(:journal(setback))
      Stop(reason) => reason
    }

    stop = wind_up(store, journal, failure, edit progress)
    return Outcome { progress, ending: :stopped(stop) }
  }

  Outcome { progress, ending: :settled }
}

// Returns the reason to report, and takes back any completed change that someone else has undone.
fn wind_up(store: Store, journal: Journal, failure: Stop, edit progress: Progress) -> Stop {
  stop = failure.find_cause(journal)
  stop.announce_other_change(store.name)
  if stop.is_by_another() { progress.compare(read_prices_again(store)) }
  stop
}

// A register that can't be read isn't known to have any price.
fn read_prices_again(store: Store) -> List<Prices> {
  tasks.map(store.registers, register => (register.read_book().prices) catch _ { Map() })
}

fn carry_out(
  store: Store,
  survey: Survey,
  journal: Journal,
  first_revision: Int,
  edit progress: Progress,
) {
  proved require identical(progress.plan, survey.plan) and progress.revision == first_revision
  proved require identical(progress.earlier, survey.handover.waits)
  proved require progress.readings.is_empty()
    and every rollout in progress.rollouts { not rollout.is_written }

  claim progress.is_same_run(old progress) and are_marks_true(store, progress)
  claim if succeeds { progress.is_settled() }

  claim before Register.set_prices(_, prices, _, _) {
    is_safe_to_charge(prices, survey, (old progress).timing.grace)
      and every product, _ in prices { survey.plan.has_change_for(product) }
  }

  claim before Gateway.send(_, updates) {
    is_safe_to_show(updates, store, survey) and every update in updates {
      survey.plan.has_change_for(update.product) and update.screen.revision == first_revision
    }
  }

  // The writes come in order, and the journal is told the grace period that the run goes by.
  claim before writing.set_registers(_, prices, _, _) { are_next_prices(prices, survey) }
  claim before writing.set_registers(_, _, replaces, revision) {
    follows_last_write(replaces, revision, survey, first_revision)
  }

  claim before write(grace: grace) { grace == (old progress).timing.grace }

  // What's ready is decided from every reading so far, and by this run's screens.
  claim before Progress.final_prices(so_far) {
    so_far.readings.size == check_labels.calls.size and so_far.revision == first_revision
  }

  // No group is marked as written, no screen is sent and the journal counts on no write, until
  // every register has said that nobody else has changed it. That's since the labels were last
  // read, and since they all had the last write.
  claim before Progress.complete_ready(_) { are_registers_checked() }
  claim before Gateway.send(_, _) { are_registers_checked() }
  claim before Journal.end_write(_, _, _) { are_registers_checked() }
  claim before check_registers(_, revision) {
    last writing.set_registers(_, _, _, written) returned _ and written == revision
  }

  // No label is sent anything until the registers have confirmed the interim prices, and the
  // journal knows what the labels said.
  claim before Gateway.send(_, _) { writing.set_registers returned _ and are_labels_recorded() }

  if survey.plan.groups.is_empty() { return }

  write_interim_prices(store, survey, journal, first_revision, progress.timing.grace)
  journal.record(progress)
  send_screens(store.gateway, edit progress)

  var revision = first_revision, polls = 0, announced = Set<Text>()
  loop {
    invariant progress.is_same_run(old progress) and are_marks_true(store, progress)
    invariant every group in survey.plan.groups {
      every change in group { change.takes_away() or is_written_everywhere(store, change) }
    }

    invariant progress.readings.size == check_labels.calls.size
    invariant last writing.set_registers(_, _, _, previous) returned _ and previous == revision
    invariant every group in survey.plan.groups {
      every change in group { is_honored_everywhere(store, change.product, change.wanted) }
    }

    polls += 1
    check_labels(store.gateway, backoff.delay_after(polls, first_poll, slowest_poll), edit progress)
    if progress.has_later_screen() { fail Stop.later_screen }
    journal.record(progress)
    announce_labels_to_replace(store.name, progress, edit announced)

    final = progress.final_prices()
    if final.is_empty() {
      check_registers(store, revision) catch e {
        // A register that's out of reach has until a rise is due to come back.
        if e.problem is :failed(_) and progress.is_in_grace_period() { continue }
        fail e
      }
    } else {
      next = revision + 1 + journal.revision_gap()
      replaces = List.filled(store.registers.size, revision)
      write(store, journal, final, replaces, next, progress.timing.grace)
      revision = next
    }

    progress.complete_ready()
    if progress.can_end() { return }
    prove every group in progress.plan.groups {
      every change in group {
        survey.plan.source.wanted.get(change.product) == change.wanted
          and is_honored_everywhere(store, change.product, change.wanted)
      }
    }

    send_screens(store.gateway, edit progress)
  }
}

// This write is needed even if it changes no price. It shuts out earlier runs, and it makes later
// ones choose a higher revision than our screens have.
fn write_interim_prices(
  store: Store,
  survey: Survey,
  journal: Journal,
  revision: Int,
  grace: Duration,
) {
  interim = survey.plan.interim_prices()
  write(store, journal, interim, survey.revisions, revision, grace) catch RefusedWrite(refused) {
    is_missed = survey.missed_earlier_write(store, refused.error.device) catch _ { false }
    if is_missed { fail Setback.outdated(:earlier_write) }
    fail refused
  }
}

// The first write has the interim prices, and the rest have only what was last found ready.
spec fn are_next_prices(prices: Prices, survey: Survey) -> Bool {
  if writing.set_registers.calls.size == 0 {
    last Plan.interim_prices returned interim and identical(prices, interim)
  } else {
    last Progress.final_prices returned final
      and identical(prices, final)
      and every product, terms in prices { survey.plan.source.wanted.get(product) == terms }
  }
}

// Each write replaces what was read or last written, so a register refuses one that's out of date.
spec fn follows_last_write(
  replaces: [Int],
  revision: Int,
  survey: Survey,
  first_revision: Int,
) -> Bool {
  if writing.set_registers.calls.size == 0 {
    replaces == survey.revisions and revision == first_revision
  } else {
    last writing.set_registers(_, _, _, previous) returned _
      and revision > previous
      and every replaced in replaces { replaced == previous }
  }
}

spec fn are_labels_recorded() -> Bool {
  Journal.record returned _ and after check_labels returned _ { Journal.record returned _ }
}

spec fn are_registers_checked() -> Bool {
  (after check_labels returned _ { check_registers returned _ })
    and writing.is_checked_since_write()
}
