// The words that the user reads.
import printf
import system
import ./account { Account }
import ./change { Change }
import ./overcharge { Overcharge }
import ./plan { Refusal }
import ./rollout { Rollout, Status }
import ./shelf { Label }
import ./stop { Stop }
import ./survey { Survey }
import ./terms { Prices, Terms }
import ./ties { Group }

// A device may put anything in a name or a place, so each line is made safe to print.
fn line(text: Str) -> Text { printf.replace_control_chars(text) + "\n" }

fn section(title: Str, items: [Text]) -> Text {
  if items.is_empty() { return "" }
  line("  {title}:") + items.map(item => line("    {item}")).join("")
}

fn describe_product(product: Str, carried: Prices) -> Text {
  if carried.has(product) { "{product} (carried)" } else { product }
}

fn describe_change(change: Change, carried: Prices) -> Text {
  before = change.charged.map(terms => terms.describe()).join(" or ")
  "{describe_product(change.product, carried)}: {before} -> {change.wanted.describe()}"
}

table order_of_steps(gives: Bool, takes_away: Bool) -> Str {
  false | false => "labels only"
  true  | false => "registers, then labels"
  false | true  => "labels, grace period, then registers"
  true  | true  => "registers, labels, grace period, then registers again"
}

fn planned_lines(group: Group, carried: Prices) -> List<Text> {
  order =
    order_of_steps(group.any(change => change.gives()), group.any(change => change.takes_away()))
  if group is [only] { return ["{describe_change(only, carried)}; {order}"] }

  heading: List<Text> = ["together; {order}"]
  heading + group.map(change => "  {describe_change(change, carried)}")
}

fn refused_lines(refusal: Refusal, carried: Prices) -> List<Text> {
  reason = match refusal.reason {
    :over_limit(percent) => "the price changes by more than {percent}%"
    :offer_kept(offer, kept_by) => "{offer.describe()} can't end while {kept_by} keeps it"
  }

  refusal.group.map(change => "{describe_change(change, carried)}; {reason}")
}

fn describe_dropped(product: Text, wanted: Terms) -> Text {
  "{product}: {wanted.describe()}; someone else has changed it"
}

fn left_out(refusals: [Refusal], not_sold: [Text], survey: Survey) -> Text {
  carried = survey.handover.carried
  section("Refused", refusals.flat_map(refusal => refused_lines(refusal, carried)))
    + section("Dropped", survey.handover.dropped.map(describe_dropped))
    + section("Not sold here", not_sold.map(product => describe_product(product, carried)))
}

fn describe_stop(stop: Stop) -> Text {
  match stop {
    :device(error) => match error.problem {
      :changed_by_another => "someone else has changed the prices at {error.device}"
      :failed(why) => "{error.device} failed: {why}"
    }
    :later_screen => "a later run has changed the labels"
    :interrupted => "the run was interrupted"
    :journal(setback) => setback.text()
  }
}

fn describe_status(status: Status, stop: Stop?) -> Text {
  match status {
    // They may well have confirmed a later run's screens.
    :in_doubt(:not_checked) if stop is some(reason) and reason.is_by_another() =>
      "this run didn't check the labels"
    :in_doubt(:not_checked) => "the labels haven't confirmed"
    :in_doubt(:no_label(product)) => "{product} has no label"
    :in_doubt(:unconfirmed(label)) => "label {label.id} hasn't confirmed"
    :in_doubt(:advertised(offer)) => "a label still advertises {offer.describe()}"
    :in_doubt(:later_screen) => "a later run has changed the labels"
    :confirmed(_, _) => "the labels have changed, but the registers may not have"
  }
}

// After a stop, we don't know which registers took the last write.
fn held_lines(rollout: Rollout, carried: Prices, stop: Stop?) -> List<Text> {
  var lines: List<Text> = [describe_status(rollout.status, stop)]
  for change in rollout.group {
    lines.push("  {describe_change(change, carried)}")
    charged = if rollout.is_written { change.wanted } else { change.interim }
    if stop is none { lines.push("    registers charge {charged.describe()}") }
  }

  lines
}

fn describe_label(label: Label) -> Text { "{label.place}: label {label.id}, for {label.product}" }

fn describe_overcharge(found: Overcharge) -> Text {
  label = found.label
  "{label.product}: label {label.id} at {label.place} shows {found.shown.describe()},"
    + " but {found.register} charges {found.charged.describe()}"
}

// The report's line for an overcharge, for those who can't wait for the report.
pub fn warning(store: Str, found: Overcharge) -> LogLine {
  system.unquoted_line(printf.replace_control_chars("{store}: {describe_overcharge(found)}"))
}

// What's wrong in the store, apart from the changes.
fn findings(survey: Survey) -> Text {
  no_labels = if survey.shelves.is_empty() { line("  The gateway lists no labels") } else { "" }
  no_labels + section("Overcharging", survey.overcharges.map(describe_overcharge))
}

pub fn of_plan(store: Str, survey: Survey) -> Text {
  plan = survey.plan
  is_outdated = survey.handover.outdated is not none
  line(store)
    + (if is_outdated { line("  This plan may be out of date") } else { "" })
    + findings(survey)
    + section(
      "Planned",
      plan.groups.flat_map(group => planned_lines(group, survey.handover.carried)),
    )
    + left_out(plan.refusals, plan.not_sold, survey)
}

pub fn of_account(store: Str, done: Account, survey: Survey, stop: Stop?) -> Text {
  carried = survey.handover.carried
  var text = line(store)
  if stop is some(reason) { text += line("  Stopped: {describe_stop(reason)}") }
  text += findings(survey)
  text += section("Completed", done.completed.map(change => describe_change(change, carried)))
  text += section("Held", done.held.flat_map(rollout => held_lines(rollout, carried, stop)))
  text += left_out(done.refusals, done.not_sold, survey)
  text += section("Replace by hand", done.to_replace.map(describe_label).sorted())
  text
}

pub fn of_unread_store(store: Str, stop: Stop) -> Text {
  line(store) + line("  Nothing was changed: {describe_stop(stop)}")
}

// `stores` has each one's own report.
pub fn of_chain(take stores: List<Text>, sold_nowhere: [Text]) -> Text {
  if not sold_nowhere.is_empty() {
    stores.push(line("No store sells: {sold_nowhere.join(", ")}"))
  }

  stores.join("\n")
}
