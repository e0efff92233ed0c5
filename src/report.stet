// The words that the user reads.
import printf
import ./change { Change }
import ./devices { DeviceError }
import ./plan { Group, Plan, Refusal }

// A device may put anything in a name or a place, so each line is made safe to print.
fn line(text: Str) -> Text { printf.replace_control_chars(text) + "\n" }

fn section(title: Str, items: [Text]) -> Text {
  if items.is_empty() { return "" }
  line("  {title}:") + items.map(item => line("    {item}")).join("")
}

fn describe_change(change: Change) -> Text {
  before = Set.of(change.charged.map(terms => terms.describe())).keys().join(" or ")
  "{change.product}: {before} -> {change.wanted.describe()}"
}

table order_of_steps(gives: Bool, takes_away: Bool) -> Str {
  false | false => "labels only"
  true  | false => "registers, then labels"
  false | true  => "labels, grace period, then registers"
  true  | true  => "registers, labels, grace period, then registers again"
}

fn planned_lines(group: Group) -> List<Text> {
  order =
    order_of_steps(group.any(change => change.gives()), group.any(change => change.takes_away()))
  if group is [only] { return ["{describe_change(only)}; {order}"] }

  heading: List<Text> = ["together; {order}"]
  heading + group.map(change => "  {describe_change(change)}")
}

fn refused_lines(refusal: Refusal) -> List<Text> {
  reason = "{refusal.offer.describe()} can't end while {refusal.kept_by} keeps it"
  refusal.group.map(change => "{describe_change(change)}; {reason}")
}

fn left_out(plan: Plan) -> Text {
  section("Refused", plan.refusals.flat_map(refused_lines))
    + section("Not sold here", plan.not_sold)
}

fn describe_error(error: DeviceError) -> Text {
  match error.problem {
    :changed_by_another => "someone else has changed the prices at {error.device}"
    :failed(why) => "{error.device} failed: {why}"
  }
}

pub fn of_plan(store: Str, plan: Plan) -> Text {
  line(store) + section("Planned", plan.groups.flat_map(planned_lines)) + left_out(plan)
}

pub fn of_unread_store(store: Str, error: DeviceError) -> Text {
  line(store) + line("  Nothing was changed: {describe_error(error)}")
}
