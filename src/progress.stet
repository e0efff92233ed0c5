// How far one store's groups have come, and which labels are holding them up.
import ./change { Change }
import ./plan { Plan, no_change_keeps_what_ends }
import ./rollout { Reading, Rollout, all_confirmed, has_cleared }
import ./shelf { Label, Screen, Shelf }
import ./terms { Prices }
import ./ties { times_in }
import ./wait { Waits }

pub data Timing { grace: Duration, label_timeout: Duration }

// A label's id, and the product that it's linked to.
type Link = (Text, Text)

// A label, and the screen that it hasn't confirmed.
pub data Pending { label: Label, screen: Screen }

fn Pending.has_later_screen(self) -> Bool { @label.is_past(@screen.revision) }

pub type Progress {
  pub readonly rollouts: List<Rollout>,
  pub readonly timing: Timing,
  pub readonly shelves: Shelf,
  leftovers: List<Label>,
  just_sent: Set<Link> = Set(),  // since the labels were last read

  // How long each label has been given to answer its screens, in all. An entry outlasts the label's
  // confirmation, so that one that keeps going blank can't start the grace period again forever.
  waited: Map<Link, Duration> = Map(),
  pub readonly plan: ProofOnly<Plan>,
  pub readonly revision: ProofOnly<Int>,
  pub readonly earlier: ProofOnly<Waits>,
  pub readonly readings: ProofOnly<List<Reading>> = proof_only([]),
}
  // There's a rollout for each group of the plan, and it has seen every reading.
  claim @rollouts.size == @plan.groups.size and every i, rollout in @rollouts {
    rollout.group == @plan.groups[i]
      and rollout.revision == @revision
      and identical(rollout.earlier.value, @earlier)
      and identical(rollout.readings, @readings)
  }
  claim if @readings.last() is some(latest) { identical(latest.shelves, @shelves) }
  claim every label: Label { @leftovers.has(label) == @plan.leaves_over(label) }
  claim every method { @is_same_run(old self) }

pub spec fn Progress.is_same_run(self, other: Progress) -> Bool {
  identical(@plan, other.plan)
    and @revision == other.revision
    and @timing == other.timing
    and identical(@earlier, other.earlier)
}

pub fn Progress.new(
  plan: Plan,
  revision: Int,
  take shelves: Shelf,
  timing: Timing,
  earlier: Waits = Map(),
) -> Progress {
  proved require identical(shelves, plan.source.shelves)
  claim identical(result.plan, plan) and result.revision == revision and result.timing == timing
  claim identical(result.earlier, earlier)
  claim result.readings.is_empty() and every rollout in result.rollouts { not rollout.is_written }
  claim result.just_sent.is_empty() and result.waited.is_empty()

  waits = Frozen.of(earlier)
  Progress {
    rollouts: plan.groups.map(group => Rollout.new(group, revision, waits, shelves)),
    timing,
    leftovers: plan.leftover_labels(shelves),
    shelves,
    plan: proof_only(plan),
    revision: proof_only(revision),
    earlier: proof_only(earlier),
  }
}

// Whether the label is on the shelves for a planned change, and hasn't confirmed that change's
// screen.
pub spec fn Progress.is_pending(self, label: Label, screen: Screen) -> Bool {
  label.confirmed != screen
    and screen.revision == @revision
    and @shelves.labels_of(label.product).has(label)
    and any rollout in @rollouts {
      any change in rollout.group {
        change.product == label.product and change.wanted == screen.terms
      }
    }
}

pub fn Progress.pending(self) -> List<Pending> {
  claim every item in result { @is_pending(item.label, item.screen) }
  claim every rollout in @rollouts {
    every change in rollout.group {
      every label in @shelves.labels_of(change.product) {
        screen = Screen { revision: rollout.revision, terms: change.wanted }
        label.confirmed == screen or result.has(Pending { label, screen })
      }
    }
  }

  var found = List<Pending>()
  for rollout in @rollouts {
    if rollout.status is :confirmed(_, _) { continue }
    for change in rollout.group {
      screen = Screen { revision: rollout.revision, terms: change.wanted }
      for label in @shelves.labels_of(change.product) {
        if label.confirmed != screen { found.push(Pending { label, screen }) }
      }
    }
  }

  found
}

pub fn Progress.mark_sent(edit self, sent: [Pending]) {
  claim identical(self, Progress { ..old self, just_sent: @just_sent })
  claim every link: Link {
    @just_sent.has(link) == any item in sent { (item.label.id, item.label.product) == link }
  }

  @just_sent = Set.of(sent.map(item => (item.label.id, item.label.product)))
}

// Counts `pause` toward the timeout of each label that was sent a screen just before it. Other time
// doesn't count, since a label isn't to blame for a register or a gateway that's out of reach.
pub fn Progress.count_wait(edit self, pause: Duration) {
  claim identical(self, Progress { ..old self, just_sent: @just_sent, waited: @waited })
  claim @just_sent.is_empty()
  claim every link: Link {
    before = (old @waited).get(link)
    @waited.get(link) == if (old @just_sent).has(link) { (before else 0s) + pause } else { before }
  }

  for link in @just_sent { @waited.get_or_insert(link, 0s) += pause }
  @just_sent = Set()
}

// Records what the labels had confirmed by `now`.
pub fn Progress.check(edit self, take shelves: Shelf, now: MonotonicTime) {
  claim identical(@readings, old @readings + [Reading { shelves, at: now }])
  claim every i, rollout in @rollouts { rollout.is_written == (old @rollouts)[i].is_written }
  claim identical(@just_sent, old @just_sent) and identical(@waited, old @waited)

  for edit rollout in @rollouts { rollout.check(shelves, now) }
  @readings = proof_only(@readings + [Reading { shelves, at: now }])
  @shelves = shelves
}

pub fn Progress.has_later_screen(self) -> Bool { @pending().any(item => item.has_later_screen()) }

pub fn Progress.is_in_grace_period(self) -> Bool {
  @rollouts.any(rollout => {
    rollout.status is :confirmed(_, _)
      and not (rollout.is_written or rollout.is_ready(@timing.grace))
  })
}

// The rises and the ends of offers that the registers may take now.
pub fn Progress.final_prices(self) -> Prices {
  claim every product, final in result {
    any rollout in @rollouts {
      rollout.is_ready(@timing.grace)
        and has_cleared(rollout.group, @revision, @readings, @timing.grace, @earlier)
        and any change in rollout.group { change.product == product and change.wanted == final }
    }
  }

  // None that's due is left out.
  claim every rollout in @rollouts {
    every change in rollout.group {
      if rollout.is_ready(@timing.grace) and not rollout.is_written and change.takes_away() {
        result.get(change.product) == change.wanted
      }
    }
  }

  var prices: Prices = Map()
  for rollout in @rollouts {
    if rollout.is_written or not rollout.is_ready(@timing.grace) { continue }
    for change in rollout.group {
      if change.takes_away() { prices[change.product] = change.wanted }
    }
  }

  prices
}

// Call this once every register has confirmed `final_prices`.
pub fn Progress.complete_ready(edit self) {
  claim identical(self, Progress { ..old self, rollouts: @rollouts })
  claim every i, before in old @rollouts {
    @rollouts[i].is_written == (before.is_written or before.is_ready(@timing.grace))
  }

  for edit rollout in @rollouts {
    if rollout.is_ready(@timing.grace) { rollout.mark_written() }
  }
}

// Call this with what the registers have, once someone else has changed them.
pub fn Progress.compare(edit self, books: [Prices]) {
  claim identical(self, Progress { ..old self, rollouts: @rollouts })
  claim every i, rollout in @rollouts {
    rollout.is_written
      == ((old @rollouts)[i].is_written and every change in rollout.group {
        every book in books { book.get(change.product) == change.wanted }
      })
  }

  for edit rollout in @rollouts { rollout.compare(books) }
}

pub fn Progress.completed(self) -> List<Change> {
  // Each is marked as written, and the latest reading found all of its labels confirmed.
  claim every change in result {
    any rollout in @rollouts {
      rollout.group.has(change)
        and rollout.is_written
        and all_confirmed(rollout.group, @revision, @shelves)
    }
  }

  claim every product: Text {
    times_in(result, product) == @rollouts.sum(rollout => times_completed(rollout, product))
  }

  var changes = List<Change>()
  for rollout in @rollouts {
    if rollout.is_completed() { changes.extend(rollout.group) }
  }

  changes
}

spec fn times_completed(rollout: Rollout, product: Text) -> Int {
  if rollout.is_completed() { times_in(rollout.group, product) } else { 0 }
}

pub fn Progress.held(self) -> List<Rollout> {
  // It's all of the plan's groups that aren't completed.
  claim every product: Text {
    result.sum(rollout => times_in(rollout.group, product))
        + @rollouts.sum(rollout => times_completed(rollout, product))
      == @plan.groups.sum(group => times_in(group, product))
  }

  var found = List<Rollout>()
  for index, rollout in @rollouts {
    invariant every product: Text {
      found.sum(done => times_in(done.group, product))
          + @rollouts[..index].sum(done => times_completed(done, product))
        == @plan.groups[..index].sum(group => times_in(group, product))
    }

    if not rollout.is_completed() { found.push(rollout) }
  }

  found
}

// The grace time that each change has waited so far, for a later run.
pub fn Progress.waits(self) -> Waits {
  var waits: Waits = Map()
  waits.reserve(@rollouts.sum(rollout => rollout.group.size))
  for rollout in @rollouts {
    for change in rollout.group {
      if rollout.wait_of(change, @shelves) is some(wait) { waits[change.product] = wait }
    }
  }

  waits
}

// The products that have no label, and need no write but the first or one that's been made.
pub fn Progress.done_without_labels(self) -> List<Text> {
  claim every product in result {
    @shelves.is_known_unlabeled(product) and any rollout in @rollouts {
      any change in rollout.group {
        change.product == product and (rollout.is_written or change.interim == change.wanted)
      }
    }
  }

  var products = List<Text>()
  for rollout in @rollouts {
    for change in rollout.group {
      is_charged = rollout.is_written or not change.takes_away()
      if is_charged and @shelves.is_known_unlabeled(change.product) {
        products.push(change.product)
      }
    }
  }

  products
}

fn Progress.is_overdue(self, label: Label) -> Bool {
  waited = @waited.get((label.id, label.product)) else return false
  waited >= @timing.label_timeout
}

// Whether the label has had its time to confirm this run's screen, and hasn't confirmed that or a
// later one.
pub spec fn Progress.is_silent(self, label: Label) -> Bool {
  (any screen: Screen { @is_pending(label, screen) })
    and not (label.confirmed is some(shown) and shown.revision > @revision)
    and @waited.get((label.id, label.product)) is some(waited)
    and waited >= @timing.label_timeout
}

// Whether the plan leaves the label over, and it's still on the shelves as it was.
pub spec fn Progress.is_left_over(self, label: Label) -> Bool {
  @plan.leaves_over(label) and @shelves.labels_of(label.product).has(label)
}

pub fn Progress.labels_to_replace(self) -> List<Label> {
  claim every label: Label {
    result.has(label) == (@is_silent(label) or @is_left_over(label))
  }

  silent = @pending()
    .filter(item => @is_overdue(item.label) and not item.has_later_screen())
    .map(item => item.label)
  silent + @leftovers.filter(label => @shelves.labels_of(label.product).has(label))
}

// Every group whose labels have confirmed is written, and every label that hasn't is to be
// replaced.
pub spec fn Progress.is_settled(self) -> Bool {
  (every rollout in @rollouts { rollout.is_written or rollout.status is :in_doubt(_) })
    and every label: Label {
      every screen: Screen {
        if @is_pending(label, screen) { @is_silent(label) }
      }
    }
}

// Whether the label is on the shelves, and hasn't confirmed its change in the group, or has
// advertised since the run began an offer that the group ends.
pub spec fn Progress.is_held_up_by(self, rollout: Rollout, label: Label) -> Bool {
  @shelves.labels_of(label.product).has(label) and any change in rollout.group {
    (change.product == label.product
        and label.confirmed != Screen { revision: @revision, terms: change.wanted })
      or (@plan.source.shelves.labels_of(label.product).has(label)
        and any offer in label.offers() { change.ends(offer) })
  }
}

pub proof fn no_holdup_is_hidden(so_far: Progress, rollout: Rollout, label: Label) {
  require so_far.rollouts.has(rollout), so_far.is_held_up_by(rollout, label), so_far.is_settled()
  claim so_far.is_silent(label) or so_far.is_left_over(label)

  prove so_far.plan.groups.has(rollout.group)
  prove every other in so_far.rollouts {
    every change in other.group {
      every offer in label.offers() {
        if so_far.plan.ends(offer) { not change.wanted.offers.has(offer) }
      }
    }
  } by {
    no_change_keeps_what_ends(so_far.plan, offer, other.group, change)
  }

  prove every other in so_far.rollouts {
    every change in other.group {
      screen = Screen { revision: so_far.revision, terms: change.wanted }
      if change.product == label.product and label.confirmed != screen {
        so_far.is_pending(label, screen)
      }
    }
  }
}

// Whether all that's left, if anything, needs a person.
pub fn Progress.can_end(self) -> Bool {
  claim if result and not @has_later_screen() { @is_settled() }
  claim if @is_settled() { result }

  @rollouts.all(rollout => rollout.is_completed() or rollout.status is :in_doubt(_))
    and @pending().all(item => @is_overdue(item.label))
}
