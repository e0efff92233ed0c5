// What became of each listed product in one store, before it's put into words.
import ./change { Change }
import ./plan { Plan, Refusal, is_refused_as_over }
import ./progress { Progress, no_holdup_is_hidden }
import ./rollout { Rollout }
import ./shelf { Label }
import ./ties { times_in }

pub type Account {
  pub readonly completed: List<Change>,
  pub readonly held: List<Rollout>,
  pub readonly refusals: List<Refusal>,
  pub readonly not_sold: List<Text>,
  pub readonly to_replace: List<Label>,
}

spec fn Account.times_mentioned(self, product: Text) -> Int {
  times_in(@completed, product)
    + @held.sum(rollout => times_in(rollout.group, product))
    + @refusals.sum(refusal => times_in(refusal.group, product))
    + @not_sold.count_of(product)
}

pub fn Account.of(plan: Plan, so_far: Progress) -> Account {
  proved require identical(plan, so_far.plan)

  // Each listed product is in it exactly once, and no other product is.
  claim every product: Text {
    result.times_mentioned(product) == Int(plan.source.wanted.has(product))
  }

  // However the run went, it has just the products that are over the limit as refused for that.
  claim every product: Text {
    is_refused_as_over(product, result.refusals) == plan.source.is_over_limit(product)
  }

  claim result.completed == so_far.completed()
  claim every label: Label {
    result.to_replace.has(label) == (so_far.is_silent(label) or so_far.is_left_over(label))
  }

  // Once the run has settled, nobody has to search for a label that's holding up a group.
  claim every rollout in so_far.rollouts {
    every label: Label {
      if so_far.is_settled() and so_far.is_held_up_by(rollout, label) {
        result.to_replace.has(label)
      }
    }
  } by {
    no_holdup_is_hidden(so_far, rollout, label)
  }

  // It only counts as complete if each listed product was completed, or isn't sold.
  claim if result.is_complete() {
    every product, _ in plan.source.wanted {
      times_in(result.completed, product) == 1 or plan.not_sold.has(product)
    }
  }

  Account {
    completed: so_far.completed(),
    held: so_far.held(),
    refusals: plan.refusals,
    not_sold: plan.not_sold,
    to_replace: so_far.labels_to_replace(),
  }
}

pub fn Account.is_complete(self) -> Bool { @held.is_empty() and @refusals.is_empty() }

// The products that are completed, refused or not sold.
pub fn Account.products_not_held(self) -> List<Text> {
  claim every product: Text {
    result.has(product)
      == ((any change in @completed { change.product == product })
        or (any refusal in @refusals {
          any change in refusal.group { change.product == product }
        })
        or @not_sold.has(product))
  }

  changes = @completed + @refusals.flat_map(refusal => refusal.group)
  changes.map(change => change.product) + @not_sold
}
