// The spec's rules, in terms of the calls that one run makes in one store. `update.run` is proved
// to keep them at every call, so it doesn't matter where a run is cut off.
import ./change { Change, was_offered }
import ./devices { LabelUpdate, Register }
import ./progress { Progress }
import ./rollout { has_cleared }
import ./stores { Store }
import ./survey { Survey }
import ./terms { Prices, Terms }

// A register with these prices charges no more than a label might be showing, or a cart might hold.
pub spec fn is_safe_to_charge(prices: Prices, survey: Survey, grace: Duration) -> Bool {
  every product, charged in prices {
    every promised: Terms {
      if may_be_promised(product, promised, survey, grace) { charged.honors(promised) }
    }
  }
}

// Each screen has the listed terms, and every register already honors them.
pub spec fn is_safe_to_show(updates: [LabelUpdate], store: Store, survey: Survey) -> Bool {
  every update in updates {
    survey.plan.source.wanted.get(update.product) == update.screen.terms
      and is_honored_everywhere(store, update.product, update.screen.terms)
  }
}

// Whether a label might be showing `promised` for the product, or a shopper might have read it
// there and not yet paid. That covers the new terms throughout the run, since a screen may arrive
// at any time. Until the old terms have cleared, it also covers all that a label had confirmed or a
// register honored at the start, since a silent label may be showing any of that.
spec fn may_be_promised(product: Text, promised: Terms, survey: Survey, grace: Duration) -> Bool {
  source = survey.plan.source
  source.wanted.get(product) == promised
    or (not is_cleared(product, survey, grace) and any before: Terms {
      was_offered(product, before, source.books, source.shelves) and before.honors(promised)
    })
}

// Whether the labels of the product's whole group have been confirmed for the grace period,
// counting any time that the journal handed over.
spec fn is_cleared(product: Text, survey: Survey, grace: Duration) -> Bool {
  last Progress.final_prices(so_far) returned _ and any group in survey.plan.groups {
    (any change in group { change.product == product })
      and has_cleared(group, so_far.revision, so_far.readings, grace, survey.handover.waits)
  }
}

// Whether every register in the store has accepted a write that honors these terms.
pub spec fn is_honored_everywhere(store: Store, product: Text, promised: Terms) -> Bool {
  every register in store.registers {
    any Register.set_prices(asked, prices, _, _) returned _ {
      identical(asked, register)
        and prices.get(product) is some(charged)
        and charged.honors(promised)
    }
  }
}

// Whether every register in the store has accepted a write of exactly the change's new terms.
pub spec fn is_written_everywhere(store: Store, change: Change) -> Bool {
  every register in store.registers {
    any Register.set_prices(asked, prices, _, _) returned _ {
      identical(asked, register) and prices.get(change.product) == change.wanted
    }
  }
}

// Whether each group that's marked as written really was.
pub spec fn are_marks_true(store: Store, so_far: Progress) -> Bool {
  every rollout in so_far.rollouts {
    every change in rollout.group {
      if rollout.is_written { is_written_everywhere(store, change) }
    }
  }
}
