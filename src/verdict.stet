// Decides what follows a visit to a store: whether it's read again, what its journal forgets, and
// whether it lets the run exit with 0.
import ./account { Account }
import ./report
import ./setback { Outdated }
import ./stop { Stop }
import ./survey { Survey }
import ./update { Ending }

pub type Verdict {
  pub readonly report: Text,
  pub readonly is_complete: Bool,
  pub readonly outdated: Outdated?,    // why the store has to be read again, if it does
  pub readonly to_forget: List<Text>,  // once the report has been printed
  not_sold: Set<Text>,
}

pub fn Verdict.of_unread_store(store: Str, stop: Stop) -> Verdict {
  claim not result.is_complete and result.to_forget.is_empty()

  Verdict {
    report: report.of_unread_store(store, stop),
    is_complete: false,
    outdated: none,
    to_forget: [],
    not_sold: Set(),
  }
}

pub fn Verdict.of_dry_run(store: Str, survey: Survey) -> Verdict {
  claim result.is_complete == (survey.plan.refusals.is_empty() and survey.is_clean())

  Verdict {
    report: report.of_plan(store, survey),
    is_complete: survey.plan.refusals.is_empty() and survey.is_clean(),
    outdated: survey.handover.outdated,
    to_forget: [],
    not_sold: Set.of(survey.plan.not_sold + survey.remembered_but_not_sold),
  }
}

pub fn Verdict.of_update(store: Str, done: Account, survey: Survey, ending: Ending) -> Verdict {
  claim result.is_complete
    == (done.is_complete() and survey.is_clean() and ending.stop() is not some(:journal(_)))

  stop = ending.stop()
  Verdict {
    report: report.of_account(store, done, survey, stop),
    is_complete: done.is_complete() and survey.is_clean() and stop is not some(:journal(_)),
    outdated: if stop is some(:journal(:outdated(cause))) { cause } else { none },
    to_forget: match ending {
      :settled | :stopped(_) => done.products_not_held() + survey.handover.dropped.keys()
      :turned_away(_) => []
    },
    not_sold: Set.of(done.not_sold + survey.remembered_but_not_sold),
  }
}

// Of the whole chain.
pub data Summary { report: Text, is_complete: Bool }

// Stores differ in what they sell, but a product that none of them knows is probably mistyped.
pub fn Summary.of(stores: [Verdict], products: [Text]) -> Summary {
  claim result.is_complete
    == ((every store in stores { store.is_complete }) and every product in products {
      any store in stores { not store.not_sold.has(product) }
    })

  sold_nowhere = products.filter(product => stores.all(store => store.not_sold.has(product)))
  Summary {
    report: report.of_chain(stores.map(store => store.report), sold_nowhere),
    is_complete: sold_nowhere.is_empty() and stores.all(store => store.is_complete),
  }
}
