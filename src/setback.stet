// Why the journal doesn't let a run go on in a store.

pub type Setback = later_owner | outdated(Outdated) | unusable(Text)

// Every reason that a run has to read a store again.
pub type Outdated =
  // Another run changed the journal between the start of this one's reading and its takeover, or
  // the journal couldn't be read again to rule that out.
  | journal_changed

  // A register refused this run's first write, since an earlier run's had got there first.
  | earlier_write

  // A later run listed a change again with a longer grace period, and didn't take the store over.
  | longer_grace

pub Setback is Shown {
  fn text(self) -> Text {
    match self {
      :later_owner => "a later run has taken over"
      :outdated(_) => "another run with this journal was changing the store"
      :unusable(problem) => "can't use the journal: {problem}"
    }
  }
}
