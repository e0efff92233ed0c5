// The lists that may not have reached all of their stores' files yet.
//
// A list is remembered from the moment that it's saved here, which happens for all of its stores at
// once. Whoever reads a store's file adds what it has missed, so it doesn't matter where a run is
// cut off, or which stores the next one has.
import bytes { Bytes }
import ./limit { Percent }
import ./memory { Memory }
import ./safeguards { Safeguards }
import ./terms { Prices }

// `runs` has the run's number in each store.
pub data Entry { runs: Map<Text, Int>, rows: Prices, safeguards: Safeguards }

pub Entry is Bytes {
  version = 2
  fn upgrade(take old: EntryV1) -> Entry {
    safeguards = Safeguards { max_change: old.max_change, grace: old.grace }
    Entry { runs: old.runs, rows: old.rows, safeguards }
  }
}

// An Entry as earlier builds saved it.
data EntryV1 { runs: Map<Text, Int>, rows: Prices, max_change: Percent?, grace: Duration }

pub EntryV1 is Bytes

// The oldest comes first.
pub data Backlog { entries: List<Entry> = [] }

pub Backlog is Bytes { is_saved = true }

pub fn Backlog.catch_up(self, edit memory: Memory) {
  // No list is skipped, and none is remembered twice.
  claim memory.store == old memory.store
  claim every entry in @entries { not entry.is_missing_from(memory) }
  claim if every entry in @entries { not entry.is_missing_from(old memory) } {
    identical(memory, old memory)
  }

  for entry in @entries {
    if entry.runs.get(memory.store) is some(run) and run > memory.runs {
      memory.remember(run, entry.rows, entry.safeguards)
    }
  }
}

spec fn Entry.is_missing_from(self, memory: Memory) -> Bool {
  @runs.get(memory.store) is some(run) and run > memory.runs
}

// Call this once the store's file has caught up.
pub fn Backlog.cross_off(edit self, store: Str) {
  for edit entry in @entries { _ = entry.runs.swap_remove(store) }
  @entries.retain(entry => not entry.runs.is_empty())
}
