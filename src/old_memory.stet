// A Memory as earlier builds saved it, with a change's limit, sighting and wait in maps of their
// own.
part of memory

data RememberedV1 { wanted: Terms, run: Int, grace: Duration = 0s }

data MemoryV1 {
  store: Text,
  runs: Int = 0,
  owner: Int = 0,
  changes: Map<Text, RememberedV1> = Map(),
  version: Int = 0,
  revisions: List<Int> = [],
  unanswered: Map<Text, List<Terms>> = Map(),
  sightings: Map<Text, Sighting> = Map(),
  waits: Waits = Map(),
  limits: Map<Text, KeptLimit> = Map(),
}

pub MemoryV1 is Bytes

fn MemoryV1.into_memory(take self) -> Memory {
  var changes = Map<Text, Remembered>()
  for product, change in @changes {
    changes[product] = Remembered {
      wanted: change.wanted,
      run: change.run,
      grace: change.grace,
      limit: @limits.swap_remove(product),
      sighting: @sightings.swap_remove(product),
      wait: @waits.swap_remove(product),
    }
  }

  Memory {
    store: @store,
    runs: @runs,
    owner: @owner,
    changes,
    version: @version,
    revisions: @revisions,
    unanswered: @unanswered,
    waits_without_change: @waits,
  }
}
