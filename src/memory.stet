// What the journal remembers of one store, and the rules for changing that.
import bytes { Bytes }
import ./terms { Prices, Terms }

// `run` is the latest that has listed the change.
pub data Remembered { wanted: Terms, run: Int }

pub type Memory {
  pub readonly store: Text,
  pub readonly runs: Int = 0,  // Each run is numbered as it remembers its list, starting from 1.
  pub readonly changes: Map<Text, Remembered> = Map(),
}

pub Memory is Bytes { is_saved = true }

pub fn Memory.new(store: Str) -> Memory { Memory { store } }

// Starts a new run.
pub fn Memory.remember(edit self, listed: Prices) {
  // A row replaces any change of its product, and the other changes stay.
  claim @runs == old @runs + 1
  claim every product, wanted in listed {
    @changes.get(product) == Remembered { wanted, run: @runs }
  }

  claim every product: Text {
    listed.has(product) or @changes.get(product) == (old @changes).get(product)
  }

  @runs += 1
  for product, wanted in listed { @changes[product] = Remembered { wanted, run: @runs } }
}
