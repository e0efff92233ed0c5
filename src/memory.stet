// What the journal remembers of one store, and the rules for changing that.
import bytes { Bytes }
import ./shelf { Shelf }
import ./terms { Prices, Terms }

// `run` is the latest that has listed the change.
pub data Remembered { wanted: Terms, run: Int }

pub type Memory {
  pub readonly store: Text,
  pub readonly runs: Int = 0,  // Each run is numbered as it remembers its list, starting from 1.
  pub readonly changes: Map<Text, Remembered> = Map(),
}

pub Memory is Bytes { is_saved = true }

pub fn Memory.new(store: Str) -> Memory { Memory { store } }

// Starts a new run.
pub fn Memory.remember(edit self, listed: Prices) {
  // A row replaces any change of its product, and the other changes stay.
  claim @runs == old @runs + 1
  claim every product, wanted in listed {
    @changes.get(product) == Remembered { wanted, run: @runs }
  }

  claim every product: Text {
    listed.has(product) or @changes.get(product) == (old @changes).get(product)
  }

  @runs += 1
  for product, wanted in listed { @changes[product] = Remembered { wanted, run: @runs } }
}

// What a run takes on from the runs before it.
pub data Handover {
  carried: Prices = Map(),    // sorted by product
  finished: List<Text> = [],  // products with no label, whose terms are on every register
}

// `books` has each register's prices.
pub fn Memory.hand_over(self, listed: Prices, books: [Prices], shelves: Shelf) -> Handover {
  // What's carried is the latest that was listed, and never stands in for one of this run's rows.
  claim every product, wanted in result.carried {
    not listed.has(product) and @changes.get(product) is some(change) and change.wanted == wanted
  }

  // No other change is overlooked.
  claim every product, _ in @changes {
    listed.has(product) or result.carried.has(product) or result.finished.has(product)
  }

  claim every product in result.finished {
    shelves.labels_of(product).is_empty()
      and @changes.get(product) is some(change)
      and every book in books { book.get(product) == change.wanted }
  }

  var handover = Handover {}
  for product in @changes.keys().filter(product => not listed.has(product)).sorted() {
    wanted = @changes[product].wanted
    if shelves.labels_of(product).is_empty() and books.all(book => book.get(product) == wanted) {
      handover.finished.push(product)
    } else {
      handover.carried[product] = wanted
    }
  }

  handover
}

// A change that a later run has made its own is left for that run to finish.
pub fn Memory.forget(edit self, run: Int, products: [Text]) {
  claim every product: Text {
    before = (old @changes).get(product)
    is_forgotten = products.has(product) and before is some(change) and change.run <= run
    @changes.get(product) == if is_forgotten { none } else { before }
  }

  for product in products {
    if @changes.get(product) is some(change) and change.run <= run {
      _ = @changes.swap_remove(product)
    }
  }
}
