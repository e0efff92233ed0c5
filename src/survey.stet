// What a store's devices and its journal say before a run, and the plan that follows from that.
import tasks
import ./devices { Book, Gateway, Register }
import ./journal { Journal }
import ./limit { Limits, Percent }
import ./memory { Handover, Memory, Takeover }
import ./overcharge { Overcharge, are_all_left_by }
import ./plan { Plan }
import ./shelf { Shelf }
import ./stores { Store }
import ./terms { Prices }

// `revisions` has the one that each register was at, in the store's order.
pub type Survey {
  pub readonly plan: Plan,
  pub readonly shelves: Shelf,
  pub readonly revisions: List<Int>,
  pub readonly overcharges: List<Overcharge>,
  pub readonly handover: Handover,
  pub readonly remembered_but_not_sold: List<Text>,  // from any store's journal
}
  claim identical(@shelves, @plan.source.shelves)
  claim are_all_left_by(@overcharges, @plan)

// A gateway that lists no labels may have lost its list, which would hide any overcharge. A reading
// that's outdated may hide someone else's change.
pub fn Survey.is_clean(self) -> Bool {
  @overcharges.is_empty()
    and not @shelves.is_empty()
    and @handover.dropped.is_empty()
    and @handover.outdated is none
}

// The rows of `listed`, and then those of `carried`.
fn join_rows(listed: Prices, carried: Prices) -> Prices {
  claim every product: Text {
    result.get(product) == (carried.get(product) else listed.get(product))
  }

  var rows = copy listed
  rows.reserve(carried.size)
  for product, wanted in carried { rows[product] = wanted }
  rows
}

// Reads every device at once, and changes nothing. `remembered_products` has the unlisted products
// of every store's memory, since one is only an error if no store sells it.
pub fn Survey.of(
  store: Store,
  listed: Prices,
  journal: Journal,
  remembered_products: [Text],
  max_change: Percent?,
) -> Survey {
  claim devices.Device.post never called

  // The plan is made from the list, from what the memory hands over, and from what the gateway and
  // every register answered.
  claim if succeeds {
    every product: Text {
      result.plan.source.wanted.get(product)
        == (listed.get(product) else result.handover.carried.get(product))
    }
  }

  claim if succeeds {
    result.plan.source.limits.own == max_change
      and identical(result.plan.source.limits.carried, result.handover.limits)
  }

  claim if succeeds and journal.is_off() {
    result.handover.carried.is_empty()
      and result.handover.waits.is_empty()
      and result.handover.grace == 0s
  }

  claim if succeeds {
    source = result.plan.source
    last Memory.hand_over(asked, rows, books, revisions, shelves, _) returned handover
      and (any Journal.read(from) returned memory {
        identical(from, journal) and identical(asked, memory)
      })
      and identical(rows, listed)
      and identical(books, source.books)
      and revisions == result.revisions
      and identical(shelves, source.shelves)
      and identical(handover, result.handover)
  }

  claim if succeeds {
    any Gateway.read_shelves(gateway) returned read {
      identical(gateway, store.gateway) and identical(read, result.shelves)
    }
  }

  claim if succeeds {
    result.revisions.size == store.registers.size
      and result.plan.source.books.size == store.registers.size
      and every i, register in store.registers {
        any Register.read_book(asked) returned book {
          identical(asked, register)
            and identical(book.prices, result.plan.source.books[i])
            and book.revision == result.revisions[i]
        }
      }
  }

  // Nobody is said to have changed a product unless the journal knew of every write that its runs
  // had sent by the time that the devices answered.
  claim before Register.read_book(_) { Journal.read returned _ }
  claim before Gateway.read_shelves(_) { Journal.read returned _ }
  claim if succeeds and not result.handover.dropped.is_empty() {
    (after Register.read_book returned _ { Journal.read returned _ })
      and (after Gateway.read_shelves returned _ { Journal.read returned _ })
      and every Journal.read returned memory { memory.version == result.handover.version }
  }

  memory = journal.read()
  (books, shelves) =
    tasks.all(() => read_books(store.registers), () => store.gateway.read_shelves())
  outdated = journal.find_outdated(memory)
  prices = books.map(book => book.prices)
  revisions = books.map(book => book.revision)
  handover = memory.hand_over(listed, prices, revisions, shelves, outdated)
  limits = Limits { own: max_change, carried: handover.limits }
  plan = Plan.of(join_rows(listed, handover.carried), prices, shelves, limits)
  names = store.registers.map(register => register.name())
  overcharges = overcharge.find_all(plan, shelves, prices, names)
  remembered_but_not_sold =
    remembered_products.filter(product => not prices.any(book => book.has(product)))
  Survey { plan, shelves, revisions, overcharges, handover, remembered_but_not_sold }
}

fn read_books(registers: [Register]) -> List<Book> {
  claim if succeeds {
    result.size == registers.size and every i, register in registers {
      any Register.read_book(asked) returned book {
        identical(asked, register) and identical(book, result[i])
      }
    }
  }

  tasks.map(registers, register => register.read_book())
}

// Whether the register with this name has taken a write, since the survey, that an earlier run with
// the same journal had on its way.
pub fn Survey.missed_earlier_write(self, store: Store, name: Str) -> Bool {
  index = store.registers.find_where(register => register.name() == name) else return false
  earlier = @handover.revisions.filter(revision => revision != @revisions[index])
  not earlier.is_empty() and earlier.has(store.registers[index].read_book().revision)
}

// A label's revision can be above the registers' if they've been replaced or reset. So can that of
// a screen that's still on its way, which no device reports. Only the time puts us above that one.
pub fn Survey.next_revision(self, now: Moment) -> Int {
  claim result > now.ms() and every revision in @revisions { result > revision }
  claim every group in @plan.groups {
    every change in group {
      every label in @shelves.labels_of(change.product) {
        if label.confirmed is some(screen) { result > screen.revision }
      }
    }
  }

  var highest = now.ms()
  for revision in @revisions { highest = max(highest, revision) }
  for group in @plan.groups {
    for change in group {
      for label in @shelves.labels_of(change.product) {
        if label.confirmed is some(screen) { highest = max(highest, screen.revision) }
      }
    }
  }

  highest + 1
}

pub fn Survey.takeover(self, first_revision: Int) -> Takeover {
  Takeover {
    handover: @handover,
    plan: @plan,
    shelves: @shelves,
    revisions: @revisions,
    first_revision,
  }
}
