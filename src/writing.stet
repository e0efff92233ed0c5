// Writes to all of a store's registers, and checks that they're still as this run left them.
import tasks
import ./devices { DeviceError, Register }
import ./journal { Journal }
import ./stores { Store }
import ./terms { Prices }

// A register refused the write itself, and not the check that follows it.
pub data RefusedWrite { error: DeviceError }

// `replaces` has the revision that each register should be at, and `grace` is what the run goes by.
pub fn write(
  store: Store,
  journal: Journal,
  prices: Prices,
  replaces: [Int],
  revision: Int,
  grace: Duration,
) {
  // The journal has let the write go ahead, and knows of it.
  claim before set_registers(_, sent, _, next) {
    last Journal.begin_write(_, noted, number, noted_grace) returned _
      and identical(noted, sent)
      and number == next
      and noted_grace == grace
  }

  // Nothing counts on it until every register has been checked, since they all had it.
  claim before Journal.end_write(_, _, _) { is_checked_since_write() }
  claim if succeeds { is_checked_since_write() }

  journal.begin_write(prices, revision, grace)
  set_registers(store, prices, replaces, revision) catch error {
    if error.problem is :changed_by_another { fail RefusedWrite { error } }
    fail error
  }

  // A register may have been replaced since it answered, with the prices of another that had yet to
  // take the write.
  check_registers(store, revision)
  journal.end_write(prices, revision)
}

pub spec fn is_checked_since_write() -> Bool {
  after set_registers returned _ { check_registers returned _ }
}

// Returns once every register has confirmed.
fn set_registers(store: Store, prices: Prices, replaces: [Int], revision: Int) {
  claim before Register.set_prices(_, sent, _, _) { identical(sent, prices) }
  claim if succeeds {
    every i, register in store.registers {
      any Register.set_prices(asked, sent, replaced, next) returned _ {
        identical(asked, register)
          and identical(sent, prices)
          and replaces.get(i) == replaced
          and next == revision
      }
    }
  }

  call_each_register(store, index => {
    store.registers[index].set_prices(prices, replaces[index], revision)
  })
}

// Fails unless every register is still as this run left it.
pub fn check_registers(store: Store, revision: Int) {
  claim if succeeds {
    every register in store.registers {
      any Register.check_unchanged(asked, expected) returned _ {
        identical(asked, register) and expected == revision
      }
    }
  }

  call_each_register(store, index => store.registers[index].check_unchanged(revision))
}

// A refusal ends the other calls at once. Any other failure waits for them, since one of them may
// yet be refused, and that matters more.
fn call_each_register(store: Store, call: concurrent fn(Int) fails DeviceError) {
  failures: List<DeviceError?> = tasks.map_index(store.registers.size, index => {
    call(index) catch e {
      if e.problem is :changed_by_another { fail e }
      return e
    }

    none
  })

  for failure in failures {
    if failure is some(error) { fail error }
  }
}
