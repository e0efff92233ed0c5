// Why a store's update ended early.
import system
import tasks
import ./devices { DeviceError }
import ./journal { Journal }
import ./setback { Setback }

pub type Stop = device(DeviceError) | later_screen | interrupted | journal(Setback)

// A call that we canceled ourselves isn't the fault of the device or the disk.
pub fn Stop.after(take failure: Stop) -> Stop {
  if tasks.is_canceled() { :interrupted } else { failure }
}

// Whether someone else may have undone what this run completed.
pub fn Stop.is_by_another(self) -> Bool {
  self is :later_screen | :journal(:later_owner)
    or (self is :device(error) and error.problem is :changed_by_another)
}

// A device can't tell a later run from anyone else. Nor can the journal, if it can't be read.
pub fn Stop.find_cause(self, journal: Journal) -> Stop {
  is_by_later_run = @is_by_another() and (journal.has_later_owner() catch _ { false })
  if is_by_later_run { :journal(:later_owner) } else { self }
}

// This can't wait for the report, which waits for the other stores.
pub fn Stop.announce_other_change(self, store: Str) {
  :device(DeviceError { device, problem: :changed_by_another }) = self else return
  message = "{store}: someone else has changed the prices at {device}. Unless that was a later run,"
    + " it may now charge more than the labels show, so run the list again"
  Log.line(system.unquoted_line(message))
}
