// Sends a store's labels their screens, and reads what they've confirmed.
import system
import tasks
import ./devices { Gateway, LabelUpdate }
import ./progress { Progress }
import ./shelf { Label, Screen }
import ./stop { Stop }

// The claims name this and not the clock, which the HTTP client also reads.
fn read_clock() -> MonotonicTime { Clock.monotonic() }

fn wait(pause: Duration) {
  if tasks.sleep(pause) is not :woke { fail Stop.interrupted }
}

// Gives the labels `pause` to answer, and then reads them.
pub fn check_labels(gateway: Gateway, pause: Duration, edit progress: Progress) {
  claim progress.is_same_run(old progress)
  claim every i, rollout in progress.rollouts {
    rollout.is_written == (old progress.rollouts)[i].is_written
  }

  claim if succeeds { progress.readings.size == old progress.readings.size + 1 }

  // The time is read after the reply, since a label may have changed just before it was sent.
  claim before Progress.check(_, shelves, now) {
    last Gateway.read_shelves returned read
      and identical(shelves, read)
      and last read_clock returned now
      and after Gateway.read_shelves returned _ { read_clock called }
  }

  // Just the time that the labels really had before this reading counts toward their timeouts.
  claim before Gateway.read_shelves(_) { wait(pause) returned _ }
  claim before Progress.count_wait(_, counted) { counted == pause and Progress.check returned _ }
  claim Progress.count_wait.calls.size == Int(succeeds)

  wait(pause)
  shelves = gateway.read_shelves()
  progress.check(shelves, read_clock())
  progress.count_wait(pause)
}

// The radio may have lost a screen, so each is sent at every poll until it's confirmed.
pub fn send_screens(gateway: Gateway, edit progress: Progress) {
  claim progress.is_same_run(old progress) and identical(progress.readings, old progress.readings)
  claim identical(progress.rollouts, old progress.rollouts)
  claim before Gateway.send(_, updates) {
    every update in updates {
      update.screen.revision == (old progress).revision
        and any group in (old progress).plan.groups {
          any change in group {
            change.product == update.product and change.wanted == update.screen.terms
          }
        }
    }
  }

  // No label is skipped.
  claim every label: Label {
    every screen: Screen {
      if succeeds and (old progress).is_pending(label, screen) {
        any Gateway.send(_, updates) returned _ {
          updates.has(LabelUpdate { label: label.id, product: label.product, screen })
        }
      }
    }
  }

  // A label is only waited for once the gateway has taken a screen for it.
  claim before Progress.mark_sent(_, sent) {
    last Gateway.send(_, updates) returned _ and every item in sent {
      updates.has(LabelUpdate {
        label: item.label.id,
        product: item.label.product,
        screen: item.screen,
      })
    }
  }

  pending = progress.pending()
  if pending.is_empty() { return }

  gateway.send(pending.map(item => {
    LabelUpdate { label: item.label.id, product: item.label.product, screen: item.screen }
  }))

  progress.mark_sent(pending)
}

// The report may be an hour away, and a label that's replaced before then joins this run.
pub fn announce_labels_to_replace(store: Str, progress: Progress, edit announced: Set<Text>) {
  for label in progress.labels_to_replace() {
    if announced.add(label.id) {
      message = "{store}: replace label {label.id}, for {label.product}, at {label.place}"
      Log.line(system.unquoted_line(message))
    }
  }
}
