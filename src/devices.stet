// Calls to a store's registers and to the gateway of its labels. DEVICES.md has the protocol.
import backoff
import error
import json { Json }
import tasks
import uuid
import web
import ./shelf { Label, Screen, Shelf }
import ./terms { Prices }

// A large store's list of labels is over the client's usual limit.
const max_reply_bytes = 1 << 30

// Far more than counting can reach, which leaves room to count on in any JSON reader.
const max_revision = 1 << 52

const longest_retry_delay = 15s

pub data DeviceError { device: Text, problem: Problem }

// Only a register that refuses a write can tell us that someone else has changed it.
pub type Problem = changed_by_another | failed(Text)

type Device { name: Text, api: web.Client, timeout: Duration }

// Every call is safe to repeat, so each is retried until `timeout` has passed. An attempt that
// hangs leaves time for two more.
fn Device.new(name: Str, take site: web.Site, timeout: Duration) -> Device {
  retry = web.Retry {
    max_attempts: Int.max_value(),
    statuses: [408, 429, 500, 502, 503, 504],
    max_delay: longest_retry_delay,
    time_limit: timeout,
    budget: false,
  }

  Device { name, api: web.Client { site, timeout: timeout / 3, retry }, timeout }
}

fn Device.error(self, cause: error.Error) -> DeviceError {
  DeviceError { device: @name, problem: :failed(cause.operator_message()) }
}

// If a reply ends by closing the connection, only its JSON shows whether it broke off. The client
// doesn't retry that, so it's done here.
fn Device.get<T: Json + Owned>(self, path: Url) -> T {
  call = web.Request { max_body: max_reply_bytes }
  var retries = backoff.Backoff.new(Int.max_value(), max_delay: longest_retry_delay)
  tasks.limit_waits(@timeout, () => {
    loop {
      response = @api.request(path, call)
      return response.parse_json<T>() catch e {
        if response.maybe_truncated and retries.wait() { continue }
        fail e
      }
    }
  }) catch e {
    fail @error(e)
  }
}

fn Device.post(self, path: Url, body: Str) {
  // `request` fails unless the device answers with a 2xx status.
  claim if succeeds { web.Client.request returned _ }

  key = "{uuid.v4(Random.bytes(16))}"
  call = web.Request { method: "POST", headers: [("idempotency-key", key)], body: :json(body) }
  _ = @api.request(path, call)
}

fn Device.check_revision(self, revision: Int) {
  if not 0 <= revision <= max_revision {
    fail DeviceError { device: @name, problem: :failed("the revision {revision} is out of range") }
  }
}

pub type Register { device: Device }

pub data Book is Json { revision: Int, prices: Prices }
data BookUpdate is Json { replaces: Int, revision: Int, prices: Prices }

pub fn Register.new(name: Str, take site: web.Site, timeout: Duration) -> Register {
  Register { device: Device.new("register {name}", site, timeout) }
}

pub fn Register.name(self) -> Text { @device.name }

pub fn Register.read_book(self) -> Book {
  claim if fails DeviceError(e) { e.problem is :failed(_) }

  book = @device.get<Book>("/prices")
  @device.check_revision(book.revision)
  book
}

fn Register.write(self, update: BookUpdate) {
  // A register is never given a revision that a later run would refuse to read. Nor is a label,
  // then, since a screen's revision is one that every register has taken.
  claim before Device.post(_, _, _) { 0 <= update.revision <= 1 << 52 }

  @device.check_revision(update.revision)
  @device.post("/prices", json.encode(update)) catch e {
    if e.code == "409" {
      fail DeviceError { device: @device.name, problem: :changed_by_another }
    }

    fail @device.error(e)
  }
}

// The register refuses this unless it's still at the revision `replaces`. So prices that were
// worked out from an older state, by this run or by another, never take effect.
pub fn Register.set_prices(self, prices: Prices, replaces: Int, revision: Int) {
  claim if succeeds { Device.post returned _ }

  @write(BookUpdate { replaces, revision, prices })
}

// A write that changes nothing is refused like any other, and is far smaller than the whole book.
pub fn Register.check_unchanged(self, revision: Int) {
  claim if succeeds { Device.post returned _ }

  @write(BookUpdate { replaces: revision, revision, prices: Map() })
}

pub type Gateway { device: Device }

pub data LabelUpdate is Json { label: Text, product: Text, screen: Screen }

pub fn Gateway.new(take site: web.Site, timeout: Duration) -> Gateway {
  Gateway { device: Device.new("the label gateway", site, timeout) }
}

pub fn Gateway.read_shelves(self) -> Shelf {
  claim if fails DeviceError(e) { e.problem is :failed(_) }

  labels = @device.get<List<Label>>("/labels")
  for label in labels {
    if label.confirmed is some(screen) { @device.check_revision(screen.revision) }
  }

  Shelf.of(labels)
}

// This only queues the screens. A label may get its screen much later, or never.
pub fn Gateway.send(self, updates: List<LabelUpdate>) {
  claim if fails DeviceError(e) { e.problem is :failed(_) }

  @device.post("/screens", json.encode(updates)) catch e { fail @device.error(e) }
}
