// Keeps each store's Memory in a file of its own, so that one store's writes never hold up another.
import bytes { Anywhere, Bytes }
import crc
import io
import xxh
import ./backlog { Backlog, Entry }
import ./memory { Memory, Takeover }
import ./progress { Progress }
import ./safeguards { Safeguards }
import ./setback { Outdated, Setback }
import ./terms { Prices }

// A write that got no answer is later known by its revision. So those skip this many, to stay clear
// of the next few, which a change by hand or a run without the journal would take.
const revision_gap = 137

// It's only there while a run is remembering its list, or after one was cut off.
const backlog_name = "lists.backlog"

// One run's use of one store's file. Without a folder, nothing is remembered.
pub type Journal { store: Text, folder: Path? = none, run: Int = 0 }

pub spec fn Journal.is_off(self) -> Bool { @folder is none }

// A store may be called anything, and a disk may ignore case, so it's the hash that sets it apart.
fn file_name(store: Str) -> Text {
  "{store.percent_encode().first_bytes(64)}-{xxh.xxh64(store).hex(16)}.journal"
}

// A checksum comes first, since a damaged price would still decode.
fn encode<T: Bytes<Anywhere>>(value: T) -> List<u8> {
  var contents = List.filled(4, u8(0))
  bytes.encode_to(value, edit contents)
  checksum = crc.crc32(0, contents[4..])
  for index, byte in checksum.be_bytes() { contents[index] = byte }
  contents
}

fn decode<T: Bytes<Anywhere> + Owned>(contents: [u8]) -> T? {
  checksum = try contents.be32(0)
  if checksum != crc.crc32(0, contents[4..]) { return none }
  bytes.try_decode<T>(contents[4..])
}

fn damaged(name: Str) -> Setback { :unusable("{name} is damaged") }

fn read_if_there(file: Path) -> List<u8>? {
  io.read(file) catch e {
    if e.reason is :missing { return none }
    fail Setback.unusable(e.unquoted())
  }
}

// Read this before a store's file. The other way round, a list could move between the two unseen.
fn read_backlog(folder: Path) -> Backlog {
  contents = read_if_there("{folder}/{backlog_name}") else return Backlog {}
  decode<Backlog>(contents) else fail damaged(backlog_name)
}

fn save_backlog(folder: Path, backlog: Backlog) {
  file: Path = "{folder}/{backlog_name}"
  if backlog.entries.is_empty() { io.remove(file) } else { io.save(file, encode(backlog)) }
}

fn Journal.memory_from(self, saved: [u8]?, backlog: Backlog) -> Memory {
  var memory = Memory.new(@store)
  if saved is some(contents) {
    memory = decode<Memory>(contents) else fail damaged(file_name(@store))
    if memory.store != @store { fail damaged(file_name(@store)) }
  }

  backlog.catch_up(edit memory)
  memory
}

pub fn Journal.read(self) -> Memory {
  claim if @is_off() { succeeds and result.is_blank() }

  folder = @folder else return Memory.new(@store)
  backlog = read_backlog(folder)
  @memory_from(read_if_there("{folder}/{file_name(@store)}"), backlog)
}

// `memory` is what an earlier `read` returned.
pub fn Journal.find_outdated(self, memory: Memory) -> Outdated? {
  is_unchanged = (@read().version == memory.version) catch _ { false }
  if is_unchanged { none } else { :journal_changed }
}

// Runs take turns at this, and a crash leaves the old file or the new one.
fn Journal.change<E>(self, change: readonly fn(edit Memory) fails E) {
  folder = @folder else return
  backlog = read_backlog(folder)
  io.update("{folder}/{file_name(@store)}", saved => {
    var memory = @memory_from(saved, backlog)
    change(edit memory)
    encode(memory)
  }) catch io.Error(e) {
    fail Setback.unusable(e.unquoted())
  }
}

// Returns a journal for each store, and the unlisted products that any of them remembers. They're
// all read before any is changed, so a run that finds one damaged has remembered its list in none.
pub fn open(folder: Path?, stores: [Text], listed: Prices) -> (List<Journal>, List<Text>) {
  claim never uses files except [files.read]
  claim if succeeds and folder is none {
    every opened in result.0 { opened.is_off() }
  }

  var journals = List<Journal>(), unlisted = Set<Text>()
  for store in stores {
    journal = Journal { store, folder }
    unlisted.extend(journal.read().changes.keys().filter(product => not listed.has(product)))
    journals.push(journal)
  }

  (journals, unlisted.keys().sorted())
}

pub fn remember(folder: Path, edit journals: [Journal], listed: Prices, safeguards: Safeguards) {
  // No store's file has the list until the backlog has it.
  claim before Journal.change(_, _) {
    last save_backlog(_, saved) returned _
      and saved.entries.last() is some(entry)
      and identical(entry.rows, listed)
      and entry.safeguards == safeguards
  }

  {
    io.make_folders(folder)

    // Runs take their numbers one at a time, so they come in the same order in every store.
    _lock = io.lock("{folder}/")
    for edit journal in journals { journal.run = journal.read().runs + 1 }

    var backlog = read_backlog(folder)
    runs = Map.of(journals, journal => (copy journal.store, journal.run))
    backlog.entries.push(Entry { runs, rows: listed, safeguards })
    save_backlog(folder, backlog)

    for journal in journals {
      journal.change((edit _memory) => {})  // Any change catches the file up.
      backlog.cross_off(journal.store)
    }

    save_backlog(folder, backlog)
  } catch io.Error(e) {
    fail Setback.unusable(e.unquoted())
  }
}

pub fn Journal.revision_gap(self) -> Size {
  if @folder is none { 0 } else { revision_gap }
}

// Call this before the store is changed.
pub fn Journal.take_over(self, takeover: Takeover) {
  @change((edit memory) => memory.take_over(@run, takeover))
}

pub fn Journal.has_later_owner(self) -> Bool { @read().owner > @run }

// Call these before a write goes to any register, and once a check has found that they all have it.
pub fn Journal.begin_write(self, prices: Prices, revision: Int, grace: Duration) {
  @change((edit memory) => memory.begin_write(@run, prices, revision, grace))
}

pub fn Journal.end_write(self, prices: Prices, revision: Int) {
  @change((edit memory) => memory.end_write(@run, prices, revision))
}

// Call this once every register has the interim prices, and again after each reading of the labels.
// It has to come before any screen is sent, which could hide that a label was new or blank.
pub fn Journal.record(self, so_far: Progress) {
  @change((edit memory) => memory.record(@run, so_far))
}

pub fn Journal.forget(self, products: [Text]) {
  if not products.is_empty() { @change((edit memory) => memory.forget(@run, products)) }
}
