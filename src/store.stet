// Keeps what's been fetched in a folder, for later runs.
//
// What came from one API is in a subfolder that's named after its address, with a file for each
// region and link. Names are hashed, so that any id will do, and nothing of the address is written.
import bytes { Anywhere, Bytes }
import codec
import crc
import io
import json { RawJson }
import sha256
import ./batches { Batch }

// No other run can open the folder until this is dropped. Only the readings before `settled` are
// kept, since later ones may not all have arrived. `subfolder` is named after the whole address.
// `api_hash` stands for the address without its query, as an API may have one limit for all
// queries.
pub type Store {
  folder: io.Folder,
  lock: io.Lock,
  subfolder: Text,
  pub readonly api_hash: Text,
  pub readonly settled: Moment,
  pub readonly was_used: Bool,
}

pub type Refusal = unusable(io.Error) | in_use | other_address

pub fn Refusal.reason(self) -> Text {
  match self {
    :unusable(failure) => "it can't be used as a folder: {failure.unquoted()}"
    :in_use => "another run is using it"
    :other_address => "it was filled from a different NMS_URL"
  }
}

const name_prefix = "fade-audit-"

fn hashed(name: Str) -> Text { codec.hex(sha256.sha256(name)) }

fn is_subfolder(name: Str) -> Bool {
  name.strip_prefix(name_prefix) is some(hash) and codec.from_hex(hash)?.size == 32
}

// `base` has no query. An empty query isn't the same as none.
pub data Address { base: Text, query: Text? }

fn Address.whole(self) -> Text {
  if @query is some(query) { "{@base}?{query}" } else { @base }
}

// `address` is none if any will do. `began` is when this run did.
pub fn Store.open(path: Path, address: Address?, began: Moment) -> Store fails Refusal {
  // **Only days that ended at least 24 hours before the run began are settled,** and all of those.
  claim if succeeds and began >= Moment.epoch() {
    result.settled == result.settled.round_down(24h) and 24h <= began - result.settled < 48h
  }

  folder = io.Folder.open_or_create(path) catch e { fail Refusal.unusable(e) }
  lock = folder.lock(wait: 0s) catch e {
    fail if e.reason is :busy { Refusal.in_use } else { Refusal.unusable(e) }
  }

  names = folder.list_names() catch e { fail Refusal.unusable(e) }
  subfolders = names.filter(name => is_subfolder(name))
  subfolder = match (address, subfolders.first()) {
    (some(url), _) => name_prefix + hashed(url.whole())
    (none, some(filled)) => filled
    (none, none) => name_prefix + "unfilled"
  }

  if subfolders.any(name => name != subfolder) { fail Refusal.other_address }
  was_used = not subfolders.is_empty() or pace_files.any(name => names.has(name))
  api_hash = if address is some(url) { name_prefix + hashed(url.base) } else { subfolder }
  Store { folder, lock, subfolder, api_hash, settled: (began - 24h).round_down(24h), was_used }
}

// ## Files

// It covers the file's name too, so that one link's file can't pass for another's.
fn checksum(name: Str, contents: [u8]) -> [u8; 8] {
  crc.crc64(crc.crc64(0, name), contents).be_bytes()
}

fn sealed<T: Bytes<Anywhere>>(name: Str, value: T) -> List<u8> {
  var file = bytes.encode(value)
  sum = checksum(name, file)
  file.extend(sum)
  file
}

fn unsealed<T: Bytes<Anywhere> + Owned>(name: Str, file: [u8]) -> T? {
  if file.size < 8 { return none }
  contents = file[..file.size - 8]
  if file[file.size - 8..] != checksum(name, contents) { return none }
  bytes.try_decode<T>(contents)
}

// **A link's file reads back as it was written.**
claim every name: Text, file: LinkFile { unsealed<LinkFile>(name, sealed(name, file)) == file }

// Whatever keeps a file from being read whole, what it held can be fetched again.
fn Store.load<T: Bytes<Anywhere> + Owned>(self, name: Str) -> T? {
  unsealed<T>(name, @folder.read(name) catch _ { return none })
}

fn Store.save<T: Bytes<Anywhere>>(self, name: Str, value: T) {
  if not @folder.exists(@subfolder) { @folder.make_folders(@subfolder) }
  @folder.save(name, sealed(name, value))
}

// A failed write costs a later run some requests, and doesn't harm this one.
type FirstWarning { is_given: Bool = false }

fn FirstWarning.write_failed(edit self, failure: io.Error) {
  if not @is_given {
    Log.line("warning: can't write to the store, so not all is kept: {failure}")
  }

  @is_given = true
}

shared port Warnings = FirstWarning { write_failed }

default Warnings = FirstWarning {}

// ## The pace

// One instant, by the date and by the time since the machine started.
pub data Stamp { date: Moment, uptime: Duration }

pub fn Stamp.now() -> Stamp {
  Stamp { date: Clock.now(), uptime: 1us * Clock.monotonic_micros() }
}

// The date can jump, and the uptime starts again with the machine. Too short an age only makes a
// run wait longer, so this is the shorter of the two.
pub fn Stamp.age_at(self, later: Stamp) -> Duration {
  // **Setting the date doesn't make a wait run out sooner.**
  claim if later.uptime >= @uptime { result <= later.uptime - @uptime }
  claim 0s <= result <= max(later.date - @date, 0s)

  by_date = max(later.date - @date, 0s)
  if later.uptime >= @uptime { min(by_date, later.uptime - @uptime) } else { by_date }
}

// What a run tells the next about its requests to the API with this `api_hash`. At the time `at`,
// `wait` was left of its longest wait. If it was still running then, it may have sent requests
// until it was killed.
pub data Pace {
  api_hash: Text,
  at: Stamp,
  wait: Duration,
  window: Duration,
  is_running: Bool,
  has_sent: Bool = true,
}

// Stores that are already in use have the field under its old name.
Pace is Bytes {
  api_hash as "source"
  is_saved = true
}

// A pace can't be fetched again, so there are two copies. That also makes it safe to write each in
// place, which still works once the disk is full.
const pace_files: [Str] = ["fade-audit.pace-1", "fade-audit.pace-2"]

pub fn Store.pace(self) -> Pace? {
  copies = pace_files.filter_map(name => @load<Pace>(name))
  copy copies.max_by(pace => pace.at.date)
}

fn Store.overwrite(self, name: Str, contents: [u8]) {
  file = @folder.open_to_write(name)
  file.write_at(0, contents)
  file.resize(contents.size)
  file.sync()
}

// Returns false if neither copy could be written.
pub fn Store.keep_pace(self, pace: Pace) -> Bool {
  var is_kept = false
  for name in pace_files {
    @overwrite(name, sealed(name, pace)) catch e {
      Warnings.write_failed(e)
      continue
    }

    is_kept = true
  }

  is_kept
}

// ## Lists

data RegionFile { entries: List<RawJson> }

RegionFile is Bytes { is_saved = true }

fn Store.region_file(self, region: Str) -> Text { "{@subfolder}/region-{hashed(region)}" }

pub fn Store.list(self, region: Str) -> List<RawJson>? {
  file = try @load<RegionFile>(@region_file(region))
  take file.entries
}

pub fn Store.keep_list(self, region: Str, entries: [RawJson]) {
  if @list(region) is some(kept) and kept == entries { return }
  @save(@region_file(region), RegionFile { entries }) catch e {
    Warnings.write_failed(e)

    // The old list would pass for the latest, with margins that may have changed.
    @folder.remove(@region_file(region)) catch _ {}
  }
}

// ## Levels

data LinkFile { batches: List<Batch> }

LinkFile is Bytes { is_saved = true }

fn Store.link_file(self, id: Str) -> Text { "{@subfolder}/link-{hashed(id)}" }

pub fn Store.levels(self, id: Str) -> List<Batch> {
  file = @load<LinkFile>(@link_file(id)) else return []
  take file.batches
}

// Replaces what's kept of a link with the settled part of `known`, all at once.
pub fn Store.keep_levels(self, id: Str, known: [Batch]) {
  // **Nothing is kept but the settled part of what's known,** and all of that is.
  claim before Store.save<LinkFile>(_, name, file) {
    name == @link_file(id) and file.batches == known.filter_map(batch => batch.before(@settled))
  }

  file = LinkFile { batches: known.filter_map(batch => batch.before(@settled)) }
  @save(@link_file(id), file) catch e { Warnings.write_failed(e) }
}
