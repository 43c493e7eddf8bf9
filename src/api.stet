// What the audit asks of the management API. README.md describes the requests and their answers.
import json { Json, RawJson }
import rate_limit { WindowLimit }
import ./audit { Link, Margin }
import ./connection { Connection, Failure }
import ./fades { Decibels, History, Level, Sample }
import ./places { Latitude, Longitude, Place }

// ## The limit

// The upper bounds are those of a WindowLimit.
type RequestCount = Int where 1 <= it <= 0x7fff_ffff
type WindowSeconds = Int where 1 <= it <= 31_622_400
data PublishedLimit is Json { requests: RequestCount, window_seconds: WindowSeconds }

// Reads the published limit, and paces all later requests by it. A failure isn't retried, since
// there's no knowing yet how soon that would be allowed, and no work to lose.
pub fn adopt_limit(edit api: Connection) -> WindowLimit {
  published = api.get<PublishedLimit>("/limit", retries: 0)
  limit = WindowLimit { n: published.requests, per: 1s * published.window_seconds }
  api.set_limit(limit)
  limit
}

// ## Pages

data Page<T> { items: List<T>, next: Text? }

Page<T: Json> is Json

// Returns the items of every page, or fails. `path` has to have a query already.
fn all_pages<T: Json + Owned>(edit api: Connection, path: Url) -> List<T> {
  var items = List<T>(), cursors = Set<Text>()
  var page = api.get<Page<T>>(path)
  loop {
    Page { items: more, next } = take page
    items.append(more)
    cursor = next else ""
    if cursor.is_empty() { return items }
    if not cursors.add(cursor) { fail Failure.unusable("the pages go round in a circle") }
    page = api.get<Page<T>>("{path}&cursor={cursor}")
  }
}

// ## Links

data Named is Json { id: Text }
data End is Json { lat: Latitude, lon: Longitude }
data Plan is Json { a: End, b: End, margin_db: F64 }

// A link that the audit can say nothing about.
pub data Skipped { id: Text, reason: Text }

pub data Inventory { links: List<Link> = [], skipped: List<Skipped> = [] }

fn to_link(id: Str, entry: RawJson) -> Link {
  plan = entry.decode<Plan>() catch e { fail Failure.unusable("its entry can't be read: {e}") }
  some(margin) = to_margin(plan.margin_db)
    else fail Failure.unusable("its margin of {plan.margin_db} dB is impossible")
  place = places.midpoint(Place.at(plan.a.lat, plan.a.lon), Place.at(plan.b.lat, plan.b.lon))
  Link { id, place, margin }
}

fn to_margin(db: F64) -> Margin? { Margin.of(try Decibels.from_float(db, :half_even)) }

// One link's missing position or margin doesn't stop the audit of the others. A link that's listed
// twice, as it may be if the list shifts between pages, is taken from its first entry.
pub fn inventory(edit api: Connection, region: Str) -> Inventory {
  var found = Inventory {}, ids = Set<Text>()
  for entry in all_pages<RawJson>(edit api, "/links?region={region}") {
    named = entry.decode<Named>() catch e { fail Failure.unusable("a link has no id: {e}") }
    if not ids.add(named.id) { continue }
    found.links.push(to_link(named.id, entry) catch e {
      found.skipped.push(Skipped { id: named.id, reason: e.reason() })
      continue
    })
  }

  found
}

// ## Histories

// From `start` until just before `end`.
pub data Span { start: Moment, end: Moment }

// `dbm` is none if the poll got no reading.
data Reading is Json { at: Moment, dbm: F64? }

fn to_level(dbm: F64) -> Level? { Level.of(try Decibels.from_float(dbm, :half_even)) }

pub fn history(edit api: Connection, id: Str, span: Span) -> History {
  var samples = List<Sample>()
  for reading in all_pages<Reading>(edit api, "/levels?link={id}&from={span.start}&to={span.end}") {
    dbm = reading.dbm else continue
    if not (span.start <= reading.at < span.end) { continue }
    level = to_level(dbm)
      else fail Failure.unusable("its level of {dbm} dBm at {reading.at} is impossible")
    samples.push(Sample { at: reading.at, level })
  }

  History.of(samples) else fail Failure.unusable("it has no readings in this span")
}
