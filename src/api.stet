// What the audit asks of the management API. README.md describes the requests and their answers.
import json { Json, RawJson }
import rate_limit { WindowLimit }
import ./audit { Link, Margin }
import ./batches { Batch, Span }
import ./connection { Connection, Failure }
import ./fades { Decibels, Level, Sample }
import ./places { End, Hop }

// ## The limit

// The upper bounds are those of a WindowLimit.
type RequestCount = Int where 1 <= it <= 0x7fff_ffff
type WindowSeconds = Int where 1 <= it <= 31_622_400
data PublishedLimit is Json { requests: RequestCount, window_seconds: WindowSeconds }

pub fn limit_path() -> Url { "/limit" }

// Reads the published limit, and paces all later requests by it. A failure isn't retried, since
// there's no knowing yet how soon that would be allowed, and no work to lose.
pub fn adopt_limit(edit connection: Connection) -> WindowLimit {
  // **The pacer's limit is the published one.**
  claim if succeeds {
    last Connection.get<PublishedLimit> returned published
      and result.n == published.requests
      and result.per == 1s * published.window_seconds
      and connection.pacer.limit == result
  }

  claim before Connection.get(_, path, retries) { identical(path, limit_path()) and retries == 0 }

  published = connection.get<PublishedLimit>(limit_path(), retries: 0)
  limit = WindowLimit { n: published.requests, per: 1s * published.window_seconds }
  connection.set_limit(limit)
  limit
}

// ## Pages

data Page<T> { items: List<T>, next: Text? }

Page<T: Json> is Json

fn next_page(path: Url, cursor: Str) -> Url { "{path}&cursor={cursor}" }

// Returns the items of every page, or fails. `path` has to have a query already.
fn all_pages<T: Json + Owned + Copy>(edit connection: Connection, path: Url) -> List<T> {
  // **No page is passed over.** Each is asked for by the cursor of the one before, up to the last.
  claim if succeeds { Connection.get never failed }
  claim if succeeds {
    last Connection.get<Page<T>> returned page and (page.next else "").is_empty()
  }

  claim before Connection.get(_, asked) {
    if Connection.get called {
      last Connection.get<Page<T>> returned page
        and page.next is some(cursor)
        and identical(asked, next_page(path, cursor))
    } else {
      identical(asked, path)
    }
  }

  // **Each is paced by the same limit.**
  claim connection.pacer.limit == old connection.pacer.limit
  claim before Connection.send(sender, _) { sender.pacer.limit == old connection.pacer.limit }

  // **The items are those of the pages.**
  claim if succeeds {
    every Connection.get<Page<T>> returned page {
      every item in page.items {
        any kept in result { identical(kept, item) }
      }
    }
  }

  claim if succeeds {
    every kept in result {
      any Connection.get<Page<T>> returned page {
        any item in page.items { identical(kept, item) }
      }
    }
  }

  var items = List<T>(), cursors = Set<Text>()
  var page = connection.get<Page<T>>(path)
  loop {
    Page { items: more, next } = take page
    items.append(more)
    cursor = next else ""
    if cursor.is_empty() { return items }
    if not cursors.add(cursor) { fail Failure.unusable("the pages go round in a circle") }
    page = connection.get<Page<T>>(next_page(path, cursor))
  }
}

// ## Links

data Named is Json { id: Text }
data Ends is Json { a: End, b: End }
data Plan is Json { a: End, b: End, margin_db: F64 }

// A link that the audit can say nothing about. `hop` is only set if its entry can't be used, but
// its two ends can.
pub data Skipped { id: Text, reason: Text, hop: Hop? = none }

pub data Inventory { links: List<Link> = [], skipped: List<Skipped> = [] }

pub spec fn Inventory.has(self, id: Str) -> Bool {
  (any link in @links { link.id == id }) or (any link in @skipped { link.id == id })
}

fn to_link(id: Str, entry: RawJson) -> Link {
  claim if succeeds { result.id == id }

  plan = entry.decode<Plan>() catch e { fail Failure.unusable("its entry can't be read: {e}") }
  some(margin) = to_margin(plan.margin_db)
    else fail Failure.unusable("its margin of {plan.margin_db} dB is impossible")
  Link { id, hop: Hop.between(plan.a, plan.b), margin }
}

fn to_hop(entry: RawJson) -> Hop? {
  ends = entry.decode<Ends>() catch _ { return none }
  Hop.between(ends.a, ends.b)
}

fn to_margin(db: F64) -> Margin? { Margin.of(try Decibels.from_float(db, :half_even)) }

spec fn has_each_entry(inventory: Inventory, entries: [RawJson]) -> Bool {
  every entry in entries {
    entry.decode<Named>() returns named and inventory.has(named.id)
  }
}

// Returns the region's list of links, as the API gave it.
pub fn list(edit connection: Connection, region: Str) -> List<RawJson> {
  // **A list with a failed page is never used.**
  claim if succeeds { Connection.get never failed }
  claim if succeeds {
    last all_pages<RawJson> returned listed and identical(result, listed)
  }

  all_pages<RawJson>(edit connection, "/links?region={region}")
}

// One link's missing position or margin doesn't stop the audit of the others. A link that's listed
// twice, as it may be if the list shifts between pages, is taken from its first entry.
pub fn Inventory.of(entries: [RawJson]) -> Inventory {
  // **No link that the API lists is lost,** and none is audited twice.
  claim if succeeds { has_each_entry(result, entries) }
  claim if succeeds { result.links.all_distinct(link => link.id) }
  claim if succeeds {
    every link in result.links {
      every skipped in result.skipped { link.id != skipped.id }
    }
  }

  var found = Inventory {}, ids = Set<Text>()
  for entry in entries {
    invariant every id: Text { ids.has(id) == found.has(id) }

    named = entry.decode<Named>() catch e { fail Failure.unusable("a link has no id: {e}") }
    if not ids.add(named.id) { continue }
    found.links.push(to_link(named.id, entry) catch e {
      found.skipped.push(Skipped { id: named.id, reason: e.reason(), hop: to_hop(entry) })
      continue
    })
  }

  found
}

// ## Histories

// `dbm` is none if the poll got no reading.
pub data Reading is Json { at: Moment, dbm: F64? }

fn to_level(dbm: F64) -> Level? { Level.of(try Decibels.from_float(dbm, :half_even)) }

pub spec fn Reading.counts_in(self, span: Span) -> Bool {
  @dbm is not none and span.start <= @at < span.end
}

pub spec fn Reading.level(self) -> Level? { to_level(try @dbm) }

// Whether there's a sample for each reading that counts, and for nothing else. One sample may stand
// for several readings that have the same time, if it's the lowest.
pub spec fn are_samples_of(samples: [Sample], readings: [Reading], span: Span) -> Bool {
  (every sample in samples {
    any reading in readings {
      reading.counts_in(span) and reading.at == sample.at and reading.level() == sample.level
    }
  })
    and every reading in readings {
      if reading.counts_in(span) {
        reading.level() is some(level)
          and any sample in samples { sample.at == reading.at and sample.level <= level }
      }
    }
}

spec fn has_null_at(readings: [Reading], at: Moment, span: Span) -> Bool {
  span.start <= at < span.end
    and any reading in readings { reading.at == at and reading.dbm is none }
}

// Whether `nulls` has each time in the span that has a null and no level, and no other.
pub spec fn are_nulls_of(nulls: [Moment], readings: [Reading], span: Span) -> Bool {
  every at: Moment {
    nulls.has(at)
      == (has_null_at(readings, at, span)
        and every reading in readings { reading.at != at or reading.dbm is none })
  }
}

// Whether the batch is what a query for its span gives, if the link has these readings.
pub spec fn is_batch_of(batch: Batch, readings: [Reading]) -> Bool {
  are_samples_of(batch.samples, readings, batch.span)
    and every at: Moment { batch.nulls.has(at) == has_null_at(readings, at, batch.span) }
}

fn to_batch(readings: [Reading], span: Span) -> Batch {
  claim if succeeds { result.span == span and is_batch_of(result, readings) }

  // It's only refused if it has an impossible level.
  claim fails == any reading in readings { reading.counts_in(span) and reading.level() is none }

  var samples = List<Sample>(), nulls = List<Moment>()
  for reading in readings {
    if not span.has(reading.at) { continue }
    dbm = reading.dbm else {
      nulls.push(reading.at)
      continue
    }

    level = to_level(dbm)
      else fail Failure.unusable("its level of {dbm} dBm at {reading.at} is impossible")
    samples.push(Sample { at: reading.at, level })
  }

  Batch { span, samples, nulls }
}

fn levels_path(id: Str, span: Span) -> Url { "/levels?link={id}&from={span.start}&to={span.end}" }

// Makes one query.
pub fn levels(edit connection: Connection, id: Str, span: Span) -> Batch {
  // **A query with a failed page is never used.**
  claim if succeeds { Connection.get never failed }

  // **It has all of this link's readings in the span, and nothing else.**
  claim before all_pages(_, path) { identical(path, levels_path(id, span)) }
  claim if succeeds {
    result.span == span
      and last all_pages<Reading> returned readings
      and is_batch_of(result, readings)
  }

  to_batch(all_pages<Reading>(edit connection, levels_path(id, span)), span)
}
