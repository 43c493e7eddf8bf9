// Helpers for building a small region in a test.
import time
import ./audit { Link, Margin, Observed }
import ./batches { Span }
import ./fades { Decibels, History, Level, Sample }
import ./places { End, Hop, Place }
import ./terms { Terms }

pub fn minute(n: Int) -> Moment { Moment.epoch() + 1m * n }

// An audit of every link on the day that has those minutes, with a radius of 5 km.
pub fn first_day() -> Terms {
  day = time.date(minute(0))
  Terms {
    region: "north",
    from: day,
    to: day,
    choice: :every_link,
    radius: 5,
    threshold: 3,
    max_gap: 30m,
    worst: 2,
  }
}

// Links at the same point along the line have the same ends.
pub fn link_at(id: Str, metres: u16, margin: Margin) -> Link {
  ends = (End { lat: 0.0, lon: 0.0 }, End { lat: 0.0, lon: F64(metres) / 1000.0 })
  Link { id, hop: Hop { ends, place: Place { x: metres, y: 0, z: 0 } }, margin }
}

// A link that's `metres` along a line. Its first minutes are `drops` below its clear-sky level of
// -40 dBm, and then the sky is clear for longer than that.
pub fn observed(id: Str, metres: u16, margin: Margin, drops: [Decibels]) -> Observed {
  samples = List.filled_by(drops.size * 2 + 1, n => {
    Sample { at: minute(n), level: Level(-40 - (drops.get(n) else 0)) }
  })

  history = History.of(samples) else panic("there's a sample")
  span = Span { start: minute(0), end: minute(0) + 24h }
  audit.observe(link_at(id, metres, margin), history, span, 3, 30m)
}
