// Helpers for building a small region in a test.
import ./audit { Link, Margin, Observed }
import ./fades { Decibels, History, Level, Sample }
import ./places { Place }

pub fn minute(n: Int) -> Moment { Moment.epoch() + 1m * n }

// A link that's `metres` along a line. Its first minutes are `drops` below its clear-sky level of
// -40 dBm, and then the sky is clear for longer than that.
pub fn observed(id: Str, metres: u16, margin: Margin, drops: [Decibels]) -> Observed {
  samples = List.filled_by(drops.size * 2 + 1, n => {
    Sample { at: minute(n), level: Level(-40 - (drops.get(n) else 0)) }
  })

  history = History.of(samples) else panic("there's a sample")
  audit.observe(Link { id, place: Place { x: metres, y: 0, z: 0 }, margin }, history, 1, 3, 30m)
}
