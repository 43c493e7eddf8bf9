// What an audit has been asked for.
import time
import ./audit { EventCount, Observed }
import ./batches { Span }
import ./choices { Choice }
import ./fades { Decibels }
import ./places { Hop, Radius }

// Each of these is described in main.stet's `Options`.
pub data Terms {
  region: Text,
  from: time.Date,
  to: time.Date,
  choice: Choice,
  radius: Radius,
  threshold: Decibels,
  max_gap: Duration,
  worst: EventCount,
}

pub fn Terms.span(self) -> Span {
  Span { start: @from.start_of_day(), end: @to.start_of_day() + 24h }
}

// Whether `own` is a chosen link whose verdict can depend on a link at `other`.
pub fn Terms.needs_neighbour(self, own: Observed, other: Hop) -> Bool {
  claim result == (@choice.has(own.link.id) and own.needs(other, @radius))

  own.needs(other, @radius) and @choice.has(own.link.id)
}
