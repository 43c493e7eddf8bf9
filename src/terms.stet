// What an audit has been asked for.
import time
import ./audit { EventCount }
import ./batches { Span }
import ./choices { Choice }
import ./fades { Decibels }
import ./places { Radius }

// Each of these is described in main.stet's `Options`.
pub data Terms {
  region: Text,
  from: time.Date,
  to: time.Date,
  choice: Choice,
  radius: Radius,
  threshold: Decibels,
  max_gap: Duration,
  worst: EventCount,
}

pub fn Terms.span(self) -> Span {
  Span { start: @from.start_of_day(), end: @to.start_of_day() + 24h }
}
