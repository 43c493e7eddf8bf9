// Finds where a link's polls are missing next to a faded level. A link that's down may not answer
// at all, and then the bottom of its fade leaves neither a level nor a null.
import ./batches { Span }
import ./fades { Decibels, History, Level }

spec fn has_reading(history: History, at: Moment) -> Bool {
  history.nulls.has(at) or any sample in history.samples { sample.at == at }
}

pub spec fn is_within(history: History, span: Span) -> Bool {
  every at: Moment {
    if has_reading(history, at) { span.has(at) }
  }
}

fn reading_times(history: History) -> List<Moment> {
  claim every at: Moment { result.has(at) == has_reading(history, at) }
  claim every j in 0..result.size {
    every i in 0..j { result[i] < result[j] }
  }

  var times = history.samples.map(sample => sample.at) + history.nulls
  times.sort()
  times.dedup()
  times
}

// Of two middle values, it's the shorter.
fn median(take steps: List<Duration>) -> Duration? {
  claim (result is none) == (old steps).is_empty()
  claim if result is some(value) {
    (old steps).has(value)
      and (old steps).count(step => step < value) * 2 < (old steps).size
      and (old steps).count(step => step > value) * 2 <= (old steps).size
  }

  if steps.is_empty() { return none }
  steps.sort()
  middle = (steps.size - 1) / 2
  prove steps[middle..].count(step => step < steps[middle]) == 0
  prove steps[..middle + 1].count(step => step > steps[middle]) == 0
  steps[middle]
}

// A link with one reading has no interval.
fn interval_of(times: [Moment]) -> Duration? {
  proved require not times.is_empty()
  claim (result is none) == (times.size == 1)
  claim before median(steps) {
    steps.size == times.size - 1 and every i, step in steps { times[i] + step == times[i + 1] }
  }

  claim last median returned middle and result == middle

  median(List.filled_by(times.size - 1, i => times[i + 1] - times[i]))
}

// Whether there's no reading for over one and a half intervals, from one reading or the span's
// start to the next reading or the span's end.
pub spec fn is_silence(history: History, span: Span, from: Moment, to: Moment) -> Bool {
  from < to
    and (from == span.start or has_reading(history, from))
    and (to == span.end or has_reading(history, to))
    and (every at: Moment { not (from < at < to and has_reading(history, at)) })
    and interval_of(reading_times(history)) is some(interval)
    and (to - from).micros() * 2 > interval.micros() * 3
}

fn is_faded_at(history: History, at: Moment, baseline: Level, threshold: Decibels) -> Bool {
  claim result
    == any sample in history.samples { sample.at == at and baseline - sample.level > threshold }

  next = history.samples.partition_point(sample => sample.at < at)
  history.samples.get(next) is some(sample)
    and sample.at == at
    and baseline - sample.level > threshold
}

spec fn begins_silence_by_a_fade(
  from: Moment,
  history: History,
  span: Span,
  baseline: Level,
  threshold: Decibels,
) -> Bool {
  any to: Moment {
    is_silence(history, span, from, to) and any sample in history.samples {
      (sample.at == from or sample.at == to) and baseline - sample.level > threshold
    }
  }
}

// Returns the start of each silence that has a faded level just before or after it, in order.
pub fn beside_fades(
  history: History,
  span: Span,
  baseline: Level,
  threshold: Decibels,
) -> List<Moment> {
  proved require is_within(history, span)
  claim every j in 0..result.size {
    every i in 0..j { result[i] < result[j] }
  }

  claim every at: Moment {
    result.has(at) == begins_silence_by_a_fade(at, history, span, baseline, threshold)
  }

  times = reading_times(history)
  interval = interval_of(times) else return []

  ends = times + [span.end]
  var starts = List<Moment>(), from = span.start
  for done, to in ends {
    invariant from == if done == 0 { span.start } else { ends[done - 1] }
    invariant every at: Moment {
      starts.has(at)
        == (at < from and begins_silence_by_a_fade(at, history, span, baseline, threshold))
    }

    prove from <= to and every at: Moment { not (from < at < to and has_reading(history, at)) }

    is_long = (to - from).micros() * 2 > interval.micros() * 3
    prove is_long == is_silence(history, span, from, to)
    if is_long
        and (is_faded_at(history, from, baseline, threshold)
          or is_faded_at(history, to, baseline, threshold)) {
      starts.push(from)
    }

    from = to
  }

  starts
}
