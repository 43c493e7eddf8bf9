// Finds the reasons to check a link by hand, as it may have faded deeper than its levels show.
import ./batches { Span }
import ./fades { Decibels, Fade, History, Level }

pub type Doubt =
  | nulls(Tally)                          // It lost its signal in or near a fade.
  | silences(Tally)                       // Its polls are missing in or beside a fade.
  | few_days(days: Size, span_days: Int)  // It has levels on fewer than half of the span's days.

// How often something happened, and when it first did.
pub data Tally { count: Size, first: Moment }

pub spec fn Tally.is_of(self, times: [Moment]) -> Bool {
  @count == times.size and times.has(@first) and every at in times { @first <= at }
}

fn Tally.of(times: [Moment]) -> Tally? {
  claim (result is none) == times.is_empty()
  claim if result is some(tally) { tally.is_of(times) }

  Tally { count: times.size, first: try times.min() }
}

// `found` has the history's fades, which are more than `threshold` below `baseline`.
pub fn of(
  history: History,
  span: Span,
  found: [Fade],
  baseline: Level,
  threshold: Decibels,
  max_gap: Duration,
) -> List<Doubt> {
  proved require span.has_all_of(history) and fades.are_in_order(found)

  // **Each reason that applies is given,** and no other.
  claim (any doubt in result { doubt is :nulls(_) })
    == not nulls_by_fades(history, found, max_gap).is_empty()
  claim (any doubt in result { doubt is :silences(_) })
    == not silences_by_fades(history, span, baseline, threshold).is_empty()
  claim (any doubt in result { doubt is :few_days(_, _) })
    == (history.days().size * 2 < span.days())

  // **Its numbers and its time are right.**
  claim every doubt in result {
    match doubt {
      :nulls(tally) => tally.is_of(nulls_by_fades(history, found, max_gap))
      :silences(tally) => tally.is_of(silences_by_fades(history, span, baseline, threshold))
      :few_days(days, span_days) => days == history.days().size and span_days == span.days()
    }
  }

  days = history.days().size
  nulls = nulls_by_fades(history, found, max_gap)
  silences = silences_by_fades(history, span, baseline, threshold)

  var doubts = List<Doubt>()
  if Tally.of(nulls) is some(tally) { doubts.push(:nulls(tally)) }
  if Tally.of(silences) is some(tally) { doubts.push(:silences(tally)) }
  if days * 2 < span.days() { doubts.push(:few_days(days, span.days())) }
  doubts
}

// ## Nulls

// Whether `at` is inside one of the fades, or at most `max_gap` from its start or end.
spec fn is_by_a_fade(at: Moment, found: [Fade], max_gap: Duration) -> Bool {
  any fade in found { fade.start - at <= max_gap and at - fade.end <= max_gap }
}

fn has_fade_near(found: [Fade], at: Moment, max_gap: Duration) -> Bool {
  proved require fades.are_in_order(found)
  claim result == is_by_a_fade(at, found, max_gap)

  next = found.partition_point(fade => at - fade.end > max_gap)
  found.get(next) is some(fade) and fade.start - at <= max_gap
}

fn nulls_by_fades(history: History, found: [Fade], max_gap: Duration) -> List<Moment> {
  proved require fades.are_in_order(found)
  claim result == history.nulls.filter(at => is_by_a_fade(at, found, max_gap))

  history.nulls.filter(at => has_fade_near(found, at, max_gap))
}

// ## Silences
//
// A link that's down may not answer its polls at all, and then the bottom of its fade leaves
// neither a level nor a null.

fn reading_times(history: History) -> List<Moment> {
  claim every at: Moment { result.has(at) == history.has_reading(at) }
  claim every j in 0..result.size {
    every i in 0..j { result[i] < result[j] }
  }

  var times = history.samples.map(sample => sample.at) + history.nulls
  times.sort()
  times.dedup()
  times
}

// Of two middle values, it's the shorter.
fn median(take steps: List<Duration>) -> Duration? {
  claim (result is none) == (old steps).is_empty()
  claim if result is some(value) {
    (old steps).has(value)
      and (old steps).count(step => step < value) * 2 < (old steps).size
      and (old steps).count(step => step > value) * 2 <= (old steps).size
  }

  if steps.is_empty() { return none }
  steps.sort()
  middle = (steps.size - 1) / 2
  prove steps[middle..].count(step => step < steps[middle]) == 0
  prove steps[..middle + 1].count(step => step > steps[middle]) == 0
  steps[middle]
}

// A link with one reading has no interval.
fn interval_of(times: [Moment]) -> Duration? {
  proved require not times.is_empty()
  claim (result is none) == (times.size == 1)
  claim before median(steps) {
    steps.size == times.size - 1 and every i, step in steps { times[i] + step == times[i + 1] }
  }

  claim last median returned middle and result == middle

  median(List.filled_by(times.size - 1, i => times[i + 1] - times[i]))
}

// Whether there's no reading for over one and a half intervals, from one reading or the span's
// start to the next reading or the span's end.
pub spec fn is_silence(history: History, span: Span, from: Moment, to: Moment) -> Bool {
  from < to
    and (from == span.start or history.has_reading(from))
    and (to == span.end or history.has_reading(to))
    and (every at: Moment { not (from < at < to and history.has_reading(at)) })
    and interval_of(reading_times(history)) is some(interval)
    and (to - from).micros() * 2 > interval.micros() * 3
}

fn is_faded_at(history: History, at: Moment, baseline: Level, threshold: Decibels) -> Bool {
  claim result
    == any sample in history.samples { sample.at == at and baseline - sample.level > threshold }

  next = history.samples.partition_point(sample => sample.at < at)
  history.samples.get(next) is some(sample)
    and sample.at == at
    and baseline - sample.level > threshold
}

spec fn begins_silence_by_a_fade(
  from: Moment,
  history: History,
  span: Span,
  baseline: Level,
  threshold: Decibels,
) -> Bool {
  any to: Moment {
    is_silence(history, span, from, to) and any sample in history.samples {
      (sample.at == from or sample.at == to) and baseline - sample.level > threshold
    }
  }
}

// Returns the start of each silence that has a faded level just before or after it, in order.
fn silences_by_fades(
  history: History,
  span: Span,
  baseline: Level,
  threshold: Decibels,
) -> List<Moment> {
  proved require span.has_all_of(history)
  claim every j in 0..result.size {
    every i in 0..j { result[i] < result[j] }
  }

  claim every at: Moment {
    result.has(at) == begins_silence_by_a_fade(at, history, span, baseline, threshold)
  }

  times = reading_times(history)
  interval = interval_of(times) else return []

  ends = times + [span.end]
  var starts = List<Moment>(), from = span.start
  for done, to in ends {
    invariant from == if done == 0 { span.start } else { ends[done - 1] }
    invariant every at: Moment {
      starts.has(at)
        == (at < from and begins_silence_by_a_fade(at, history, span, baseline, threshold))
    }

    prove from <= to and every at: Moment { not (from < at < to and history.has_reading(at)) }

    is_long = (to - from).micros() * 2 > interval.micros() * 3
    prove is_long == is_silence(history, span, from, to)
    if is_long
        and (is_faded_at(history, from, baseline, threshold)
          or is_faded_at(history, to, baseline, threshold)) {
      starts.push(from)
    }

    from = to
  }

  starts
}
