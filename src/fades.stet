// Finds the fades in one link's history of received levels.

// Levels are kept in hundredths of a decibel, so that comparing a depth with a margin is exact.
pub type Decibels = Decimal(2)

// A received level in dBm. No radio reports one outside this range.
pub type Level = Decibels where -200 <= it <= 100

pub data Sample { at: Moment, level: Level }

// One link's samples. There is at least one, and they're in order of time. `nulls` has the times at
// which the link reported no level, as a receiver does once it has lost its signal.
pub type History { pub readonly samples: List<Sample>, pub readonly nulls: List<Moment> }
  claim @samples.size > 0
  claim every j in 0..@samples.size {
    every i in 0..j { @samples[i].at < @samples[j].at }
  }

  claim every j in 0..@nulls.size {
    every i in 0..j { @nulls[i] < @nulls[j] }
  }

// A reading is a level or a null.
pub spec fn History.has_reading(self, at: Moment) -> Bool {
  @nulls.has(at) or any sample in @samples { sample.at == at }
}

fn has_sample_at(samples: [Sample], at: Moment) -> Bool {
  proved require samples.sorted((a, b) => a.at < b.at)
  claim result == any sample in samples { sample.at == at }

  samples.get(samples.partition_point(sample => sample.at < at)) is some(sample) and sample.at == at
}

// Returns each such time once, in order.
fn times_without_samples(times: [Moment], samples: [Sample]) -> List<Moment> {
  proved require samples.sorted((a, b) => a.at < b.at)
  claim every j in 0..result.size {
    every i in 0..j { result[i] < result[j] }
  }

  claim every at in result {
    times.has(at) and every sample in samples { sample.at != at }
  }

  claim every at in times {
    result.has(at) or any sample in samples { sample.at == at }
  }

  var kept = times.filter(at => not has_sample_at(samples, at))
  prove every at in times { kept.has(at) or has_sample_at(samples, at) }
  kept.sort()
  kept.dedup()
  kept
}

pub spec fn stands_for(samples: [Sample], given: Sample) -> Bool {
  any kept in samples { kept.at == given.at and kept.level <= given.level }
}

// Accepts samples in any order, and keeps the lowest of those that have the same time. A null at
// the time of a sample is dropped. Returns none if there are no samples.
pub fn History.of(unordered: [Sample], null_times: [Moment] = []) -> History? {
  claim (result is none) == unordered.is_empty()
  claim if result is some(history) {
    every kept in history.samples { unordered.has(kept) }
  }

  claim if result is some(history) {
    every given in unordered { stands_for(history.samples, given) }
  }

  claim if result is some(history) {
    every at: Moment {
      history.nulls.has(at) == (null_times.has(at) and every given in unordered { given.at != at })
    }
  }

  var ordered = copy unordered
  ordered.sort_by(sample => sample.at)

  var samples = List<Sample>()
  for done, sample in ordered {
    invariant every given in ordered[..done] { stands_for(samples, given) }

    if edit samples.last() is some(last) and sample.at == last.at {
      if sample.level < last.level { last = sample }
    } else {
      samples.push(sample)
    }
  }

  nulls = times_without_samples(null_times, samples)
  if samples.is_empty() { none } else { History { samples, nulls } }
}

// Whether `level` is the middle one of the samples' levels, or the higher of two middle ones.
pub spec fn History.has_median(self, level: Level) -> Bool {
  (any sample in @samples { sample.level == level })
    and @samples.count(sample => sample.level < level) * 2 <= @samples.size
    and @samples.count(sample => sample.level > level) * 2 < @samples.size
}

// The clear-sky level, which is the median, since it rains for far less than half of a season. Of
// two middle levels it's the higher, as rain only ever lowers one.
pub fn History.baseline(self) -> Level {
  claim @has_median(result)

  var levels = @samples.map(sample => sample.level)
  levels.sort_by_int(level => level.units)
  middle = levels.size / 2
  prove levels[middle..].count(level => level < levels[middle]) == 0
  prove levels.count(level => level < levels[middle]) <= middle
  prove levels[..middle + 1].count(level => level > levels[middle]) == 0
  prove levels.count(level => level > levels[middle]) < levels.size - middle
  levels[middle]
}

// Returns the start of each UTC day on which the link has a level.
pub fn History.days(self) -> List<Moment> {
  claim result.all_distinct(day => day)
  claim every sample in @samples { result.has(sample.at.round_down(24h)) }
  claim every day in result {
    any sample in @samples { sample.at.round_down(24h) == day }
  }

  var days = @samples.map(sample => sample.at.round_down(24h))
  days.dedup()
  days
}

// `start` and `end` are the times of the first and last samples in the fade, and `depth` is how far
// the lowest of them is below the baseline. Links are polled at different moments, so for sharing
// with a neighbour, the fade runs on past `end` until just before `until`.
pub data Fade { start: Moment, end: Moment, depth: Decibels, until: Moment }

pub spec fn Fade.covers(self, at: Moment) -> Bool { @start <= at <= @end }

// With a `max_gap` of 0, `until` is `end`, and the fade still has its last sample.
pub fn Fade.is_over_by(self, at: Moment) -> Bool { at > @end and at >= @until }

// Whether each fade is over before the next begins.
pub spec fn are_in_order(fades: [Fade]) -> Bool {
  every j in 0..fades.size {
    fades[j].start <= fades[j].end and every i in 0..j { fades[i].is_over_by(fades[j].start) }
  }
}

// When a fade stops being shared, if its last sample is the one at `index`.
fn History.runs_on_until(self, index: Size, max_gap: Duration) -> Moment {
  proved require index < @samples.size

  latest = @samples[index].at + max_gap
  if @samples.get(index + 1) is some(next) { min(next.at, latest) } else { latest }
}

// Returns each run of samples that are more than `threshold` below `baseline`. A gap of over
// `max_gap` between two samples ends a run, since nobody knows what the weather did during it.
pub fn History.fades(self, baseline: Level, threshold: Decibels, max_gap: Duration) -> List<Fade> {
  // **No sample is in two fades.**
  claim are_in_order(result)
  claim every at: Moment {
    every j in 0..result.size {
      every i in 0..j { not (result[i].covers(at) and result[j].covers(at)) }
    }
  }

  // **A fade's start, end and depth come from the link's own samples.**
  claim every fade in result {
    (any sample in @samples { sample.at == fade.start })
      and (any sample in @samples { sample.at == fade.end })
      and (any sample in @samples {
        fade.covers(sample.at) and baseline - sample.level == fade.depth
      })
  }

  // **A fade has only faded samples,** and none is deeper than the fade is said to be.
  claim every fade in result {
    every sample in @samples {
      if fade.covers(sample.at) { threshold < baseline - sample.level <= fade.depth }
    }
  }

  // **No faded sample is missed.**
  claim every sample in @samples {
    if baseline - sample.level > threshold {
      any fade in result { fade.covers(sample.at) }
    }
  }

  // **One fade isn't split in two, and two aren't joined across a gap.**
  claim every i in 1..@samples.size {
    (earlier, later) = (@samples[i - 1], @samples[i])
    if baseline - earlier.level > threshold and baseline - later.level > threshold {
      (later.at - earlier.at <= max_gap)
        == any fade in result { fade.covers(earlier.at) and fade.covers(later.at) }
    }
  }

  // **A fade runs on to the link's next level, or for `max_gap`,** whichever is over first.
  claim every fade in result {
    fade.until <= fade.end + max_gap and every sample in @samples {
      if sample.at > fade.end { fade.until <= sample.at }
    }
  }

  claim every fade in result {
    fade.until == fade.end + max_gap
      or any sample in @samples { sample.at > fade.end and sample.at == fade.until }
  }

  var fades = List<Fade>(), was_faded = false
  for index, sample in @samples {
    depth = baseline - sample.level
    if depth > threshold {
      until = @runs_on_until(index, max_gap)
      if was_faded and edit fades.last() is some(fade) and sample.at - fade.end <= max_gap {
        fade.end = sample.at
        fade.until = until
        fade.depth = max(fade.depth, depth)
      } else {
        fades.push(Fade { start: sample.at, end: sample.at, depth, until })
      }
    }

    was_faded = depth > threshold
  }

  fades
}
