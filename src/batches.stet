// Puts a link's history together from the answers to several queries, and finds what they lack.
import ./fades { History, Sample }

// From `start` until just before `end`.
pub data Span { start: Moment, end: Moment }

pub fn Span.days(self) -> Int { (@end - @start) / 24h }

pub fn Span.has(self, at: Moment) -> Bool { @start <= at < @end }

pub spec fn Span.has_all_of(self, history: History) -> Bool {
  every at: Moment {
    if history.has_reading(at) { @has(at) }
  }
}

// All of one link's readings in a span, in any order. `nulls` has the times of those with no level.
pub data Batch { span: Span, samples: List<Sample>, nulls: List<Moment> }

// Returns the part that's before `end`, if there is one.
pub fn Batch.before(self, end: Moment) -> Batch? {
  claim (result is none) == (@span.start >= end)
  claim if result is some(part) {
    part.span == Span { start: @span.start, end: min(@span.end, end) }
  }

  if @span.start >= end { return none }
  Batch {
    span: Span { start: @span.start, end: min(@span.end, end) },
    samples: @samples.filter(sample => sample.at < end),
    nulls: @nulls.filter(at => at < end),
  }
}

pub spec fn have(batches: [Batch], at: Moment) -> Bool {
  any batch in batches { batch.span.has(at) }
}

pub spec fn cover(batches: [Batch], span: Span) -> Bool {
  every at: Moment {
    if span.has(at) { have(batches, at) }
  }
}

// Returns each unbroken stretch of `span` that no batch has, earliest first.
pub fn gaps(batches: [Batch], span: Span) -> List<Span> {
  // **The gaps have all that's lacking, and nothing else.**
  claim every at: Moment {
    (any gap in result { gap.has(at) }) == (span.has(at) and not have(batches, at))
  }

  // **No gap is split in two.**
  claim every j in 0..result.size {
    result[j].start < result[j].end and every i in 0..j { result[i].end < result[j].start }
  }

  var known = batches.map(batch => batch.span).filter(days => days.start < days.end)
  known.sort_by(days => days.start)

  var found = List<Span>(), from = span.start
  for done, days in known {
    invariant from >= span.start and every seen in known[..done] { seen.end <= from }
    invariant every at: Moment {
      (any gap in found { gap.has(at) }) == (span.has(at) and at < from and not have(batches, at))
    }

    until = min(days.start, span.end)
    if from < until { found.push(Span { start: from, end: until }) }
    from = max(from, days.end)
  }

  if from < span.end { found.push(Span { start: from, end: span.end }) }
  found
}

pub spec fn has_sample(batches: [Batch], span: Span, sample: Sample) -> Bool {
  span.has(sample.at) and any batch in batches { batch.samples.has(sample) }
}

pub spec fn has_null(batches: [Batch], span: Span, at: Moment) -> Bool {
  span.has(at) and any batch in batches { batch.nulls.has(at) }
}

// Returns none if the batches have no level in the span.
pub fn history(batches: [Batch], span: Span) -> History? {
  // **No history is made with a day missing.**
  proved require cover(batches, span)

  // **It has the batches' readings in the span,** with the lowest level for each time.
  claim (result is none) == every sample: Sample { not has_sample(batches, span, sample) }
  claim if result is some(joined) {
    every sample in joined.samples { has_sample(batches, span, sample) }
  }

  claim if result is some(joined) {
    every given: Sample {
      if has_sample(batches, span, given) { fades.stands_for(joined.samples, given) }
    }
  }

  claim if result is some(joined) {
    every at: Moment {
      joined.nulls.has(at)
        == (has_null(batches, span, at) and every sample in joined.samples { sample.at != at })
    }
  }

  var samples = List<Sample>(), nulls = List<Moment>()
  for done, batch in batches {
    invariant every sample: Sample {
      samples.has(sample) == has_sample(batches[..done], span, sample)
    }

    invariant every at: Moment { nulls.has(at) == has_null(batches[..done], span, at) }

    samples.append(batch.samples.filter(sample => span.has(sample.at)))
    nulls.append(batch.nulls.filter(at => span.has(at)))
  }

  History.of(samples, nulls)
}
