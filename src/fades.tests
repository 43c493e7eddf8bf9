fn minute(n: Int) -> Moment { Moment.epoch() + 1m * n }

// Takes each sample as its minute and its level.
fn history(readings: [(Int, Level)]) -> History {
  History.of(readings.map(((n, level)) => Sample { at: minute(n), level }))
    else panic("the test gives a sample")
}

fn fade(start: Int, end: Int, depth: Decibels, until: Int) -> Fade {
  Fade { start: minute(start), end: minute(end), depth, until: minute(until) }
}

expect History.of([]) is none

test "samples are put in order, and the lowest of a repeated time is kept" {
  expect history([(2, -40), (1, -41), (2, -55), (2, -42)]).samples
    == [Sample { at: minute(1), level: -41 }, Sample { at: minute(2), level: -55 }]
}

test "the baseline is the median, so neither a deep fade nor a spike moves it" {
  expect history([(0, -40), (1, -90), (2, -40.5), (3, -20), (4, -41)]).baseline() == -40.5
  expect history([(0, -70), (1, -40)]).baseline() == -40
}

test "a fade runs from its first faded sample to its last, at the depth of its lowest" {
  link = history([(0, -40), (1, -44), (2, -71.25), (3, -45), (4, -40), (5, -50)])
  expect link.fades(-40, 3, 30m) == [fade(1, 3, 31.25, until: 4), fade(5, 5, 10, until: 35)]
}

test "a sample that's exactly at the threshold isn't faded" {
  expect history([(0, -43), (1, -43.01)]).fades(-40, 3, 30m) == [fade(1, 1, 3.01, until: 31)]
}

test "a long gap ends a fade" {
  link = history([(0, -50), (30, -60), (61, -55)])
  expect link.fades(-40, 3, 30m) == [fade(0, 30, 20, until: 60), fade(61, 61, 15, until: 91)]
}

// There are few times and levels, so that repeats, gaps and ties are common.
type Minute = Int where 0 <= it <= 12
type Drop = Int where 0 <= it <= 6

test "matches a simple model" (first: (Minute, Drop), rest: List<(Minute, Drop)>) {
  readings = rest + [first]
  link = history(readings.map(((n, drop)) => (Int(n), Level(Decibels(-40 - drop)))))

  // The deepest drop in each minute that has a sample.
  var drops = List<(Int, Int)>()
  for n in 0..=12 {
    if readings.filter(r => r.0 == n).map(r => r.1).max() is some(drop) { drops.push((n, drop)) }
  }

  // A fade is a stretch of faded samples with no long gap, which no other such stretch
  // contains.
  var stretches = List<(Int, Int)>()
  for i in 0..drops.size {
    for j in i..drops.size {
      if drops[j].1 <= 2 or (j > i and drops[j].0 - drops[j - 1].0 > 2) { break }
      stretches.push((i, j))
    }
  }

  expected = stretches
    .filter(s => stretches.count(other => other.0 <= s.0 and s.1 <= other.1) == 1)
    .map(((i, j)) => {
      deepest = drops[i..j + 1].map(d => d.1).max() else panic("a stretch has a sample")
      last = drops[j].0
      until = if drops.any(d => d.0 == last + 1) { last + 1 } else { last + 2 }
      fade(drops[i].0, last, Decibels(deepest), until)
    })

  expect link.fades(-40, 2, 2m) == expected

  baseline = link.baseline()
  expect link.samples.count(sample => sample.level >= baseline) * 2 >= drops.size
  expect link.samples.count(sample => sample.level <= baseline) * 2 > drops.size
}
