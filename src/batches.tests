fn day(n: Int) -> Moment { Moment.epoch() + 24h * n }

fn days(first: Int, end: Int) -> Span { Span { start: day(first), end: day(end) } }

// It has a level at the start of each day, and a null an hour later.
fn batch_of(first: Int, end: Int) -> Batch {
  starts = List.filled_by(max(end - first, 0), n => day(first + n))
  Batch {
    span: days(first, end),
    samples: starts.map(at => Sample { at, level: -40 }),
    nulls: starts.map(at => at + 1h),
  }
}

expect gaps([], days(1, 7)) == [days(1, 7)]
expect gaps([batch_of(3, 5)], days(1, 7)) == [days(1, 3), days(5, 7)]
expect gaps([batch_of(4, 9), batch_of(0, 4)], days(1, 7)).is_empty()

type Day = Int where 0 <= it <= 9

test "the gaps are the unbroken stretches of lacking days, however the batches lie" (
  known: List<(Day, Day)>,
  first: Day,
  end: Day,
) {
  var expected = List<Span>()
  for n in first..end {
    if known.any(((from, until)) => from <= n < until) { continue }
    if edit expected.last() is some(gap) and gap.end == day(n) {
      gap.end = day(n + 1)
    } else {
      expected.push(days(n, n + 1))
    }
  }

  expect gaps(known.map(((from, until)) => batch_of(from, until)), days(first, end)) == expected
}

test "a history has the readings in its span, in order, whichever batches they came from" {
  joined = history([batch_of(3, 9), batch_of(0, 3)], days(2, 4)) else panic("it has levels")
  expect joined.samples.map(sample => sample.at) == [day(2), day(3)]
  expect joined.nulls == [day(2) + 1h, day(3) + 1h]
}

expect batch_of(1, 5).before(day(3)) == batch_of(1, 3)
expect batch_of(1, 5).before(day(9)) == batch_of(1, 5)
expect batch_of(1, 5).before(day(1)) is none
