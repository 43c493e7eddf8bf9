fn stamp(date: Duration, uptime: Duration) -> Stamp {
  Stamp { date: Moment.epoch() + date, uptime }
}

test "a stamp's age is never overstated, whatever happens to the date or the machine" {
  earlier = stamp(10h, uptime: 1h)
  expect earlier.age_at(stamp(10h + 5s, uptime: 1h + 5s)) == 5s
  expect earlier.age_at(stamp(20h, uptime: 1h + 5s)) == 5s
  expect earlier.age_at(stamp(9h, uptime: 1h + 5s)) == 0s
  expect earlier.age_at(stamp(12h, uptime: 1m)) == 2h
  expect earlier.age_at(stamp(10h + 5s, uptime: 900h)) == 5s
}
