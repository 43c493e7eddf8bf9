fn second(n: Int) -> MonotonicTime { MonotonicTime.distant_past() + 1h + 1s * n }

const two_in_ten = WindowLimit { n: 2, per: 10s }

test "a request waits until an earlier one is a whole window old" {
  var pacer = Pacer.new(two_in_ten)
  pacer.count_request(second(0))
  expect pacer.delay(second(0)) is none
  pacer.count_request(second(4))
  expect pacer.delay(second(4)) == 6s and pacer.delay(second(10)) is none
}

test "a shorter wait doesn't end a longer one" {
  var pacer = Pacer.new(two_in_ten)
  pacer.keep_quiet(second(30))
  pacer.keep_quiet(second(5))
  expect pacer.delay(second(5)) == 25s and pacer.delay(second(30)) is none
}

test "a new limit counts the earlier requests, and keeps a wait" {
  var pacer = Pacer.new(WindowLimit { n: 1, per: 1m })
  expect pacer.with_limit(two_in_ten, 1, second(0)).delay(second(0)) is none
  expect pacer.with_limit(two_in_ten, each(2, 3), second(0)).delay(second(0)) == 10s

  pacer.keep_quiet(second(7))
  expect pacer.with_limit(two_in_ten, 1, second(0)).delay(second(0)) == 7s
}

// A Window groups its requests when the limit is over 64, so one limit is above that.
test "the API sees no more than the limit, however long each request takes to reach it" (
  delays: List<u8>,
) {
  limit = WindowLimit { n: each(1, 3, 100), per: 30s }
  var pacer = Pacer.new(limit), now = second(0), arrivals = List<MonotonicTime>()
  for i in 0..250 {
    while pacer.delay(now) is some(delay) {
      expect delay > 0s
      now += delay
    }

    now += 20ms * Int(delays.get(i) else 0)
    arrivals.push(now)
    pacer.count_request(now)
  }

  for i in limit.n..arrivals.size { expect arrivals[i] - arrivals[i - limit.n] >= limit.per }
}
