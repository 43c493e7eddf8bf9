// Decides when the next request may go out. It doesn't read the clock or sleep.
//
// The API counts a request at some moment between its leaving and its answer's arrival. So requests
// go one at a time, and each is counted from when it *ended*. However long the network holds one
// up, the API then can't see more than the limit in a window. A `rate_limit.Limiter` counts from
// when a request starts, and would have to guess at that delay.
import rate_limit { Window, WindowLimit }

// Until the API has said what its limit is, this cautious one stands in for it. Its window is
// lengthened if the store has learned a longer one.
pub const provisional_limit = WindowLimit { n: 1, per: 1m }

pub spec fn is_cautious(limit: WindowLimit) -> Bool { limit.n == 1 and limit.per >= 1m }

// `ended` has the time at which each request so far is counted as having ended, and `latest` is the
// latest of those.
pub type Pacer {
  pub readonly limit: WindowLimit,
  pub readonly quiet_until: MonotonicTime,
  pub readonly ended: ProofOnly<List<MonotonicTime>>,
  latest: MonotonicTime,
  window: Window,
}
  claim @window.last_seen_micros() == rate_limit.micros_of(@latest)
  claim @limit.n >= 1 and @window.is_well_formed(@limit)
  claim every t: Int {
    if t >= @window.last_seen_micros() { @recent(t) <= @window.used_at(@limit, t) }
  }

// How many requests ended less than a window before the time `t`, in microseconds.
pub spec fn Pacer.recent(self, t: Int) -> Int {
  @ended.count(end => t - rate_limit.micros_of(end) < @limit.per.micros())
}

// Whether a request at `now` would be outside every wait, and keep its window within the limit.
pub spec fn Pacer.allows(self, now: MonotonicTime) -> Bool {
  now >= @quiet_until and @recent(rate_limit.micros_of(now)) < @limit.n
}

pub fn Pacer.new(limit: WindowLimit) -> Pacer {
  require limit.n >= 1
  claim result.limit == limit and result.ended.is_empty()

  Pacer {
    limit,
    quiet_until: MonotonicTime.distant_past(),
    ended: proof_only([]),
    latest: MonotonicTime.distant_past(),
    window: Window.new(),
  }
}

// Returns none if a request may go out now, and otherwise how long to sleep before asking again.
pub fn Pacer.delay(self, now: MonotonicTime) -> Duration? {
  // **No request during a wait, or in a full window,** whatever time it's given.
  claim if result is none { @allows(now) }

  // A window says nothing about the time before its latest request.
  earliest = max(@quiet_until, @latest)
  if now < earliest { return earliest - now }
  if @window.remaining(@limit, now) == 0 { return @window.time_until_refill(@limit, now) }
  none
}

// Counts a request that `delay` allowed, once it has been answered or has failed.
pub fn Pacer.count_request(edit self, now: MonotonicTime) {
  claim @ended == old @ended + [now]
  claim @limit == old @limit and @quiet_until == old @quiet_until

  spec before = @window
  if @window.try_take(@limit, now) is not :allowed { panic("there was room when the request left") }
  @ended = proof_only(@ended + [now])
  @latest = max(@latest, now)
  proof rate_limit.take_keeps_well_formed(before, @window, @limit, now, 1)
  prove every t: Int {
    @window.has_counted_take(before, @limit, rate_limit.micros_of(now), 1, t)
  } by {
    rate_limit.take_counts_once(before, @window, @limit, now, 1, t)
  }
}

// Allows no request before `until`. It never shortens an earlier wait.
pub fn Pacer.keep_quiet(edit self, until: MonotonicTime) {
  claim @quiet_until == max(old @quiet_until, until)
  claim @limit == old @limit and @ended == old @ended

  @quiet_until = max(@quiet_until, until)
}

// Returns a pacer for another limit, which keeps any wait, and counts the `sent` requests so far as
// if they had only just ended. A full window is as long a delay as any number of them could need.
pub fn Pacer.with_limit(self, limit: WindowLimit, sent: Size, now: MonotonicTime) -> Pacer {
  require limit.n >= 1
  claim result.limit == limit and result.quiet_until >= @quiet_until
  claim result.ended.size == min(sent, limit.n) and result.ended.all(end => end == now)

  var next = Pacer.new(limit)
  next.keep_quiet(@quiet_until)
  for _ in 0..min(sent, limit.n) { next.count_request(now) }
  next
}
