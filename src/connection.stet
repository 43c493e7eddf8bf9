// Sends requests to the management API, one at a time, within its limit and outside its waits.
import json { Json }
import rate_limit { WindowLimit }
import tasks
import web
import ./exchange
import ./pacer { Pacer }
import ./retry_after { Wait }
import ./store { Pace, Stamp, Store }

// Why there's no answer to use. After `:unavailable`, other requests are likely to fail too.
pub type Failure = unavailable(Text) | unusable(Text)

pub fn Failure.reason(self) -> Str {
  match self {
    :unavailable(reason) | :unusable(reason) => reason
  }
}

// Until the API has said what its limit is, this cautious one stands in for it. Its window is
// lengthened if the store has learned a longer one.
const provisional_limit = WindowLimit { n: 1, per: 1m }

pub spec fn is_cautious(limit: WindowLimit) -> Bool { limit.n == 1 and limit.per >= 1m }

// A request is given up after this many waits, so that one stuck link can't hold up the report for
// ever.
const max_waits = 50

// A request isn't repeated sooner than this. An API that rounds its wait down asks for one of 0 s,
// and asking again at once would use up all the waits before it was over.
const min_pause = 1s

// It can't be copied, as each copy would have the whole limit to itself. `window` is the last that
// the API was known to publish, in this run or an earlier one on the store.
pub unique type Connection {
  client: web.Client,
  pub readonly pacer: Pacer,
  pub readonly sent: Size = 0,
  unreadable_wait_began: MonotonicTime? = none,
  store: read Store?,
  window: Duration = provisional_limit.per,
  earlier_run_ended: MonotonicTime? = none,
  has_sent: Bool = false,  // A request that couldn't connect is counted, but wasn't sent.
}
  // The client mustn't retry by itself, as the pacer wouldn't count that.
  claim @client.retry is none

  // **Requests are never paced by a shorter window than the API is known to have.**
  claim @pacer.limit.per >= @window

  // **No wait is ever cut short.**
  claim every method { @pacer.quiet_until >= old @pacer.quiet_until }

  // **The limit stays as it was set,** and no request that was counted is forgotten.
  claim every method except [begin, follow, set_limit] {
    @pacer.limit == old @pacer.limit
      and (old @pacer.ended).is_prefix_of(@pacer.ended)
      and @pacer.ended.size - (old @pacer.ended).size == @sent - old @sent
  }

pub fn Connection.new(site: web.Site, auth: web.Auth?, store: read Store? = none) -> Connection {
  from store
  claim result.pacer.limit == provisional_limit and result.sent == 0

  Connection { client: web.Client { site, auth }, pacer: Pacer.new(provisional_limit), store }
}

// Tells the next run on the store what it needs to know. Returns false if that failed.
fn Connection.record(self, is_running: Bool) -> Bool {
  // **All that's left of a wait is recorded.**
  claim (Store.keep_pace called) == (@store is not none)
  claim before Store.keep_pace(_, pace) {
    pace.is_running == is_running
      and pace.window == @window
      and pace.has_sent == @has_sent
      and (last Stamp.now returned stamp and pace.at == stamp)
      and any Clock.monotonic returned now { pace.wait >= @pacer.quiet_until - now }
  }

  store = @store else return true
  wait = max(@pacer.quiet_until - Clock.monotonic(), 0s)
  store.keep_pace(Pace {
    source: store.api,
    at: Stamp.now(),
    wait,
    window: @window,
    is_running,
    has_sent: @has_sent,
  })
}

fn Connection.stay_quiet(edit self, until: MonotonicTime, reason: LogLine) {
  claim @pacer.quiet_until >= until

  now = Clock.monotonic()
  if until > max(now, @pacer.quiet_until) { Log.line("staying quiet for {until - now}, {reason}") }
  @pacer.keep_quiet(until)
}

// We don't know when in its last window an earlier run's requests were, so none of it is used.
fn Connection.outwait_earlier_run(edit self) {
  claim if @earlier_run_ended is some(ended) { @pacer.quiet_until >= ended + @window }

  ended = @earlier_run_ended else return
  @stay_quiet(ended + @window, "as an earlier run's requests count against the limit")
}

// Keeps the earlier run's wait, and leaves room for its requests. Its pace is `age` old at `now`.
fn Connection.follow(
  edit self,
  earlier: Pace,
  is_same_api: Bool,
  age: Duration,
  now: MonotonicTime,
) {
  // **What's left of an earlier run's wait is kept.**
  claim @pacer.quiet_until >= now + (earlier.wait - age)

  // **A window passes after its last request,** which may have been just now if it was killed.
  claim @earlier_run_ended == if earlier.is_running { now } else { now - age }
  claim if is_same_api
      and (earlier.is_running or earlier.has_sent)
      and @earlier_run_ended is some(ended) {
    @pacer.quiet_until >= ended + earlier.window
  }

  claim @pacer.limit == old @pacer.limit or is_cautious(@pacer.limit)

  @stay_quiet(now + (earlier.wait - age), "to finish an earlier run's wait")
  @earlier_run_ended = if earlier.is_running { now } else { now - age }
  if is_same_api {
    limit = WindowLimit { ..provisional_limit, per: max(provisional_limit.per, earlier.window) }
    @pacer = @pacer.with_limit(limit, @sent, now)
    @window = earlier.window
    if earlier.is_running or earlier.has_sent { @outwait_earlier_run() }
  }
}

// Takes over from the last run on the store. This has to come before the first request.
pub fn Connection.begin(edit self) {
  // **The last run's pace is followed,** before this one's replaces it.
  claim before Connection.record(_, is_running) {
    is_running
      and if last Store.pace returned some(earlier) {
        any Connection.follow(_, followed, _, _, _) returned _ { followed == earlier }
      }
  }

  // **So is the window that it knew,** if it asked the same API.
  claim if @store is some(open) and last Store.pace returned some(earlier) {
    if earlier.source == open.api { @window == earlier.window }
  }

  claim @pacer.limit == old @pacer.limit or is_cautious(@pacer.limit)
  claim if @store is not none { Store.pace called and Connection.record called }

  store = @store else return
  (stamp, now) = (Stamp.now(), Clock.monotonic())
  if store.pace() is some(earlier) {
    @follow(earlier, earlier.source == store.api, earlier.at.age_at(stamp), now)
  } else if store.was_used {
    @earlier_run_ended = now
    @outwait_earlier_run()
  }

  // If this run can't leave its mark, there may have been others that couldn't.
  if not @record(is_running: true) and store.was_used {
    @earlier_run_ended = now
    @outwait_earlier_run()
  }
}

// Tells the next run on the store that there will be no more requests.
pub fn Connection.finish(take self) {
  if @record(is_running: false) { return }

  // The next run may know nothing of this one, so it's kept out until that no longer matters.
  delay = max(@pacer.quiet_until - Clock.monotonic(), @window)
  Log.line("holding the store for {delay}, as it has no record of this run's requests")
  _ = tasks.sleep(delay)
}

pub fn Connection.set_limit(edit self, limit: WindowLimit) {
  require limit.n >= 1
  claim @pacer.limit == limit and @sent == old @sent

  // **The earlier requests count against the new limit,** as if they had only just ended.
  claim @pacer.ended.size == min(@sent, limit.n)
  claim any Clock.monotonic returned now { @pacer.ended.all(end => end == now) }

  // **A wait that couldn't be read lasts a window of this limit,** though it came before it.
  claim if @unreadable_wait_began is some(began) { @pacer.quiet_until >= began + limit.per }

  // **So does the quiet after an earlier run,** which may have known a shorter window.
  claim if @earlier_run_ended is some(ended) { @pacer.quiet_until >= ended + limit.per }

  @pacer = @pacer.with_limit(limit, @sent, Clock.monotonic())
  if @unreadable_wait_began is some(began) { @pacer.keep_quiet(began + limit.per) }
  @window = limit.per
  @outwait_earlier_run()
  _ = @record(is_running: true)
}

fn announce_wait(wait: Duration) { Log.line("the API asked for a wait of {wait}") }

data Attempt { answer: web.SendResult, ended: MonotonicTime, wait: Wait? }

// Every request goes out here.
fn Connection.send(edit self, path: Url) -> Attempt {
  // **Each request is counted,** at a time that's read once it has ended.
  claim exchange.get.calls.size <= 1 and web.Http.send.calls.size <= 1
  claim @sent == old @sent + exchange.get.calls.size
  claim after exchange.get(_, _) returned _ { Pacer.count_request called }
  claim after exchange.get(_, _) returned _ {
    any Clock.monotonic returned now { @pacer.ended == old @pacer.ended + [now] }
  }

  claim before exchange.get(_, asked) { identical(asked, path) }

  // **The wait that the answer asks for is kept in full.**
  claim if succeeds {
    last exchange.get returned reply
      and identical(result.answer, reply.answer)
      and any Clock.now returned today {
        result.wait == retry_after.asked_wait(reply, @pacer.limit.per, today)
      }
  }

  claim if succeeds {
    last Pacer.count_request(_, now) returned _ and result.ended == now
  }

  claim if succeeds and result.wait is some(wait) {
    @pacer.quiet_until >= result.ended + wait.length
  }

  // **It's recorded for the next run** before it's announced.
  claim before Connection.record(nms, is_running) {
    is_running
      and (last Pacer.count_request(_, now) returned _
        and last retry_after.asked_wait returned some(wait)
        and nms.pacer.quiet_until >= now + wait.length)
  }

  claim if succeeds and result.wait is not none { Connection.record called }
  claim before announce_wait(_) { Connection.record returned _ }

  // **A request only goes out if the clock has just shown that the pacer allows it.**
  claim before exchange.get(_, _) {
    last Pacer.delay(_, now) returned none and now >= old @pacer.quiet_until
  }

  claim before exchange.get(_, _) {
    any Clock.monotonic returned now { (old @pacer).allows(now) }
  }

  while @pacer.delay(Clock.monotonic()) is some(delay) {
    if tasks.sleep(delay) is not :woke { fail Failure.unavailable("the audit was interrupted") }
  }

  reply = exchange.get(@client, path)
  now = Clock.monotonic()
  @pacer.count_request(now)
  @sent += 1
  if reply.answer is not :not_sent(_) { @has_sent = true }

  asked = retry_after.asked_wait(reply, @pacer.limit.per, Clock.now())
  if asked is some(wait) {
    if wait.has_unreadable_part { @unreadable_wait_began = now }
    @pacer.keep_quiet(now + wait.length)
    _ = @record(is_running: true)
    announce_wait(wait.length)
  }

  Attempt { answer: reply.answer, ended: now, wait: asked }
}

type Outcome = answered(read web.Response) | told_to_wait | may_pass | locked_out | refused

fn Attempt.outcome(self) -> Outcome {
  if @answer is :not_sent(cause) and cause.is_lasting() { return :locked_out }
  if @answer is :too_large(_, _) | :invalid(_) { return :refused }
  :response(response) = @answer else return :may_pass
  match response.status {
    200 => :answered(response)
    429 | 503 if @wait is not none => :told_to_wait
    408 | 500..=599 => :may_pass
    401 => :locked_out
    else => :refused
  }
}

fn decode<T: Json + Owned>(response: web.Response) -> T {
  if response.truncated { fail Failure.unusable("the answer was too large") }
  json.decode<T>(response.body) catch e { fail Failure.unusable("the answer can't be read: {e}") }
}

// Gets a JSON document. After a failure that may pass, it tries again up to `retries` times, with a
// pause that starts at a second and doubles. Being told to wait doesn't use up a retry.
pub fn Connection.get<T: Json + Owned>(edit self, path: Url, retries: u8 = 4) -> T {
  // **A document only comes from a whole answer, with status 200, to the request for it.**
  claim before Connection.send(_, asked) { identical(asked, path) }
  claim if succeeds {
    last Connection.send returned attempt
      and attempt.answer is :response(response)
      and response.status == 200
      and not response.truncated
      and json.decode<T>(response.body) returns document
      and identical(result, document)
  }

  // **The tries aren't used up in a rush.** A request is only repeated after a second of quiet.
  claim before Connection.send(nms, _) {
    if Connection.send called {
      last Connection.send returned attempt and nms.pacer.quiet_until >= attempt.ended + 1s
    }
  }

  var waits = 0, failures = 0, pause = min_pause
  loop {
    invariant pause >= 1s

    attempt = @send(path)
    match attempt.outcome() {
      :answered(response) => return decode<T>(response)
      :refused => fail Failure.unusable(attempt.answer.describe())
      :locked_out => fail Failure.unavailable(attempt.answer.describe())
      :told_to_wait => {
        if waits == max_waits { fail Failure.unavailable("the API kept asking for waits") }
        waits += 1
        @pacer.keep_quiet(attempt.ended + min_pause)
      }
      :may_pass => {
        if failures == retries { fail Failure.unavailable(attempt.answer.describe()) }
        failures += 1
        @pacer.keep_quiet(attempt.ended + pause)
        pause *= 2
      }
    }
  }
}
