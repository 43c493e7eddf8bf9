// Sends requests to the management API, one at a time, within its limit and outside its waits.
import json { Json }
import rate_limit { WindowLimit }
import tasks
import web
import ./exchange
import ./handover { Handover }
import ./pacer { Pacer, provisional_limit }
import ./retry_after { Wait }
import ./store { Store }

// Why there's no answer to use. After `:unavailable`, other requests are likely to fail too.
pub type Failure = unavailable(Text) | unusable(Text)

pub fn Failure.reason(self) -> Str {
  match self {
    :unavailable(reason) | :unusable(reason) => reason
  }
}

// A request is given up after this many waits, so that one stuck link can't hold up the report for
// ever.
const max_waits = 50

// A request isn't repeated sooner than this. An API that rounds its wait down asks for one of 0 s,
// and asking again at once would use up all the waits before it was over.
const min_pause = 1s

// It can't be copied, as each copy would have the whole limit to itself.
pub unique type Connection {
  client: web.Client,
  pub readonly pacer: Pacer,
  pub readonly sent: Size = 0,
  unreadable_wait_began: MonotonicTime? = none,
  handover: Handover,
}
  // The client mustn't retry by itself, as the pacer wouldn't count that.
  claim @client.retry is none

  // **Requests are never paced by a shorter window than the API is known to have.**
  claim @pacer.limit.per >= @handover.window(@pacer)

  // **No wait is ever cut short.**
  claim every method { @pacer.quiet_until >= old @pacer.quiet_until }

  // **The limit stays as it was set,** and no request that was counted is forgotten.
  claim every method except [begin, set_limit] {
    @pacer.limit == old @pacer.limit
      and (old @pacer.ended).is_prefix_of(@pacer.ended)
      and @pacer.ended.size - (old @pacer.ended).size == @sent - old @sent
  }

pub fn Connection.new(site: web.Site, auth: web.Auth?, store: read Store? = none) -> Connection {
  from store
  claim result.pacer.limit == provisional_limit and result.sent == 0

  Connection {
    client: web.Client { site, auth },
    pacer: Pacer.new(provisional_limit),
    handover: Handover.new(store),
  }
}

// Takes over from the last run on the store. This has to come before the first request.
pub fn Connection.begin(edit self) {
  claim @pacer.limit == old @pacer.limit or pacer.is_cautious(@pacer.limit)

  // **What's taken over applies to this connection's own pacer.**
  claim if @handover.store is not none { Store.pace called and Handover.record called }
  claim every Handover.follow(_, _, _, earlier, is_same_api, age, now) returned _ {
    @pacer.quiet_until >= now + (earlier.wait - age)
      and if is_same_api { @pacer.limit.per >= earlier.window }
  }

  @handover.begin(edit @pacer, @sent)
}

// Tells the next run on the store that there will be no more requests.
pub fn Connection.finish(take self) { @handover.finish(@pacer) }

pub fn Connection.set_limit(edit self, limit: WindowLimit) {
  require limit.n >= 1
  claim @pacer.limit == limit and @sent == old @sent

  // **The earlier requests count against the new limit,** as if they had only just ended.
  claim @pacer.ended.size == min(@sent, limit.n)
  claim any Clock.monotonic returned now { @pacer.ended.all(end => end == now) }

  // **A wait that couldn't be read lasts a window of this limit,** though it came before it.
  claim if @unreadable_wait_began is some(began) { @pacer.quiet_until >= began + limit.per }

  // **So does the quiet after an earlier run,** which may have known a shorter window.
  claim if @handover.earlier_run_ended is some(ended) { @pacer.quiet_until >= ended + limit.per }

  @pacer = @pacer.with_limit(limit, @sent, Clock.monotonic())
  if @unreadable_wait_began is some(began) { @pacer.keep_quiet(began + limit.per) }
  @handover.learn_limit(edit @pacer)
}

fn announce_wait(wait: Duration) { Log.line("the API asked for a wait of {wait}") }

data Attempt { answer: web.SendResult, ended: MonotonicTime, wait: Wait? }

// Every request goes out here.
fn Connection.send(edit self, path: Url) -> Attempt {
  // **Each request is counted,** at a time that's read once it has ended.
  claim exchange.get.calls.size <= 1 and web.Http.send.calls.size <= 1
  claim @sent == old @sent + exchange.get.calls.size
  claim after exchange.get(_, _) returned _ { Pacer.count_request called }
  claim after exchange.get(_, _) returned _ {
    any Clock.monotonic returned now { @pacer.ended == old @pacer.ended + [now] }
  }

  claim before exchange.get(_, asked) { identical(asked, path) }

  // **The wait that the answer asks for is kept in full.**
  claim if succeeds {
    last exchange.get returned reply
      and identical(result.answer, reply.answer)
      and any Clock.now returned today {
        result.wait == retry_after.asked_wait(reply, @pacer.limit.per, today)
      }
  }

  claim if succeeds {
    last Pacer.count_request(_, now) returned _ and result.ended == now
  }

  claim if succeeds and result.wait is some(wait) {
    @pacer.quiet_until >= result.ended + wait.length
  }

  // **It's recorded for the next run** before it's announced.
  claim before Handover.record(_, recorded, is_running) {
    is_running
      and (last Pacer.count_request(_, now) returned _
        and last retry_after.asked_wait returned some(wait)
        and recorded.quiet_until >= now + wait.length)
  }

  claim if succeeds and result.wait is not none { Handover.record called }
  claim before announce_wait(_) { Handover.record returned _ }

  // **A request only goes out if the clock has just shown that the pacer allows it.**
  claim before exchange.get(_, _) {
    last Pacer.delay(_, now) returned none and now >= old @pacer.quiet_until
  }

  claim before exchange.get(_, _) {
    any Clock.monotonic returned now { (old @pacer).allows(now) }
  }

  while @pacer.delay(Clock.monotonic()) is some(delay) {
    if tasks.sleep(delay) is not :woke { fail Failure.unavailable("the audit was interrupted") }
  }

  reply = exchange.get(@client, path)
  now = Clock.monotonic()
  @pacer.count_request(now)
  @sent += 1
  if reply.answer is not :not_sent(_) { @handover.note_request_sent() }

  asked = retry_after.asked_wait(reply, @pacer.limit.per, Clock.now())
  if asked is some(wait) {
    if wait.has_unreadable_part { @unreadable_wait_began = now }
    @pacer.keep_quiet(now + wait.length)
    _ = @handover.record(@pacer, is_running: true)
    announce_wait(wait.length)
  }

  Attempt { answer: reply.answer, ended: now, wait: asked }
}

type Outcome = answered(read web.Response) | told_to_wait | may_pass | locked_out | refused

fn Attempt.outcome(self) -> Outcome {
  if @answer is :not_sent(cause) and cause.is_lasting() { return :locked_out }
  if @answer is :too_large(_, _) | :invalid(_) { return :refused }
  :response(response) = @answer else return :may_pass
  match response.status {
    200 => :answered(response)
    429 | 503 if @wait is not none => :told_to_wait
    408 | 500..=599 => :may_pass
    401 => :locked_out
    else => :refused
  }
}

fn decode<T: Json + Owned>(response: web.Response) -> T {
  if response.truncated { fail Failure.unusable("the answer was too large") }
  json.decode<T>(response.body) catch e { fail Failure.unusable("the answer can't be read: {e}") }
}

// Gets a JSON document. After a failure that may pass, it tries again up to `retries` times, with a
// pause that starts at a second and doubles. Being told to wait doesn't use up a retry.
pub fn Connection.get<T: Json + Owned>(edit self, path: Url, retries: u8 = 4) -> T {
  // **A document only comes from a whole answer, with status 200, to the request for it.**
  claim before Connection.send(_, asked) { identical(asked, path) }
  claim if succeeds {
    last Connection.send returned attempt
      and attempt.answer is :response(response)
      and response.status == 200
      and not response.truncated
      and json.decode<T>(response.body) returns document
      and identical(result, document)
  }

  // **The tries aren't used up in a rush.** A request is only repeated after a second of quiet.
  claim before Connection.send(sender, _) {
    if Connection.send called {
      last Connection.send returned attempt and sender.pacer.quiet_until >= attempt.ended + 1s
    }
  }

  var waits = 0, failures = 0, pause = min_pause
  loop {
    invariant pause >= 1s

    attempt = @send(path)
    match attempt.outcome() {
      :answered(response) => return decode<T>(response)
      :refused => fail Failure.unusable(attempt.answer.describe())
      :locked_out => fail Failure.unavailable(attempt.answer.describe())
      :told_to_wait => {
        if waits == max_waits { fail Failure.unavailable("the API kept asking for waits") }
        waits += 1
        @pacer.keep_quiet(attempt.ended + min_pause)
      }
      :may_pass => {
        if failures == retries { fail Failure.unavailable(attempt.answer.describe()) }
        failures += 1
        @pacer.keep_quiet(attempt.ended + pause)
        pause *= 2
      }
    }
  }
}
