// Takes over from the last run on the store, and leaves a record for the next, so that together
// they keep to the API's limit and its waits. With no store, it does nothing.
import rate_limit { WindowLimit }
import tasks
import ./pacer { Pacer, is_cautious, provisional_limit }
import ./store { Pace, Stamp, Store }

// `inherited_window` is the one that the last run knew. It's dropped once this run has read the
// limit for itself.
pub type Handover {
  pub readonly store: read Store?,
  pub readonly inherited_window: Duration? = none,
  pub readonly earlier_run_ended: MonotonicTime? = none,
  has_sent: Bool = false,
}

pub fn Handover.new(store: read Store?) -> Handover {
  from store

  Handover { store }
}

// The API's window, as far as it's known. The pacer's is the same, except that it's never under a
// minute until this run has read the limit.
pub fn Handover.window(self, pacer: Pacer) -> Duration { @inherited_window else pacer.limit.per }

// ## Taking over

fn stay_quiet(edit pacer: Pacer, until: MonotonicTime, reason: LogLine) {
  claim pacer.quiet_until >= until

  now = Clock.monotonic()
  if until > max(now, pacer.quiet_until) { Log.line("staying quiet for {until - now}, {reason}") }
  pacer.keep_quiet(until)
}

// We don't know when in its last window an earlier run's requests were, so none of it is used.
fn Handover.outwait_earlier_run(self, edit pacer: Pacer) {
  claim if @earlier_run_ended is some(ended) { pacer.quiet_until >= ended + @window(pacer) }

  ended = @earlier_run_ended else return
  until = ended + @window(pacer)
  stay_quiet(edit pacer, until, "as an earlier run's requests count against the limit")
}

// Keeps the earlier run's wait, and leaves room for its requests. Its pace is `age` old at `now`.
fn Handover.follow(
  edit self,
  edit pacer: Pacer,
  sent: Size,
  earlier: Pace,
  is_same_api: Bool,
  age: Duration,
  now: MonotonicTime,
) {
  // **What's left of an earlier run's wait is kept.**
  claim pacer.quiet_until >= now + (earlier.wait - age)

  // **A window passes after its last request,** which may have been just now if it was killed.
  claim @earlier_run_ended == if earlier.is_running { now } else { now - age }
  claim if is_same_api
      and (earlier.is_running or earlier.has_sent)
      and @earlier_run_ended is some(ended) {
    pacer.quiet_until >= ended + earlier.window
  }

  claim pacer.limit == old pacer.limit or is_cautious(pacer.limit)

  stay_quiet(edit pacer, now + (earlier.wait - age), "to finish an earlier run's wait")
  @earlier_run_ended = if earlier.is_running { now } else { now - age }
  if is_same_api {
    limit = WindowLimit { ..provisional_limit, per: max(provisional_limit.per, earlier.window) }
    pacer = pacer.with_limit(limit, sent, now)
    @inherited_window = earlier.window
    if earlier.is_running or earlier.has_sent { @outwait_earlier_run(edit pacer) }
  }
}

// If the last run's record is lost, it's taken to have been killed just now, before it read the
// limit.
fn last_pace(store: Store, now: Stamp) -> Pace? {
  if store.pace() is some(recorded) { return recorded }
  if not store.was_used { return none }
  Pace {
    api_hash: store.api_hash,
    at: now,
    wait: 0s,
    window: provisional_limit.per,
    is_running: true,
  }
}

// `sent` is how many requests the pacer has counted.
pub fn Handover.begin(edit self, edit pacer: Pacer, sent: Size) {
  // **The last run's pace is followed,** before this one's replaces it.
  claim before Handover.record(_, _, is_running) {
    is_running
      and if last Store.pace returned some(earlier) {
        any Handover.follow(_, _, _, followed, _, _, _) returned _ { followed == earlier }
      }
  }

  // **So is the window that it knew,** if it asked the same API.
  claim if @store is some(open) and last Store.pace returned some(earlier) {
    if earlier.api_hash == open.api_hash { @window(pacer) == earlier.window }
  }

  claim pacer.limit == old pacer.limit or is_cautious(pacer.limit)
  claim if @store is not none { Store.pace called and Handover.record called }

  store = @store else return
  (stamp, now) = (Stamp.now(), Clock.monotonic())
  if last_pace(store, stamp) is some(earlier) {
    is_same_api = earlier.api_hash == store.api_hash
    @follow(edit pacer, sent, earlier, is_same_api, earlier.at.age_at(stamp), now)
  }

  // If this run can't leave its mark, there may have been others that couldn't.
  if not @record(pacer, is_running: true) and store.was_used {
    @earlier_run_ended = now
    @outwait_earlier_run(edit pacer)
  }
}

// The pacer now has the published limit, whose window may be longer than the last run knew.
pub fn Handover.learn_limit(edit self, edit pacer: Pacer) {
  @inherited_window = none
  @outwait_earlier_run(edit pacer)
  _ = @record(pacer, is_running: true)
}

// ## Handing on

// A request that couldn't connect is counted by the pacer, but wasn't sent.
pub fn Handover.note_request_sent(edit self) { @has_sent = true }

// Tells the next run on the store what it needs to know. Returns false if that failed.
pub fn Handover.record(self, pacer: Pacer, is_running: Bool) -> Bool {
  // **All that's left of a wait is recorded.**
  claim (Store.keep_pace called) == (@store is not none)
  claim before Store.keep_pace(_, pace) {
    pace.is_running == is_running
      and pace.window == @window(pacer)
      and pace.has_sent == @has_sent
      and (last Stamp.now returned stamp and pace.at == stamp)
      and any Clock.monotonic returned now { pace.wait >= pacer.quiet_until - now }
  }

  store = @store else return true
  wait = max(pacer.quiet_until - Clock.monotonic(), 0s)
  store.keep_pace(Pace {
    api_hash: store.api_hash,
    at: Stamp.now(),
    wait,
    window: @window(pacer),
    is_running,
    has_sent: @has_sent,
  })
}

// Tells the next run on the store that there will be no more requests.
pub fn Handover.finish(self, pacer: Pacer) {
  if @record(pacer, is_running: false) { return }

  // The next run may know nothing of this one, so it's kept out until that no longer matters.
  delay = max(pacer.quiet_until - Clock.monotonic(), @window(pacer))
  Log.line("holding the store for {delay}, as it has no record of this run's requests")
  _ = tasks.sleep(delay)
}
