// How one run keeps to the API's limit and its waits, and what it does when requests fail.
import server/scenarios { Peers, run_command }
import ../main { with_api }
import ./fake_api { FakeApi, Objection, chunked_twice, quick_api, too_many, two_lengths }
import ./fake_links { hill, north_links, three_hops, vale }
import ./runs { north, north_report, wet_day }

with scenarios, Peers = FakeApi {}

// The request for the limit counts too, so the fake checks these from its first request on.
test "the limit that's kept is the one that the API publishes" {
  (requests, window) = each((1, 1s), (1, 1h), (2, 7s), (100, 1h))
  with Peers = FakeApi { objections: [], requests, window } {
    with_api(() => {
      expect run_command(north).stdout == north_report

      // It isn't needlessly slow, either.
      windows = (Peers.arrivals.size - 1) / requests
      expect Peers.arrivals[Peers.arrivals.size - 1] - Peers.arrivals[0] < window * windows + 1s
    })
  }
}

// Another caller has used the limit up for the 900 ms after the first request for a history. The
// API rounds what's left of that down to whole seconds.
test "an API that's busy for under a second costs no links" {
  objections = [too_many(:all_for("levels", 900ms), "0")]
  with Peers = FakeApi { requests: 600, window: 60s, objections } {
    with_api(() => expect run_command(north).stdout == north_report)
    expect Peers.pauses() == [1]
  }
}

// Audits two links. The first request for `path` gets `status`, with a wait that isn't in seconds
// or a date. Returns the whole seconds from then to the next request.
fn seconds_of_quiet(path: Str, status: Int, window: Duration) -> Int {
  objections = [Objection { to: :next(path), status, headers: [("retry-after", "30s")] }]
  with Peers = FakeApi { links: [hill(), vale()], requests: 100, window, objections } {
    with_api(() => expect run_command(north).stdout.contains("2 audited, 0 flagged, 0 not audited"))
    Peers.pauses()[0]
  }
}

test "a wait that can't be read lasts a minute" {
  expect seconds_of_quiet("levels", 503, window: 5s) == 60
}

// The answer that gives the limit is the one that's read before the window is known.
test "a wait that can't be read lasts a window if that's longer, whichever request gets it" {
  (window, seconds) = each((5s, 60), (10m, 600))
  expect seconds_of_quiet(each("limit", "links", "levels"), 200, window) == seconds
}

test "a 429 whose headers contradict each other gets a minute's wait, and no answer a second's"
    with Peers = quick_api(three_hops()) {
  (objection, seconds) = each(
    (Objection { to: :next("levels"), headers: two_lengths }, 60),
    (Objection { to: :next("levels"), headers: chunked_twice }, 60),
    (Objection { to: :next("levels"), status: 0 }, 1),
  )
  (Peers.requests, Peers.window, Peers.objections) = (600, 60s, [objection])
  with_api(() => {
    run = run_command(wet_day)
    expect Peers.objected_to == [2] and Peers.pauses() == [seconds]
    expect run.stderr.contains("asked for a wait of 60s") == (seconds == 60)
    expect run.exit_code == 0 and run.stdout.contains("\nhill: 6.00 dB past")
    expect run.stdout.contains("Links: 3 audited, 1 flagged, 0 not audited")
  })
}

// The fake doesn't throttle here, as no program could keep a wait whose reply was lost. The
// simulation sends 429s of its own.
test "whatever fails, the report is right or says what it lacks"
    with Peers = FakeApi { objections: [] } {
  with_api(() => {
    run = simulate(() => run_command(north))
    if ["can't get the request limit", "can't list the links"].any(
      why => run.stderr.contains(why)
    ) {
      expect run.exit_code == 1 and run.stdout == ""
    } else if run.stderr.contains("the report was lost") {
      expect run.exit_code == 1 and north_report.starts_with(run.stdout)
    } else if run.exit_code is 137 | 143 {  // The simulation sent SIGKILL or SIGTERM.
      expect north_report.starts_with(run.stdout)
    } else if run.stdout.cut_text("Not audited").1 is some(names) {
      missing = north_links.map(link => link.name).filter(name => names.contains("\n  {name}: "))
      flagged = if missing.has("hill") or missing.has("vale") { 0 } else { 1 }
      counts = "{4 - missing.size} audited, {flagged} flagged, {missing.size} not audited"
      expect run.exit_code == 3 and run.stdout.contains(counts)
      expect run.stdout.contains("\nhill: 6.00 dB past") == (flagged == 1)
    } else {
      expect run.exit_code == 0 and run.stdout == north_report
    }
  })
}
