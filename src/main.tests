// These tests run the real main against a fake management API, on a simulated network and clock.
import codec
import sha256
import tasks
import server/scenarios {
  Behavior, CommandResult, FakeResponse, PeerRequest, PeerResponse, Peers, becomes_true, checkpoint,
  count_writes_containing, current_failure, main_host, move_clock, peer_address, power_loss,
  read_file, read_file_bytes, remove_file, run_command, set_disk_fault, set_peer, set_peer_behavior,
  set_peer_deadline, start_command, wait, write_file,
}
import ./end_to_end/fake_api {
  FakeApi, chunked_twice, levels_page, links_page, quick_api, too_many, two_lengths,
}
import ./end_to_end/fake_links {
  FakeLink, FakeReading, Flaw, dry_hops, hill, north_links, november, numbered, patchy_pair, polled,
  quarter_hour, rainy_pair, steady, three_hops, vale, with_dip,
}

with scenarios

with Peers = FakeApi {}

fn with_api(scene: fn()) {
  variables: [Str] = ["NMS_URL={peer_address("nms")}", "NMS_TOKEN=placeholder-token"]
  scenarios.run(main, autostart: false, settings: variables, scene)
}

const north = "--region north --from 2026-11-01 --to 2026-11-02"

const north_report = """
  Fade margin audit of north, 2026-11-01 to 2026-11-02, with neighbours within 10 km
  Links: 4 audited, 1 flagged, 0 not audited
  Fades past the margin: 1 flagged, 2 left out as no neighbour shared them

  hill: 6.00 dB past its margin of 30.00 dB
    clear sky -40.00 dBm, 1 fade flagged
    36.00 dB, 2026-11-02T01:15:00Z to 2026-11-02T01:15:00Z
      shared by vale, 1.113 km away: 8.00 dB, 2026-11-02T01:15:00Z to 2026-11-02T01:15:00Z

  """

test "the shared fade is flagged, and the lone and the distant ones aren't" {
  with_api(() => {
    run = run_command(north)
    expect run.stdout == north_report and run.exit_code == 0
    expect run.stderr.contains("the API asked for a wait of 25s")
  })
}

test "the radius and the threshold decide what corroborates" {
  (option, flagged) = each(("--radius 60", 2), ("--radius 1.1", 0), ("--threshold 8", 0))
  with_api(
    () => expect run_command("{north} {option}").stdout.contains("4 audited, {flagged} flagged")
  )
}

// The depths of the events that a report lists.
fn listed_depths(report: Str) -> List<Text> {
  report.lines().filter_map(line => {
    (depth, rest) = line.trim().cut_text(" dB, ")
    if rest is not none and depth.to_float() is not none { Text(depth) } else { none }
  })
}

// Hill's first two faded samples are 30 minutes apart, and its next two are 45.
const showery: List<FakeLink> = [
  FakeLink {
    name: "hill",
    lat: "50.00",
    readings: polled([31, none, 34, 0, 35, none, none, 32, 0, 33, 0, 0, 0, 0]),
  },
  FakeLink {
    name: "vale",
    lat: "50.01",
    readings: polled(List.filled(10, some(8)) + List.filled(11, some(0))),
  },
]

test "--max-gap decides where a fade ends, and --worst how many are listed"
    with Peers = FakeApi { links: showery } {
  (options, flagged, depths) = each(
    ("", 4, "35.00 34.00 33.00"),
    ("--worst 1", 4, "35.00"),
    ("--worst 9", 4, "35.00 34.00 33.00 32.00"),
    ("--worst 9 --max-gap 29m", 5, "35.00 34.00 33.00 32.00 31.00"),
    ("--worst 9 --max-gap 44m", 4, "35.00 34.00 33.00 32.00"),
    ("--worst 9 --max-gap 45m", 3, "35.00 34.00 33.00"),
  )
  with_api(() => {
    run = run_command("{north} {options}")
    expect run.exit_code == 0 and run.stdout.contains("dBm, {flagged} fades flagged")
    expect listed_depths(run.stdout).join(" ") == depths
  })
}

test "the span is from the start of its first day to the end of its last" {
  (days, quarter, flagged) = each(
    ("--from 2026-11-02 --to 2026-11-02", 95, 1),
    ("--from 2026-11-02 --to 2026-11-02", 96, 0),
    ("--from 2026-11-03 --to 2026-11-03", 95, 0),
    ("--from 2026-11-03 --to 2026-11-03", 96, 1),
  )
  readings = polled(List.filled_by(100, n => some(if n == quarter { 35 } else { 0 })))
  links = [
    FakeLink { name: "a", lat: "50", readings },
    FakeLink { name: "b", lat: "50.01", margin: 40, readings },
  ]
  with Peers = FakeApi { links } {
    with_api(() => {
      expect run_command("--region north {days}").stdout.contains("2 audited, {flagged} flagged")
    })
  }
}

test "links whose history can't be had are named, and the exit code is 3" {
  with_api(() => {
    set_peer_behavior("nms", Behavior { path: "/levels", response: :status(404) })
    run = run_command(north)
    expect run.exit_code == 3 and run.stdout.contains("0 audited, 0 flagged, 4 not audited")
    expect north_links.all(link => run.stdout.contains("\n  {link.name}: "))
  })
}

test "with no limit or no links, there's no report" {
  (arguments, message) = each(
    ("NMS_TOKEN=wrong {north}", "can't get the request limit"),
    (Text("--region nowhere --from 2026-11-01 --to 2026-11-02"), "has no links"),
  )
  with_api(() => {
    run = run_command(arguments)
    expect run.exit_code == 1 and run.stdout == "" and run.stderr.contains(message)
  })
}

test "NMS_URL is needed, and NMS_TOKEN is only sent if it's set" {
  scenarios.run(main, autostart: false, () => {
    unset = run_command(north)
    expect unset.exit_code == 2 and unset.stderr.contains("NMS_URL isn't set")

    anonymous = run_command("NMS_URL={peer_address("nms")} {north}")
    expect anonymous.exit_code == 1 and anonymous.stderr.contains("401")
  })
}

// The request for the limit counts too, so the fake checks these from its first request on.
test "the limit that's kept is the one that the API publishes" {
  (requests, window) = each((1, 1s), (1, 1h), (2, 7s), (100, 1h))
  with Peers = FakeApi { throttles: false, requests, window } {
    with_api(() => {
      expect run_command(north).stdout == north_report

      // It isn't needlessly slow, either.
      windows = (Peers.arrivals.size - 1) / requests
      expect Peers.arrivals[Peers.arrivals.size - 1] - Peers.arrivals[0] < window * windows + 1s
    })
  }
}

// Another caller has used the limit up for the 900 ms after the first request for a history. The
// API rounds what's left of that down to whole seconds.
shared type BrieflyBusy { since: MonotonicTime? = none }

BrieflyBusy is Peers {
  fn respond(edit self, request: PeerRequest) -> FakeResponse {
    if request.route is ["GET", "limit"] {
      return FakeResponse { body: `{"requests":600,"window_seconds":60}` }
    }

    if request.route is ["GET", "links"] { return links_page(north_links, request) }
    since = @since else Clock.monotonic()
    @since = since
    if Clock.monotonic() - since >= 900ms { return levels_page(north_links, request) }
    FakeResponse { status: 429, headers: [("retry-after", "0")] }
  }
}

test "an API that's busy for under a second costs no links" with Peers = BrieflyBusy {} {
  with_api(() => expect run_command(north).stdout == north_report)
}

// The first request for `path` gets `status`, with a wait that isn't in seconds or a date.
shared type VaguelyBusy {
  path: Text,
  status: Int,
  window: Duration,
  arrivals: List<MonotonicTime> = [],
  asked_at: Size? = none,  // A position in `arrivals`.
}

VaguelyBusy is Peers {
  fn respond(edit self, request: PeerRequest) -> FakeResponse {
    @arrivals.push(Clock.monotonic())
    answer = match request.route {
      ["GET", "limit"] => FakeResponse {
        body: "\{\"requests\":100,\"window_seconds\":{@window.seconds()}\}",
      }
      ["GET", "links"] => links_page([hill(), vale()], request)
      else => levels_page([hill(), vale()], request)
    }

    if request.route[1] != @path or @asked_at is not none { return answer }
    @asked_at = @arrivals.size - 1
    FakeResponse { ..answer, status: @status, headers: [("retry-after", "30s")] }
  }
}

// Audits two links, and returns the whole seconds from the wait to the next request.
fn seconds_of_quiet(path: Str, status: Int, window: Duration) -> Int {
  with Peers = VaguelyBusy { path, status, window } {
    with_api(() => expect run_command(north).stdout.contains("2 audited, 0 flagged, 0 not audited"))
    asked = Peers.asked_at else panic("the wait was asked for")
    (Peers.arrivals[asked + 1] - Peers.arrivals[asked]).seconds()
  }
}

test "a wait that can't be read lasts a minute" {
  expect seconds_of_quiet("levels", 503, window: 5s) == 60
}

// The answer that gives the limit is the one that's read before the window is known.
test "a wait that can't be read lasts a window if that's longer, whichever request gets it" {
  (window, seconds) = each((5s, 60), (10m, 600))
  expect seconds_of_quiet(each("limit", "links", "levels"), 200, window) == seconds
}

test "a wrong option or setting is refused before any request" {
  with_api(() => {
    for wrong in ["--radius -1", "--threshold -1", "--worst 0", "--max-gap -1m"] {
      expect run_command("{north} {wrong}").exit_code == 2
    }

    expect run_command("--region north --from 2026-11-02 --to 2026-11-01").exit_code == 2
    expect run_command("NMS_URL=nonsense {north}").exit_code == 2
    expect Peers.arrivals.is_empty()
  })
}

// The fake doesn't throttle here, as no program could keep a wait whose reply was lost. The
// simulation sends 429s of its own.
test "whatever fails, the report is right or says what it lacks"
    with Peers = FakeApi { throttles: false } {
  with_api(() => {
    run = simulate(() => run_command(north))
    if ["can't get the request limit", "can't list the links"].any(
      why => run.stderr.contains(why)
    ) {
      expect run.exit_code == 1 and run.stdout == ""
    } else if run.stderr.contains("the report was lost") {
      expect run.exit_code == 1 and north_report.starts_with(run.stdout)
    } else if run.exit_code is 137 | 143 {  // The simulation sent SIGKILL or SIGTERM.
      expect north_report.starts_with(run.stdout)
    } else if run.stdout.cut_text("Not audited").1 is some(names) {
      missing = north_links.map(link => link.name).filter(name => names.contains("\n  {name}: "))
      flagged = if missing.has("hill") or missing.has("vale") { 0 } else { 1 }
      counts = "{4 - missing.size} audited, {flagged} flagged, {missing.size} not audited"
      expect run.exit_code == 3 and run.stdout.contains(counts)
      expect run.stdout.contains("\nhill: 6.00 dB past") == (flagged == 1)
    } else {
      expect run.exit_code == 0 and run.stdout == north_report
    }
  })
}

// ## Outages and witnesses

// Audits the first `days` of November, which has to succeed. Returns the report after its title,
// and the link of each query.
fn audit_of(links: [FakeLink], days: Int, options: Str) -> (Text, List<Text>) {
  var lines = "", asked = List<Text>()
  with Peers = FakeApi { links } {
    with_api(() => {
      run = run_command(
        "--region north --from 2026-11-01 --to 2026-11-{days.zero_pad(2)} {options}"
      )
      expect run.exit_code == 0
      lines = run.stdout.cut('\n').1 else panic("there's a title")
      asked = Peers.queries.map(query => Text(query.cut(' ').0))
    })
  }

  (lines, asked)
}

fn report_on(links: [FakeLink], days: Int = 1, options: Str = "") -> Text {
  audit_of(links, days, options).0
}

test "a link that lost its signal in a fade is named, but not flagged" {
  outage = hill()
    .reads("01:00:00", -60)
    .reads("01:15:00", none)
    .reads("01:30:00", none)
    .reads("01:45:00", -55)
    .reads("12:00:00", none)
  expect report_on([outage, vale().reads("01:15:00", -48)]) == """
    Links: 2 audited, 0 flagged, 0 not audited
    Fades past the margin: 0 flagged, 0 left out as no neighbour shared them

    Check by hand, as these may have faded deeper than they show:
      hill: 2 null readings in or near a fade, the first at 2026-11-01T01:15:00Z

    """
}

test "a count of nulls is written in plain digits, however large" {
  first = november(1, "01:00:01")
  var outage = hill().reads("01:00:00", -60)
  outage.readings.append(List.filled_by(1000, n => FakeReading {
    at: first + 100ms * n,
    drop: none,
  }))

  expect report_on([outage]).contains("hill: 1000 null readings in or near a fade")
}

test "a link with levels on fewer than half of the days is named" {
  var silent = hill()
  silent.readings.truncate(1)
  expect report_on([silent, vale(days: 15)], days: 30) == """
    Links: 2 audited, 0 flagged, 0 not audited
    Fades past the margin: 0 flagged, 0 left out as no neighbour shared them

    Check by hand, as these may have faded deeper than they show:
      hill: levels on only 1 of 30 days

    """
}

test "links to check by hand come between the flagged and the unaudited, and still corroborate" {
  links = [
    FakeLink { name: "mill", lat: "50.02", readings: [] },
    vale().reads("01:15:00", -48),
    hill().reads("01:15:00", -76).reads("01:30:00", none),
  ]
  with Peers = FakeApi { links } {
    with_api(() => {
      run = run_command("--region north --from 2026-11-01 --to 2026-11-03")
      expect run.exit_code == 3 and run.stdout.contains("2 audited, 1 flagged, 1 not audited")
      expect run.stdout.cut_text("    shared by ").1 == """
        vale, 1.113 km away: 8.00 dB, 2026-11-01T01:15:00Z to 2026-11-01T01:15:00Z

        Check by hand, as these may have faded deeper than they show:
          vale: levels on only 1 of 3 days
          hill: 1 null reading in or near a fade, the first at 2026-11-01T01:30:00Z
          hill: levels on only 1 of 3 days

        Not audited, so these can't corroborate their neighbours either:
          mill: it has no readings in this span

        """
    })
  }
}

test "links that are polled a second apart share a short fade" {
  late = vale().reads("01:15:00", -48).polled_later(1s)
  expect report_on([hill().reads("01:15:00", -76), late]) == """
    Links: 2 audited, 1 flagged, 0 not audited
    Fades past the margin: 1 flagged, 0 left out as no neighbour shared them

    hill: 6.00 dB past its margin of 30.00 dB
      clear sky -40.00 dBm, 1 fade flagged
      36.00 dB, 2026-11-01T01:15:00Z to 2026-11-01T01:15:00Z
        shared by vale, 1.113 km away: 8.00 dB, 2026-11-01T01:15:01Z to 2026-11-01T01:15:01Z

    """
}

test "a fade that begins as its neighbour is seen to be clear isn't shared" {
  expect report_on([hill().reads("01:15:00", -76), vale().reads("01:30:00", -48)])
    .contains("margin: 0 flagged, 1 left out")
}

test "a fade runs on for --max-gap at most, and keeps its last sample even if that's 0" {
  (lag, max_gap, flagged) = each((5m - 1ms, "5m", 1), (5m, "5m", 0), (0s, "0s", 1), (1ms, "0s", 0))
  deep = hill().reads("01:15:00", -76)
  shallow = vale().reads("01:15:00", -48)
  links = each([deep, shallow.polled_later(lag)], [deep.polled_later(lag), shallow])
  expect report_on(links, options: "--max-gap {max_gap}").contains("2 audited, {flagged} flagged")
}

test "a link's other direction doesn't corroborate it" {
  forth = hill().reads("01:15:00", -76)
  back = FakeLink { ..forth, name: "hill-back", lons: ("8.02", "8") }
  expect report_on([forth, back]).contains("margin: 0 flagged, 2 left out")

  report = report_on([forth, back, vale().reads("01:15:00", -48)])
  expect report.contains("3 audited, 2 flagged") and report.contains("2 flagged, 0 left out")
  expect report.count("shared by") == 2 and report.count("shared by vale,") == 2
}

test "a link that has only one of the same ends, or nearly the same two, does corroborate" {
  forth = hill().reads("01:15:00", -76)
  (a, b) = each(("8", "8.03"), ("8.02", "8.03"), ("8.02", "8.000000000001"))
  expect report_on([forth, FakeLink { ..forth, name: "spur", lons: (a, b) }])
    .contains("2 flagged, 0 left out")
}

test "a neighbour is shown with its deepest fade that can be rain, and a lasting drop can be flagged" {
  var lowered = FakeLink { ..vale(days: 4), margin: 8 }
  for edit reading in lowered.readings[..100] { reading.drop = 9 }
  links = [
    hill(days: 4)
      .reads("00:45:00", -76, day: 2)
      .reads("01:00:00", -76, day: 2)
      .reads("01:15:00", -76, day: 2),
    lowered.reads("01:15:00", -44, day: 2),
  ]
  report = report_on(links, days: 4)
  expect report.contains("shared by vale, 1.113 km away: 4.00 dB, 2026-11-02T01:15:00Z")
  expect report.contains("\nvale: 1.00 dB past its margin")
}

test "a drop that lasts for over 24 hours corroborates nothing" {
  (since, totals) =
    each(("01:00:00", "0 flagged, 1 left out"), ("01:15:00", "1 flagged, 0 left out"))
  var lowered = vale(days: 10)
  for edit reading in lowered.readings {
    if november(8, since) <= reading.at <= november(9, "01:15:00") { reading.drop = 5 }
  }

  links = [hill(days: 10).reads("01:15:00", -76, day: 9), lowered]
  expect report_on(links, days: 10).contains("margin: {totals}")
}

test "a fade that's no deeper than the threshold corroborates nothing, but can be flagged" {
  unplanned = FakeLink { ..vale().reads("01:15:00", -40.1), margin: 0 }
  expect report_on([hill().reads("01:15:00", -76), unplanned]) == """
    Links: 2 audited, 1 flagged, 0 not audited
    Fades past the margin: 1 flagged, 1 left out as no neighbour shared them

    vale: 0.10 dB past its margin of 0.00 dB
      clear sky -40.00 dBm, 1 fade flagged
      0.10 dB, 2026-11-01T01:15:00Z to 2026-11-01T01:15:00Z
        shared by hill, 1.113 km away: 36.00 dB, 2026-11-01T01:15:00Z to 2026-11-01T01:15:00Z

    """
}

// ## Lost links

// `fetched` has the link of each request for levels, and `doubted` and `skipped` have the lines of
// the report's last two sections.
data Fetching {
  exit_code: Int,
  totals: Text,
  fetched: List<Text>,
  doubted: List<Text>,
  skipped: List<Text>,
}

// Audits links from L01 on, whose levels answer with `statuses`. Each has levels on one day of
// three, so that the report names those that it audited. If there are any positions in `kept`, an
// earlier run has put those links in a store.
fn fetch_with(statuses: [Int], kept: [Int] = []) -> Fetching {
  links = List.filled_by(statuses.size, i => {
    FakeLink { name: numbered(i + 1), lat: "50", readings: polled([0]), status: statuses[i] }
  })

  arguments = if kept.is_empty() { days_of_november(1, 3) } else { stored(1, 3) }
  var outcome: Fetching? = none
  with Peers = FakeApi { links: kept.map(i => FakeLink { ..links[i], status: 200 }) } {
    with_api(() => {
      if not kept.is_empty() {
        expect run_command(arguments).exit_code == 0
        Peers.fetched = []
      }

      Peers.links = links
      run = run_command(arguments)
      (audited, skipped) = run.stdout.cut_text("Not audited")
      outcome = Fetching {
        exit_code: run.exit_code,
        totals: run.stdout.lines()[1],
        fetched: Peers.fetched,
        doubted: link_lines(audited),
        skipped: link_lines(skipped else ""),
      }
    })
  }

  outcome else panic("the command ran")
}

fn link_lines(section: Str) -> List<Text> {
  section.lines().filter(line => line.starts_with("  L")).map(line => Text(line.trim()))
}

test "a dead site's ten radios don't end the audit" {
  run = fetch_with(List.filled(10, 500) + List.filled(5, 200))
  expect run.exit_code == 3 and run.totals == "Links: 5 audited, 0 flagged, 10 not audited"
}

test "if the last link is lost too, no more are asked for" {
  run = fetch_with(List.filled(15, 500))
  expect run.fetched
    == ([1, 2, 3, 4, 5, 6, 7, 8, 9, 10, 15].flat_map(n => List.filled(5, numbered(n))))
  expect run.exit_code == 3
    and run.skipped == List.filled_by(15, i => {
      reason = if 10 <= i < 14 {
        "not asked for, as the API had stopped answering"
      } else {
        "answered 500"
      }

      "{numbered(i + 1)}: {reason}"
    })
}

test "a link that's in the store is judged after the API is given up, and isn't the last one tried" {
  run = fetch_with(List.filled(15, 401), kept: [11, 14])
  expect run.fetched == [1, 2, 3, 4, 5, 6, 7, 8, 9, 10, 14].map(n => numbered(n))
  expect run.doubted == ["L12: levels on only 1 of 3 days", "L15: levels on only 1 of 3 days"]
  expect run.skipped.count(line => line.contains("not asked for")) == 2
}

test "a link that's in the store breaks a row of lost links" {
  expect fetch_with(List.filled(19, 401), kept: [9]).fetched.size == 18
}

// A link that's `kept` is in the store, though the API has lost it since.
table Answer | status: Int | tries: Int | is_lost: Bool {
  levels     | 200         | 1          | false
  missing    | 404         | 1          | false
  locked     | 401         | 1          | true
  broken     | 500         | 5          | true
  kept       | 401         | 0          | false
}

// How many links in a row get the same answer.
table Stretch | size: Int {
  one         | 1
  nine        | 9
  ten         | 10
  eleven      | 11
}

type Stretches = List<(Answer, Stretch)> where 1 <= it.size <= 5

// The positions of the links that are asked for or judged from the store, in turn.
fn model_turns(answers: [Answer]) -> List<Int> {
  var waiting = List.filled_by(answers.size, i => Int(i)), turns = List<Int>(), counted_from = 0
  while not waiting.is_empty() {
    turns.push(waiting.remove(0))
    if turns[counted_from..].last_items(10).count(i => answers[i].is_lost) == 10
        and waiting.find_last_where(i => answers[i] is not :kept) is some(at) {
      last = waiting.remove(at)
      turns.push(last)
      if answers[last].is_lost { return turns + waiting.filter(i => answers[i] is :kept) }
      counted_from = turns.size
    }
  }

  turns
}

test "whichever links are lost, each is fetched once at most, and the report keeps the API's order" (
  stretches: Stretches,
) {
  answers = stretches.flat_map(((answer, stretch)) => List.filled(stretch.size, answer))
  turns = model_turns(answers)
  var doubted = List<Text>(), skipped = List<Text>()
  for i, answer in answers {
    if not turns.has(i) {
      skipped.push("{numbered(i + 1)}: not asked for, as the API had stopped answering")
    } else if answer is :levels | :kept {
      doubted.push("{numbered(i + 1)}: levels on only 1 of 3 days")
    } else {
      skipped.push("{numbered(i + 1)}: answered {answer.status}")
    }
  }

  kept = List.filled_by(answers.size, i => Int(i)).filter(i => answers[i] is :kept)
  expect fetch_with(answers.map(answer => answer.status), kept) == Fetching {
    exit_code: if skipped.is_empty() { 0 } else { 3 },
    totals: "Links: {doubted.size} audited, 0 flagged, {skipped.size} not audited",
    fetched: turns.flat_map(i => List.filled(answers[i].tries, numbered(i + 1))),
    doubted,
    skipped,
  }
}

// ## The whole report, against a model

// There are few places, margins and levels, so that ties, overlaps and silences are common.
table Poll | drop: Int? {
  clear    | 0
  fine     | 0
  haze     | 3
  drizzle  | 5
  rain     | 30
  storm    | 35
  null     | none
  missed   | none  // It has no reading at all.
}

fn Poll.reading(self, at: Moment) -> FakeReading? {
  if self is :missed { return none }
  FakeReading { at, drop: @drop.map(drop => Decibels(drop)) }
}

table Design | margin: Int {
  thin       | 2
  usual      | 30
}

// Sites are a hundredth of a degree apart. Their distances were worked out separately, with each
// place in whole metres, and rounded up.
type Site = Int where 0 <= it <= 2
const site_distances: [Str] = ["0.000", "1.113", "2.226"]

// A clear level or a null, in the first or the last second of a day of November.
data DayEdge { day: Int, is_late: Bool, is_null: Bool } where 1 <= day <= 7

fn DayEdge.reading(self) -> FakeReading {
  at = november(@day, if @is_late { "23:59:59" } else { "00:00:00" })
  FakeReading { at, drop: if @is_null { none } else { 0 } }
}

table Pace    | interval: Duration | extra_days: Int {
  often       | 15m                | 0
  twice_daily | 12h                | 10
}

// How long after the others a link is polled.
type Stagger = in_step | slightly | nearly_whole

fn Stagger.lag(self, interval: Duration) -> Duration {
  match self {
    :in_step => 0s
    :slightly => 1s
    :nearly_whole => interval - 1s
  }
}

// The last is a hair's breadth from the others, so only its entry tells it apart.
table Route | lons: (Str, Str)        | path: Int {
  eastward  | ("8", "8.02")           | 1
  westward  | ("8.020", "8.0")        | 1
  beside    | ("8", "8.020000000001") | 2
}

data Drawn {
  site: Site,
  route: Route,
  design: Design,
  stagger: Stagger,
  polls: [Poll; 8],
  edges: List<DayEdge>,
}

type Region = List<Drawn> where 1 <= it.size <= 5
type Pick = Int where 0 <= it <= 4
type Days = Int where 2 <= it <= 6
type Intervals = Int where 0 <= it <= 2
type Listed = Int where 1 <= it <= 3

// A null that's listed out of order. It's at one of the polls, or a second before or after it.
data StrayNull { poll: Int, seconds: Int } where -2 <= poll <= 10 and -1 <= seconds <= 1

// The times of a fade's first and last samples.
data ModelFade { first: Moment, last: Moment, depth: Decibels }

// Whether the link's fade is still going at `at`, as far as sharing it goes.
fn ModelFade.is_on(self, at: Moment, link: FakeLink, max_gap: Duration) -> Bool {
  if at <= @last { return @first <= at }
  at - @last < max_gap
    and not link.readings.any(reading => reading.drop is not none and @last < reading.at <= at)
}

// The links that were drawn, with their fades and the options that decide what's shared.
data Model {
  region: Region,
  links: List<FakeLink>,
  fades: List<List<ModelFade>>,
  chosen: List<Int>,  // Positions, in order.
  reach: Site,
  threshold: Decibels,
  max_gap: Duration,
}

// A fraction of a second has no zeros at its end.
fn printed(at: Moment) -> Text {
  "{at}".replace("0Z", "Z").replace("0Z", "Z").replace(".0Z", "Z")
}

fn ModelFade.line(self) -> Text { "{@depth} dB, {printed(@first)} to {printed(@last)}" }

// The link has to be clear for most of the time, so that its median is -40 dBm, and its levels have
// to be in order of time.
fn model_fades(link: FakeLink, threshold: Int, max_gap: Duration) -> List<ModelFade> {
  var fades = List<ModelFade>()
  for reading in link.readings {
    drop = reading.drop else continue
    if drop <= Decibels(threshold) and drop <= Decibels(link.margin) { continue }
    if edit fades.last() is some(fade)
        and reading.at - fade.last <= max_gap
        and not link.readings.any(
          other => other.drop is not none and fade.last < other.at < reading.at
        ) {
      fade = ModelFade { first: fade.first, last: reading.at, depth: max(fade.depth, drop) }
    } else {
      fades.push(ModelFade { first: reading.at, last: reading.at, depth: drop })
    }
  }

  fades
}

fn Model.are_neighbours(self, own: Int, other: Int) -> Bool {
  apart = (@region[other].site - @region[own].site).abs()
  apart <= @reach and (apart > 0 or @region[other].route.path != @region[own].route.path)
}

// Whether the report can depend on the levels of the link at `other`.
fn Model.needs(self, other: Int) -> Bool {
  @chosen.has(other) or @chosen.any(own => {
    @are_neighbours(own, other)
      and @fades[own].any(fade => fade.depth > Decibels(@links[own].margin))
  })
}

// The lines that name the neighbours that shared a fade of the link at `own`.
fn Model.witnesses(self, own: Int, fade: ModelFade) -> List<Text> {
  var lines = List<Text>()
  for apart in 0..=@reach {
    for other in 0..@region.size {
      if (@region[other].site - @region[own].site).abs() != apart { continue }
      if not @are_neighbours(own, other) { continue }
      rain = @fades[other].filter(
        theirs => theirs.depth > @threshold and theirs.last <= theirs.first + 24h
      )
      shared = rain.filter(theirs => {
        [fade.first, theirs.first].any(at => {
          fade.is_on(at, @links[own], @max_gap) and theirs.is_on(at, @links[other], @max_gap)
        })
      })

      deepest = shared.sorted_by(theirs => -theirs.depth).first() else continue
      lines.push("    shared by link{other}, {site_distances[apart]} km away: {deepest.line()}\n")
    }
  }

  lines
}

// When each silence in or beside a fade began, in the first `days` of November.
fn model_silences(link: FakeLink, fades: [ModelFade], days: Int) -> List<Moment> {
  (start, end) = (november(1, "00:00:00"), november(days + 1, "00:00:00"))
  times = Set.of(link.readings.map(reading => reading.at)).keys().filter(at => start <= at < end)
  steps = times.filter_map(at => (try times.filter(later => later > at).min()) - at)
  interval =
    steps.filter(step => steps.count(other => other <= step) * 2 >= steps.size).min() else return []
  faded = times.filter(at => {
    link.readings.any(reading => reading.at == at and reading.drop is not none)
      and fades.any(fade => fade.first <= at <= fade.last)
  })

  Set.of(times + [start]).keys().filter(from => {
    to = times.filter(later => later > from).min() else end
    (to - from).float_seconds() > 1.5 * interval.float_seconds()
      and (faded.has(from) or faded.has(to))
  })
}

// The lines that ask for a link to be checked by hand.
fn model_doubts(link: FakeLink, fades: [ModelFade], max_gap: Duration, days: Int) -> Text {
  nulls = Set.of(link.readings.map(reading => reading.at)).keys().filter(at => {
    link.readings.all(reading => reading.at != at or reading.drop is none)
      and fades.any(fade => fade.first - max_gap <= at <= fade.last + max_gap)
  })

  var lines = "", heard = 0
  if nulls.min() is some(first) {
    noun = if nulls.size == 1 { "reading" } else { "readings" }
    lines += "  {link.name}: {nulls.size} null {noun} in or near a fade, the first at {printed(first)}\n"
  }

  silences = model_silences(link, fades, days)
  if silences.min() is some(first) {
    noun = if silences.size == 1 { "silence" } else { "silences" }
    lines += "  {link.name}: {silences.size} {noun} in or beside a fade, the first from {printed(first)}\n"
  }

  levels = link.readings.filter(reading => reading.drop is not none)
  for day in 1..=days {
    if levels.any(level => printed(level.at).starts_with("2026-11-{day.zero_pad(2)}")) {
      heard += 1
    }
  }

  if heard < days - heard {
    lines += "  {link.name}: levels on only {heard} of {days} days\n"
  }

  lines
}

// The totals and the flagged links.
fn Model.report(self, worst: Listed) -> Text {
  var sections = List<(Decibels, Text)>(), flagged_total = 0, lone_total = 0
  for own in @chosen {
    design = @region[own].design
    too_deep = @fades[own]
      .filter(fade => fade.depth > Decibels(design.margin))
      .sorted_by(fade => -fade.depth)
    flagged = too_deep.filter(fade => @witnesses(own, fade).size > 0)
    flagged_total += flagged.size
    lone_total += too_deep.size - flagged.size
    if flagged.is_empty() { continue }

    excess = flagged[0].depth - Decibels(design.margin)
    var section = "\nlink{own}: {excess} dB past its margin of {design.margin}.00 dB\n"
      + "  clear sky -40.00 dBm, {flagged.size.with_noun("fade", "fades")} flagged\n"
    for fade in flagged.first_items(worst) {
      section += "  {fade.line()}\n" + @witnesses(own, fade).join("")
    }

    sections.push((excess, section))
  }

  "Links: {@chosen.size} audited, {sections.size} flagged, 0 not audited\n"
    + "Fades past the margin: {flagged_total} flagged, "
    + "{lone_total} left out as no neighbour shared them\n"
    + sections.sorted_by(section => -section.0).map(section => section.1).join("")
}

test "the whole report matches a simple model, whatever the options" (
  region: Region,
  reach: Site,
  threshold: Poll,
  gap_intervals: Intervals,
  worst: Listed,
  strays: List<StrayNull>,
  least_days: Days,
  pace: Pace,
  picks: List<Pick>,
) {
  (first, interval) = (quarter_hour(0), pace.interval)
  nulls = strays.map(stray => FakeReading {
    at: first + interval * stray.poll + 1s * stray.seconds,
    drop: none,
  })

  links = List.filled_by(region.size, i => {
    drawn = region[i]
    polls = (copy drawn.polls[..]) + List.filled(9, Poll.clear)
    began = first + drawn.stagger.lag(interval)
    FakeLink {
      name: "link{i}",
      lat: "50.0{drawn.site}",
      lons: (drawn.route.lons.0, drawn.route.lons.1),
      margin: drawn.design.margin,
      readings: List
          .filled_by(polls.size, n => polls[n].reading(began + interval * n))
          .filter_map(reading => reading)
        + nulls
        + drawn.edges.map(edge => edge.reading()),
    }
  })

  decibels = threshold.drop else 1
  max_gap = interval * gap_intervals
  days = least_days + pace.extra_days
  fades = links.map(link => model_fades(link, decibels, max_gap))
  options = "--radius {reach}.5 --threshold {decibels} --max-gap {max_gap} --worst {worst}"

  // The whole region is audited, and then the links that were picked, in any order and with
  // repeats.
  positions = List.filled_by(links.size, i => Int(i))
  for given in [List<Int>(), picks.map(pick => pick % links.size)] {
    chosen = positions.filter(i => given.is_empty() or given.has(i))
    model = Model { region, links, fades, chosen, reach, threshold: Decibels(decibels), max_gap }
    var expected = model.report(worst)
    doubts = chosen.map(i => model_doubts(links[i], fades[i], max_gap, days)).join("")
    if not doubts.is_empty() {
      expected += "\nCheck by hand, as these may have faded deeper than they show:\n{doubts}"
    }

    (report, asked) = audit_of(links, days, options + given.map(i => " --link link{i}").join(""))
    expect report == expected
    expect asked.sorted() == positions.filter(i => model.needs(i)).map(i => "link{i}")
  }
}

// ## The store

fn days_of_november(first: Int, last: Int) -> Text {
  "--region north --from 2026-11-{first.zero_pad(2)} --to 2026-11-{last.zero_pad(2)}"
}

fn stored(first: Int, last: Int) -> Text { "{days_of_november(first, last)} --store season" }

data StoredRun { exit_code: Int, report: Text, queries: List<Text> }

fn run_stored(arguments: Str) -> StoredRun {
  earlier = Peers.queries.size
  run = run_command(arguments)
  StoredRun { exit_code: run.exit_code, report: run.stdout, queries: Peers.queries[earlier..] }
}

fn fresh_report(first: Int, last: Int) -> Text { run_stored(days_of_november(first, last)).report }

// It expects no request, and no wait.
fn run_offline(first: Int, last: Int, options: Str = "") -> CommandResult {
  since = checkpoint()
  run = run_command("{stored(first, last)} --offline {options}")
  expect since.outgoing_calls("GET").is_empty() and checkpoint().at - since.at < 1000
  run
}

fn both_lack(days: Str) -> Text {
  "  hill: the store lacks {days} days\n  vale: the store lacks {days} days\n"
}

test "only the days that the store lacks are asked for, and new margins apply, offline too"
    with Peers = quick_api() {
  with_api(() => {
    expect run_stored(stored(3, 4)).queries == ["hill 11-03 11-05", "vale 11-03 11-05"]

    wider = run_stored(stored(1, 6))
    expect wider.queries
      == ["hill 11-01 11-03", "hill 11-05 11-07", "vale 11-01 11-03", "vale 11-05 11-07"]
    expect wider.report == fresh_report(1, 6) and wider.exit_code == 0
    expect wider.report.contains("hill: 6.00 dB past its margin of 30.00 dB")

    Peers.links[0].margin = 32
    again = run_stored(stored(1, 6))
    expect again.queries.is_empty()
    expect again.report.contains("hill: 4.00 dB past its margin of 32.00 dB")

    set_peer("nms", :down, optional: true)
    expect run_offline(1, 6) == CommandResult { stdout: again.report }
    expect run_offline(1, 6, "--radius 1").stdout.contains("margin: 0 flagged, 1 left out")

    longer = run_offline(1, 8)
    expect longer.exit_code == 3 and longer.stdout.contains("Links: 0 audited")
    expect longer.stdout.ends_with(both_lack("2 of 8"))
  })
}

test "a day is only kept if it ended at least 24 hours before the run began"
    with Peers = quick_api() {
  (began, first_lacking, lacking) = each(
    (november(4, "00:00:00"), "11-03", 2),
    (november(4, "23:59:50"), "11-03", 2),
    (november(3, "23:59:59"), "11-02", 3),
  )
  with_api(() => {
    // The run goes on into the next minute, and so perhaps the next day.
    set_peer("nms", :slow(20s))
    move_clock(began - Moment.from_ms(checkpoint().at))
    expect run_command(stored(1, 4)).exit_code == 0
    expect run_offline(1, 4).stdout.ends_with(both_lack("{lacking} of 4"))

    again = run_stored(stored(1, 4))
    expect again.queries == ["hill {first_lacking} 11-05", "vale {first_lacking} 11-05"]
    expect again.report == fresh_report(1, 4)
  })
}

test "days with no readings are kept too" with Peers = quick_api() {
  with_api(() => {
    first = run_stored(stored(20, 21))
    expect first.report.contains("hill: it has no readings in this span")
    expect run_stored(stored(20, 21)) == StoredRun { ..first, queries: [] }
  })
}

test "a failed query isn't kept and ends its link's queries, but an earlier one is kept"
    with Peers = quick_api() {
  with_api(() => {
    _ = [stored(3, 3), stored(6, 6)].map(arguments => run_stored(arguments))
    Peers.links[0] = each(
      FakeLink { ..hill(days: 8), status: 404, fails_after: november(5, "00:00:00") },
      hill(days: 8).reads("12:00:00", -999, day: 5),
    )
    failed = run_stored(stored(1, 8))
    expect failed.exit_code == 3 and failed.report == fresh_report(1, 8)
    expect failed.queries.filter(query => query.starts_with("hill"))
      == ["hill 11-01 11-03", "hill 11-04 11-06"]

    Peers.links = rainy_pair()
    mended = run_stored(stored(1, 8))
    expect mended.queries == ["hill 11-04 11-06", "hill 11-07 11-09"]
    expect mended.report == fresh_report(1, 8)
  })
}

test "a store is refused before any request if it's a file, in use, or from another API"
    with Peers = quick_api() {
  with_api(() => {
    write_file("notes", "This is a file, and not a folder.\n")
    on_file = run_command("{north} --store notes")
    expect on_file.exit_code == 2 and on_file.stdout == "" and on_file.stderr.contains("notes")
    expect Peers.arrivals.is_empty()

    set_peer("nms", :slow(10s))
    first = start_command(stored(3, 3))
    wait(1s)
    since = checkpoint()
    second = run_command(stored(3, 3))
    expect second.exit_code == 2 and second.stderr.contains("season: another run is using it")
    expect since.outgoing_calls("GET").is_empty() and first.wait_for_exit(5m) == 0

    requests = Peers.arrivals.size
    for url in [peer_address("other"), "{peer_address("nms")}/v2"] {
      other = run_command("NMS_URL={url} {stored(3, 3)}")
      expect other.exit_code == 2 and other.stderr.contains("season: it was filled from a differ")
    }

    expect Peers.arrivals.size == requests
    same = run_stored("NMS_URL={peer_address("nms")}/ {stored(3, 3)}")
    expect same.exit_code == 0 and same.queries.is_empty()
  })
}

// Audits the 3rd with a store, from an address that ends in `ending`.
fn run_from(ending: Str) -> CommandResult {
  run_command("NMS_URL='{peer_address("nms")}{ending}' {stored(3, 3)}")
}

test "a store is refused if NMS_URL differs only in its query"
    with Peers = quick_api(three_hops()) {
  with_api(() => {
    lab = run_from("/api?network=lab")
    expect lab.exit_code == 0 and lab.stdout.contains("Links: 3 audited, 0 flagged, 0 not audited")

    requests = Peers.arrivals.size
    other = run_from(each("/api?network=live", "/api"))
    expect other.exit_code == 2 and other.stdout == "" and other.stderr.contains("season")
    expect Peers.arrivals.size == requests

    again = run_from("/api?network=lab")
    expect again.exit_code == 0 and again.stdout == lab.stdout and Peers.queries.size == 3
  })
}

const url_paths: [Str] = ["", "/api", "/api/api"]

const url_queries: [Str] = [
  "", "?", "?n=a", "?n=A", "?n=a/", "?n=%61", "?n=a&m=b", "?m=b&n=a", "?n=a?b",
]

test "a store serves the address that filled it and no other, whatever slash ends the path"
    with Peers = quick_api(patchy_pair()) {
  (own_path, own_query) = (each(url_paths[..2]), each(url_queries))
  with_api(() => {
    filled = run_from(own_path + own_query)
    for path in url_paths {
      for query in url_queries {
        for slash in ["", "/"] {
          requests = Peers.arrivals.size
          run = run_from(path + slash + query)
          if path == own_path and query == own_query {
            expect run.exit_code == 0 and run.stdout == filled.stdout and Peers.queries.size == 2
          } else {
            expect run.exit_code == 2 and run.stderr.contains("filled from a different NMS_URL")
            expect Peers.arrivals.size == requests
          }
        }
      }
    }
  })
}

// Stores that are already in use have this name.
test "what came from an address with no query keeps its place in the store"
    with Peers = quick_api() {
  with_api(() => {
    _ = run_from("/api")
    hash = codec.hex(sha256.sha256("{peer_address("nms")}/api/limit"))
    expect link_files().count(path => path.starts_with("season/fade-audit-{hash}/")) == 2
  })
}

// The first run keeps no list, so the store isn't refused to the second.
test "addresses that differ only in their query share the limit" with Peers = quick_api() {
  Peers.requests = 1
  with_api(() => {
    set_peer_behavior("nms", Behavior { path: "/api/links", response: :status(404) })
    expect run_from("/api?network=lab").exit_code == 1
    set_peer("nms", :ok)

    (began, earlier) = (Clock.monotonic(), Peers.arrivals.size)
    expect run_from(each("/api?network=live", "/api")).exit_code == 0
    expect (Peers.arrivals[earlier] - began + 500ms).seconds() == 5
  })
}

test "a store doesn't do away with the need for NMS_URL" {
  scenarios.run(main, autostart: false, () => {
    run = run_command(stored(1, 2))
    expect run.exit_code == 2 and run.stdout == "" and run.stderr.contains("NMS_URL")
  })
}

// ## Offline

test "--offline needs a store, which is a folder, and has the region's list" {
  (options, file, exit_code, word) = each(
    ("", "readme.txt", 2, "--store"),
    ("--store season", "season/readme.txt", 1, "north"),
    ("--store season", "readme.txt", 1, "north"),
    ("--store season", "season", 2, "season"),
  )
  scenarios.run(main, autostart: false, files: [(file, "Histories for the north.\n")], () => {
    run = run_command("{north} {options} --offline")
    expect run.exit_code == exit_code and run.stdout == "" and run.stderr.contains(word)
  })
}

test "--offline ignores NMS_URL and NMS_TOKEN" with Peers = quick_api() {
  with_api(() => {
    report = run_stored(stored(3, 3)).report
    for setting in ["NMS_URL=nonsense", "NMS_URL=https://other.example", "NMS_TOKEN='a\nb'"] {
      expect run_command("{setting} {stored(3, 3)} --offline") == CommandResult { stdout: report }
    }
  })
}

test "--offline uses the region's list as it was last fetched whole" {
  with_api(() => {
    expect run_stored(stored(1, 2)).report == north_report

    // Another region's list doesn't replace it, and nor does one that breaks off.
    elsewhere = "--region ../south --from 2026-11-01 --to 2026-11-02 --store season"
    expect run_stored(elsewhere).exit_code == 1
    expect run_command("{elsewhere} --offline").stderr.contains("has no links")
    Peers.links[0].margin = 32
    Peers.links[3].lat = "not JSON"
    expect run_stored(stored(1, 2)).exit_code == 1
    expect run_offline(1, 2).stdout == north_report

    // An entry that can't be used is kept with the rest.
    Peers.links[3].lat = "91"
    latest = run_stored(stored(1, 2))
    expect latest.report.contains("remote: its entry can't be read")
    expect run_offline(1, 2).stdout == latest.report
  })
}

test "a list that's out of date isn't used offline, if the new one couldn't be kept"
    with Peers = quick_api() {
  (margin, exit_code) = each((30, 0), (32, 1))
  with_api(() => {
    _ = run_stored(stored(3, 3))
    Peers.links[0].margin = margin
    main_host().edit_disk(disk => { disk.free_bytes = 0 })
    expect run_stored(stored(3, 3)).exit_code == 0
    expect run_offline(3, 3).exit_code == exit_code
  })
}

// ## Damage to the store

fn all_files() -> List<Text> { main_host().edit_disk(disk => disk.files.keys().sorted()) }

fn link_files() -> List<Text> { all_files().filter(path => path.contains("/link-")) }

type Damage = removed | halved | emptied | first_byte | middle_byte | last_byte | lengthened

fn Damage.apply(self, path: Str) {
  var contents = read_file_bytes(path) else panic("the file is there")
  (middle, last) = (contents.size / 2, contents.size - 1)
  match self {
    :removed => return remove_file(path)
    :halved => contents.truncate(middle)
    :emptied => contents.clear()
    :first_byte => contents[0] ^= 1
    :middle_byte => contents[middle] ^= 1
    :last_byte => contents[last] ^= 1
    :lengthened => contents.push(0)
  }

  write_file(path, contents)
}

test "a link whose second page failed is fetched again, and so is whatever is damaged"
    with Peers = quick_api() {
  Peers.page_size = 50
  Peers.loses_later_pages_of = "vale"
  damage = each(Damage.all)
  with_api(() => {
    partial = run_stored(stored(3, 3))
    expect partial.exit_code == 3 and partial.report.contains("\n  vale: answered 404")
    expect partial.report.contains("margin: 0 flagged, 1 left out")

    Peers.loses_later_pages_of = none
    whole = run_stored(stored(3, 3))
    expect whole.queries == ["vale 11-03 11-04"] and whole.exit_code == 0
    expect whole.report == fresh_report(3, 3) and whole.report.contains("\nhill: 6.00 dB past")

    for path in all_files() {
      damage.apply(path)
      offline = run_offline(3, 3)
      if path.contains("/link-") {
        expect offline.exit_code == 3 and offline.stdout.count("the store lacks 1 of 1 days") == 1
      } else if path.contains("/region-") {
        expect offline.exit_code == 1 and offline.stdout == ""
      } else {
        expect offline == CommandResult { stdout: whole.report }
      }

      again = run_stored(stored(3, 3))
      expect again.report == whole.report and again.exit_code == 0
      expect again.queries.size == if path.contains("/link-") { 1 } else { 0 }
    }
  })
}

test "one link's file doesn't pass for another's" with Peers = quick_api() {
  with_api(() => {
    first = run_stored(stored(3, 3))
    [a, b] = link_files() else panic("there are two links")
    (of_a, of_b) = (read_file_bytes(a) else [], read_file_bytes(b) else [])
    write_file(a, of_b)
    write_file(b, of_a)
    expect run_stored(stored(3, 3)) == first
  })
}

test "writes that fail get one warning, and don't change the report or the exit code"
    with Peers = quick_api() {
  has_begun = each(false, true)
  with_api(() => {
    write_file("season/readme.txt", "Histories for the north.\n")
    if has_begun { _ = run_stored(stored(3, 3)) }
    expected = fresh_report(1, 6)

    set_disk_fault(:full)
    run = run_command(stored(1, 6))
    expect run.exit_code == 0 and run.stdout == expected and run.stderr.count("warning") == 1

    set_disk_fault(:ok)
    later = run_stored(stored(1, 6))
    expect later.report == expected and later.queries.size == if has_begun { 4 } else { 2 }
  })
}

test "any id will do, and nothing is written but the store's own files" {
  ids: List<Text> = ["", ".", "..", "../out", "/tmp/out", "a\0b", "CON", "con", "é".repeat(300)]
  links = List.filled_by(ids.size, i => with_dip(ids[i], "50.0{i}", quarter: 5, drop: 31 + i))
  with Peers = quick_api(links) {
    with_api(() => {
      others: List<Text> = ["season/fade-audit-notes", "season/old/link-1", "season/readme.txt"]
      for path in others { write_file(path, path) }

      first = run_stored(stored(2, 2))
      expect first.report.contains("9 audited, 9 flagged") and first.report == fresh_report(2, 2)
      expect run_stored(stored(2, 2)) == StoredRun { ..first, queries: [] }
      expect run_offline(2, 2).stdout == first.report

      expect all_files().all(path => path.starts_with("season/"))
      expect others.all(path => read_file(path) == path)
      expect count_writes_containing("placeholder-token") == 0
    })
  }
}

// ## Waits that outlive a run

// Runs until the API has asked for a wait and the run has said so, and then kills it.
fn kill_in_wait(target: Str, seconds: Int) {
  Peers.wait_at = (Text(target), seconds)
  run = start_command(stored(3, 3))
  expect becomes_true(10s, () => run.stderr().contains("the API asked for a wait of {seconds}s"))
  run.signal(:kill)
  expect run.wait_for_exit(1s) == 137
}

// Runs an audit, and returns the time until its first request, to the nearest second.
fn seconds_to_first_request() -> Int {
  (began, earlier) = (Clock.monotonic(), Peers.arrivals.size)
  run = run_command(stored(3, 3))
  seconds = (Peers.arrivals[earlier] - began + 500ms).seconds()
  expect run.exit_code == 0 and run.stderr.contains("staying quiet") == (seconds > 0)
  seconds
}

fn pace_files() -> List<Text> { all_files().filter(path => path.contains(".pace-")) }

// The fake fails any of these tests if a request comes during a wait, or over the limit.
test "a run that's killed in a wait leaves the wait, and its links, to the next"
    with Peers = quick_api() {
  with_api(() => {
    kill_in_wait("vale", 20)
    second = start_command(stored(3, 3))
    wait(1s)
    expect second.stderr().contains("to finish an earlier run's wait")
    expect run_command(stored(3, 3)).exit_code == 2

    expect second.wait_for_exit(20s) == 0 and second.stdout().contains("\nhill: 6.00 dB past")
    expect Peers.queries == ["hill 11-03 11-04", "vale 11-03 11-04"]
    expect run_command("NMS_URL={peer_address("other")} {stored(3, 3)}").exit_code == 2
  })
}

type Mishap =
  | killed_again
  | offline_run
  | power_cut
  | date_moved(Duration)
  | damage(Damage, copy_at: Int)

test "a wait is kept whatever happens before the next run" with Peers = quick_api() {
  target = each("limit", "vale")
  mishaps: List<Mishap> = [
    :killed_again,
    :offline_run,
    :power_cut,
    :date_moved(-1h),
    :date_moved(1h),
  ]
  mishap =
    each(mishaps + Damage.all.flat_map(damage => [0, 1].map(at => Mishap.damage(damage, at))))
  with_api(() => {
    kill_in_wait(target, 300)
    match mishap {
      :killed_again => {
        run = start_command(stored(3, 3))
        wait(1s)
        run.signal(:kill)
      }
      :offline_run => _ = run_offline(3, 3)
      :power_cut => power_loss()
      :date_moved(by) => move_clock(by)
      :damage(damage, copy_at) => damage.apply(pace_files()[copy_at])
    }

    expect 298 <= seconds_to_first_request() <= 300
  })
}

test "removing the pace files clears an absurd wait, and keeps the histories"
    with Peers = quick_api() {
  with_api(() => {
    _ = run_stored(stored(3, 3))
    kill_in_wait("limit", 1_800_000_000)
    Peers.quiet_until = Clock.monotonic()  // The API didn't mean it.
    for n in [1, 2] { remove_file("season/fade-audit.pace-{n}") }
    expect seconds_to_first_request() == 60 and Peers.queries.size == 2
  })
}

test "a wait is kept if it came with the last answer, or once the disk was full"
    with Peers = quick_api() {
  with_api(() => {
    set_peer_behavior("nms", Behavior {
      path: "/links",
      response: :status(404),
      headers: [("retry-after", "100")],
    })

    expect run_command(stored(3, 3)).exit_code == 1
    set_peer("nms", :ok)

    // That leaves room for a longer number in each copy of the pace, but not for a third copy.
    main_host().edit_disk(disk => { disk.free_bytes = 20 })
    expect seconds_to_first_request() == 100
    kill_in_wait("vale", 200)
    expect 199 <= seconds_to_first_request() <= 200
  })
}

test "a run stays quiet until a window after the last one finished, and no longer"
    with Peers = quick_api() {
  (pause, seconds) = each((0s, 5), (3s, 2), (6s, 0))
  with_api(() => {
    expect seconds_to_first_request() == 0
    wait(pause)
    _ = run_offline(3, 3)
    expect seconds_to_first_request() == seconds
  })
}

test "runs that follow each other at once share the limit, even if its window has grown"
    with Peers = quick_api() {
  Peers.requests = each(1, 2, 4)
  with_api(() => {
    for day in 1..=3 { expect run_command(stored(day, day)).exit_code == 0 }

    // Each of the earlier runs made eight requests, and the next can't know the window before its
    // first.
    (Peers.requests, Peers.window) = (25, 1h)
    expect run_command(stored(4, 4)).exit_code == 0
  })
}

test "a run that can't tell what the last one did stays quiet first" with Peers = quick_api() {
  with_api(() => {
    _ = run_stored(stored(3, 3))
    wait(5m)
    set_disk_fault(:full)
    expect seconds_to_first_request() == 5

    set_disk_fault(:ok)
    for path in pace_files() { remove_file(path) }
    expect seconds_to_first_request() == 60
  })
}

test "a run that can't record its requests keeps the next one out for a window"
    with Peers = quick_api() {
  Peers.requests = 4
  with_api(() => {
    _ = run_stored(stored(3, 3))
    set_disk_fault(:full)
    expect run_command(stored(4, 4)).stderr.contains("holding the store for 5s")
    set_disk_fault(:ok)
    expect seconds_to_first_request() == 0
  })
}

test "until the limit is known a window is a minute, but not after a run that couldn't connect"
    with Peers = quick_api() {
  (response, seconds) = each((PeerResponse.status(500), 55), (PeerResponse.down, 0))
  with_api(() => {
    set_peer("nms", response)
    expect run_command(stored(3, 3)).exit_code == 1
    set_peer("nms", :ok)
    wait(5s)
    expect seconds_to_first_request() == seconds
  })
}

// Runs an audit whose requests for the limit get `refusals` first. Returns the whole seconds from
// each of those to the next request.
fn seconds_after(refusals: [FakeResponse]) -> List<Int> {
  earlier = Peers.arrivals.size
  Peers.refusals = refusals
  expect run_command(stored(3, 3)).exit_code == 0
  List.filled_by(refusals.size, n => {
    (Peers.arrivals[earlier + n + 1] - Peers.arrivals[earlier + n]).seconds()
  })
}

test "the request for the limit isn't repeated within the window that the store has learned" {
  (requests, seconds, answer) =
    each((1, 70, too_many("1")), (600, 90, too_many(none)), (600, 90, too_many("30s")))
  with Peers = FakeApi { links: rainy_pair(), requests, window: 1s * seconds, throttles: false } {
    with_api(() => {
      expect run_command(stored(3, 3)).exit_code == 0
      expect seconds_after([answer]) == [seconds]
    })
  }
}

// A run that comes after the one that read the limit, and doesn't read it itself.
type Interlude = refused | unconnected | killed | offline
type Interludes = List<Interlude> where it.size <= 2

table Throttle | retry_after: Str? | seconds: Int {
  bare         | none              | 0
  brief        | "1"               | 1
  long         | "100"             | 100
  vague        | "30s"             | 0
}

type Throttles = List<Throttle> where 1 <= it.size <= 3

test "until a run reads the limit, its window is the longer of a minute and the store's" (
  interludes: Interludes,
  throttles: Throttles,
) with Peers = quick_api(patchy_pair()) {
  seconds = each(5, 61, 3600)
  (Peers.requests, Peers.window) = (1, 1s * seconds)
  with_api(() => {
    expect run_command(stored(3, 3)).exit_code == 0
    for interlude in interludes {
      match interlude {
        :refused => expect run_command("NMS_TOKEN=wrong {stored(3, 3)}").exit_code == 1
        :unconnected => {
          set_peer("nms", :down)
          expect run_command(stored(3, 3)).exit_code == 1
          set_peer("nms", :ok)
        }
        :killed => {
          run = start_command(stored(3, 3))
          wait(1s)
          run.signal(:kill)
        }
        :offline => _ = run_offline(3, 3)
      }
    }

    expect seconds_after(throttles.map(throttle => too_many(throttle.retry_after)))
      == throttles.map(throttle => max(max(60, seconds), throttle.seconds))
  })
}

test "a 429 whose headers contradict each other gets a minute's wait, and no answer a second's"
    with Peers = quick_api(three_hops()) {
  (answer, seconds) = each((two_lengths, 60), (chunked_twice, 60), (FakeResponse { status: 0 }, 1))
  (Peers.requests, Peers.window) = (600, 60s)
  (Peers.refusals, Peers.refused_path) = ([answer], "levels")
  with_api(() => {
    run = run_command(days_of_november(3, 3))
    expect (Peers.arrivals[3] - Peers.arrivals[2]).seconds() == seconds
    expect run.stderr.contains("asked for a wait of 60s") == (seconds == 60)
    expect run.exit_code == 0 and run.stdout.contains("\nhill: 6.00 dB past")
    expect run.stdout.contains("Links: 3 audited, 1 flagged, 0 not audited")
  })
}

test "such an answer to the request for the limit ends the run, and leaves its wait to the next"
    with Peers = quick_api() {
  with_api(() => {
    _ = run_stored(stored(3, 3))
    Peers.refusals = [two_lengths]
    run = run_command(stored(3, 3))
    expect run.exit_code == 1 and run.stderr.contains("can't get the request limit")
    expect seconds_to_first_request() == 60
  })
}

test "a mistyped NMS_URL doesn't claim the store, or hold up the next run"
    with Peers = quick_api() {
  with_api(() => {
    expect run_command("NMS_URL={peer_address("nms")}/typo {stored(3, 3)}").exit_code == 1
    wait(5s)
    expect seconds_to_first_request() == 0
  })
}

// ## Any run of runs

data Visit { first: Int, last: Int, kind: VisitKind } where 1 <= first <= last <= 6
type VisitKind = online | offline | vale_is_lost | after_damage(Damage)
type Visits = List<Visit> where 1 <= it.size <= 4

// The queries that a link needs, if the store has the days in `kept`.
fn model_queries(name: Str, kept: Set<Int>, visit: Visit) -> List<Text> {
  days = List.filled_by(visit.last - visit.first + 1, n => visit.first + n)
  days
    .split_where(day => kept.has(day))
    .filter(run => not run.is_empty())
    .map(run => { "{name} 11-0{run[0]} 11-0{run[run.size - 1] + 1}" })
}

// Today is the 7th, so the 6th is never kept.
test "whatever runs came before, the report is a fresh one's, and only lacking days are asked for" (
  visits: Visits,
) with Peers = quick_api(patchy_pair()) {
  with_api(() => {
    move_clock(november(7, "12:00:00") - Moment.from_ms(checkpoint().at))
    var of_hill = Set<Int>(), of_vale = Set<Int>(), has_list = false
    for visit in visits {
      days = List.filled_by(visit.last - visit.first + 1, n => visit.first + n)
      audit = "{days_of_november(visit.first, visit.last)} --max-gap 3h"
      is_vale_lost = visit.kind is :vale_is_lost and not days.all(day => of_vale.has(day))
      Peers.links[1].status = if is_vale_lost { 404 } else { 200 }
      fresh = run_stored(audit)

      if visit.kind is :offline {
        run = run_offline(visit.first, visit.last, "--max-gap 3h")
        lacking = [of_hill, of_vale].map(kept => days.count(day => not kept.has(day)))
        if not has_list {
          expect run.exit_code == 1 and run.stdout == ""
        } else if lacking == [0, 0] {
          expect run.exit_code == fresh.exit_code and run.stdout == fresh.report
        } else {
          expect run.exit_code == 3
          for i, name in ["hill", "vale"] {
            line = "  {name}: the store lacks {lacking[i]} of {days.size} days\n"
            expect run.stdout.contains(line) == (lacking[i] > 0)
          }
        }

        continue
      }

      if visit.kind is :after_damage(damage) {
        for path in link_files() { damage.apply(path) }
        (of_hill, of_vale) = (Set(), Set())
      }

      var for_vale = model_queries("vale", of_vale, visit)
      if is_vale_lost { for_vale.truncate(1) }
      queries = model_queries("hill", of_hill, visit) + for_vale
      expect run_stored("{audit} --store season") == StoredRun { ..fresh, queries }

      has_list = true
      of_hill.extend(days.filter(day => day < 6))
      if not is_vale_lost { of_vale.extend(days.filter(day => day < 6)) }
    }
  })
}

// As above, the fake doesn't throttle. It still checks the limit over all three runs.
test "however a run ends, the next gives the right report, and a kill loses only one query"
    with Peers = quick_api(patchy_pair()) {
  set_time_limit(120s)
  Peers.requests = 4
  with_api(() => {
    set_peer_deadline("nms", 0s)
    expected = fresh_report(1, 5)
    wait(5s)
    _ = run_stored(stored(3, 3))

    earlier = Peers.queries.size
    run = simulate(() => run_command(stored(1, 5)))
    if run.exit_code == 0 { expect run.stdout == expected }
    asked = copy Peers.queries[earlier..]

    // A run that can't write its pace and is then killed leaves nothing for any program to go by.
    if run.exit_code is 137 | 143 and run.stderr.contains(".pace-") { wait(5s) }

    offline = run_offline(1, 5)
    has_warned = run.stderr.contains("warning")
    if has_warned and not all_files().any(path => path.contains("/region-")) {
      expect offline.exit_code == 1  // The list was dropped, as it couldn't be read or replaced.
    } else {
      expect offline.stdout == expected
        or (offline.exit_code == 3 and offline.stdout.contains("lacks"))
    }

    next = run_stored(stored(1, 5))
    expect next.exit_code == 0 and next.report == expected

    // A query that couldn't be written is lost too, which the run has warned of.
    if current_failure() is some(:kill | :power_loss(_)) and not has_warned {
      expect next.queries.all(query => not asked.has(query) or query == asked.last())
    }
  })
}

test "of several runs that start together, one has the store and the rest are refused"
    with Peers = quick_api(patchy_pair()) {
  with_api(() => {
    set_peer("nms", :slow(1s))
    expected = fresh_report(3, 3)
    runs = simulate(only: [], () => tasks.map_index(3, _ => run_command(stored(3, 3))))
    expect runs.any(run => run.exit_code == 0) and Peers.queries.size == 4
    for run in runs {
      expect if run.exit_code == 2 {
        run.stderr.contains("another run is using it")
      } else {
        run.exit_code == 0 and run.stdout == expected
      }
    }
  })
}

// ## Chosen links

fn run_chosen(options: Str) -> StoredRun { run_stored("{days_of_november(3, 3)} {options}") }

fn title_for(links: Str) -> Text {
  "Fade margin audit of {links} in north, 2026-11-03 to 2026-11-03, with neighbours within 10 km\n"
}

const hill_flagged = """
  Fades past the margin: 1 flagged, 0 left out as no neighbour shared them

  hill: 6.00 dB past its margin of 30.00 dB
    clear sky -40.00 dBm, 1 fade flagged
    36.00 dB, 2026-11-03T01:15:00Z to 2026-11-03T01:15:00Z
      shared by vale, 1.113 km away: 8.00 dB, 2026-11-03T01:15:00Z to 2026-11-03T01:15:00Z

  """

test "the report is for the chosen links, and an id that's given twice counts once"
    with Peers = quick_api(three_hops()) {
  Peers.links[2].status = each(200, 404)
  with_api(() => {
    run = run_chosen("--link vale --link hill --link vale")
    expect run.exit_code == 0 and run.queries == ["hill 11-03 11-04", "vale 11-03 11-04"]
    expect run.report
      == title_for("2 links") + "Links: 2 audited, 1 flagged, 0 not audited\n" + hill_flagged
  })
}

test "a neighbour that wasn't chosen corroborates, but isn't flagged, counted or doubted"
    with Peers = quick_api(three_hops()) {
  Peers.links[1] = FakeLink { ..Peers.links[1], margin: 5 }.reads("01:30:00", none, day: 3)
  with_api(() => {
    expect fresh_report(3, 3).contains("\nvale: 3.00 dB past")
    expect fresh_report(3, 3).contains("\n  vale: 1 null reading")

    run = run_chosen("--link hill")
    expect run.exit_code == 0
    expect run.report
      == title_for("1 link") + "Links: 1 audited, 1 flagged, 0 not audited\n" + hill_flagged
  })
}

test "ids that the region doesn't list are all named, and no levels are asked for"
    with Peers = quick_api(each(three_hops(), [])) {
  with_api(() => {
    run = run_command("{days_of_november(3, 3)} --link moor --link Hill --link vale,moor")
    expect run.exit_code == 1 and run.stdout == "" and Peers.fetched.is_empty()
    expect run.stderr.contains("no link Hill\n") and run.stderr.contains(`no link "vale,moor"`)
    expect run.stderr.contains("no link moor") == Peers.links.is_empty()
  })
}

test "an id is taken just as it's given" {
  id = each("vale,moor", " hill", "HILL", "a=b&c", "-x", "é")
  with Peers = quick_api(three_hops() + [steady(id, "52", days: 3)]) {
    with_api(() => {
      expect run_chosen("'--link={id}'").report == title_for("1 link") + """
        Links: 1 audited, 0 flagged, 0 not audited
        Fades past the margin: 0 flagged, 0 left out as no neighbour shared them

        """
    })
  }
}

test "--link needs an id, and doesn't do away with the need for a list or for NMS_URL" {
  (options, exit_code, word) = each(
    ("--link '' --store season --offline", 2, "--link"),
    ("--link hill --link= --store season --offline", 2, "--link"),
    ("--store season --offline --link", 2, "--link"),
    ("--link hill --link vale --store season --offline", 1, "north"),
    ("--link hill", 2, "NMS_URL"),
  )
  scenarios.run(main, autostart: false, () => {
    run = run_command("{days_of_november(3, 3)} {options}")
    expect run.exit_code == exit_code and run.stdout == "" and run.stderr.contains(word)
  })
}

test "a link with no neighbours is fetched alone, and can then be audited offline"
    with Peers = quick_api(three_hops()) {
  report = title_for("1 link") + """
    Links: 1 audited, 0 flagged, 0 not audited
    Fades past the margin: 0 flagged, 1 left out as no neighbour shared them

    """
  with_api(() => {
    expect run_chosen("--link moor --store season")
      == StoredRun { exit_code: 0, report, queries: ["moor 11-03 11-04"] }
    expect run_offline(3, 3, "--link moor") == CommandResult { stdout: report }

    // The store has the whole list, and doesn't take the other links to have been fetched.
    expect run_offline(3, 3).stdout.ends_with(both_lack("1 of 1"))
    expect run_stored(stored(3, 3)).queries == ["hill 11-03 11-04", "vale 11-03 11-04"]
  })
}

fn queried_links(run: StoredRun) -> Text {
  run.queries.map(query => Text(query.cut(' ').0)).join(" ")
}

test "a neighbour is only fetched if it could corroborate a chosen link's fade past its margin" {
  (options, asked) = each(
    ("--link hill", "hill vale"),
    ("--link vale", "vale"),
    ("--link hill --radius 1.112", "hill"),
    ("--link hill --radius 1.113", "hill vale"),
    ("--link hill --radius 200", "hill vale moor beyond"),
    ("--link back --link hill", "hill back vale"),
    ("--link beyond --link hill", "hill beyond vale"),
    ("--link level", "level"),
  )

  // Vale is past its margin in one run, but the link beyond it is too far from hill.
  var links = three_hops() + [steady("beyond", "50.095", days: 3)]
  if options == "--link hill" { links[1].margin = 5 }
  links.push(FakeLink { ..links[0], name: "back", lons: ("8.02", "8") })
  links.push(FakeLink { ..links[0], name: "level", margin: 36 })
  with Peers = quick_api(links) {
    with_api(() => expect queried_links(run_chosen(options)) == asked)
  }
}

const not_audited = "\nNot audited, so these can't corroborate their neighbours either:\n"

test "a chosen link that can't be audited is named, and needs no neighbours" {
  moor = three_hops()[2]
  (broken, reason, asked) = each(
    (FakeLink { ..moor, status: 404 }, "answered 404", 1),
    (FakeLink { ..moor, readings: [] }, "it has no readings in this span", 1),
    (FakeLink { ..moor, margin: 201 }, "its margin of 201 dB is impossible", 0),
  )
  unplanned = FakeLink { ..vale(), name: "unplanned", margin: -1 }
  with Peers = quick_api(rainy_pair() + [broken, unplanned]) {
    with_api(() => {
      run = run_chosen("--link moor --radius 200")
      expect run.exit_code == 3 and run.queries.size == asked
      expect run.report.cut('\n').1
        == "Links: 0 audited, 0 flagged, 1 not audited\n"
          + "Fades past the margin: 0 flagged, 0 left out as no neighbour shared them\n"
          + "{not_audited}  moor: {reason}\n"

      // Neither is any concern of a run that doesn't choose or need it.
      expect run_chosen("--link vale").exit_code == 0
      expect run_chosen("--link hill").report.cut_text(not_audited).1
        == "  unplanned: its margin of -1 dB is impossible\n"
    })
  }
}

test "a neighbour that's needed and can't be read is named, though it isn't in the totals"
    with Peers = quick_api(three_hops()) {
  lone = title_for("1 link")
    + "Links: 1 audited, 0 flagged, 0 not audited\n"
    + "Fades past the margin: 0 flagged, 1 left out as no neighbour shared them\n{not_audited}"
  Peers.links[1].status = 404
  with_api(() => {
    lost = run_chosen("--link hill --store season")
    expect lost.exit_code == 3 and lost.report == "{lone}  vale: answered 404\n"
    offline = run_offline(3, 3, "--link hill")
    expect offline.exit_code == 3
      and offline.stdout == "{lone}  vale: the store lacks 1 of 1 days\n"

    // Hill is in the store now, and still needs its neighbour.
    Peers.links[1].status = 200
    mended = run_chosen("--link hill --store season")
    expect mended.exit_code == 0 and mended.queries == ["vale 11-03 11-04"]
    expect mended.report.ends_with(hill_flagged)
    expect run_offline(3, 3, "--link hill") == CommandResult { stdout: mended.report }
  })
}

test "a neighbour that's needed and has no margin is named, and its levels aren't asked for"
    with Peers = quick_api(three_hops()) {
  Peers.links[1].flaw = :null_margin
  with_api(() => {
    named = fresh_report(3, 3).cut_text(not_audited).1 else panic("a whole audit names vale")
    expect named.starts_with("  vale: its entry can't be read")

    report = title_for("1 link")
      + "Links: 1 audited, 0 flagged, 0 not audited\n"
      + "Fades past the margin: 0 flagged, 1 left out as no neighbour shared them\n"
      + "{not_audited}{named}"
    for options in ["--link hill", "--link hill --store season"] {
      expect run_chosen(options)
        == StoredRun { exit_code: 3, report, queries: ["hill 11-03 11-04"] }
    }

    offline = run_offline(3, 3, "--link hill")
    expect offline.exit_code == 3 and offline.stdout == report
  })
}

test "a link that has no margin isn't named unless it's known to be a needed neighbour" {
  deep = three_hops()[0]
  unplanned = FakeLink { ..three_hops()[1], flaw: :null_margin }
  (chosen, first, second) = each(
    ("moor", deep, unplanned),
    ("hill", deep.reads("01:15:00", -60, day: 3), unplanned),
    ("hill", deep, FakeLink { ..unplanned, lat: deep.lat }),
    ("hill", deep, FakeLink { ..unplanned, flaw: :no_a }),
  )
  with Peers = quick_api([first, second, three_hops()[2]]) {
    with_api(() => {
      run = run_chosen("--link {chosen}")
      expect run.exit_code == 0 and not run.report.contains("vale")
    })
  }
}

// Each way in which a link can fail to be audited.
type Trouble = entry(Flaw) | huge_margin | off_the_earth | no_history | no_readings

fn Trouble.hides_ends(self) -> Bool { self is :entry(:no_a) | :off_the_earth }

fn Trouble.given_to(self, link: FakeLink) -> FakeLink {
  match self {
    :entry(flaw) => FakeLink { ..link, flaw }
    :huge_margin => FakeLink { ..link, margin: 201 }
    :off_the_earth => FakeLink { ..link, lat: "91" }
    :no_history => FakeLink { ..link, status: 404 }
    :no_readings => FakeLink { ..link, readings: [] }
  }
}

data Troubled { site: Site, route: Route, is_deep: Bool, is_chosen: Bool, trouble: Trouble? }
type Others = List<Troubled> where 1 <= it.size <= 8

// Every link fades at the same time, and only sites that are next to each other are in reach. The
// first link is always chosen, and always needs its neighbours.
test "whatever keeps a needed link from being audited, it's named just as a whole audit names it" (
  others: Others,
) {
  first = Troubled { site: 0, route: :eastward, is_deep: true, is_chosen: true, trouble: none }
  region = [first] + others
  positions = List.filled_by(region.size, i => Int(i))
  sound = positions.map(i => {
    link = with_dip("L{i}", "50.0{region[i].site}", 5, if region[i].is_deep { 36 } else { 8 })
    FakeLink { ..link, lons: (region[i].route.lons.0, region[i].route.lons.1) }
  })

  chosen = positions.filter(i => region[i].is_chosen)
  needed = positions.filter(i => {
    other = region[i]
    chosen.has(i)
      or (other.trouble?.hides_ends() != true and chosen.any(at => {
        own = region[at]
        own.is_deep
          and own.trouble is none
          and (own.site - other.site).abs() <= 1
          and (own.site != other.site or own.route.path != other.route.path)
      }))
  })

  links = positions.map(i => region[i].trouble?.given_to(sound[i]) else sound[i])
  with Peers = quick_api(links) {
    with_api(() => {
      audit = "{days_of_november(2, 2)} --radius 1.5"
      whole = link_lines(run_stored(audit).report.cut_text(not_audited).1 else "")
      named = whole.filter(line => needed.any(i => line.starts_with("L{i}:")))
      expect named.size == needed.count(i => region[i].trouble is not none)

      run = run_stored(audit + chosen.map(i => " --link L{i}").join(""))
      expect link_lines(run.report.cut_text(not_audited).1 else "") == named
      expect run.exit_code == if named.is_empty() { 0 } else { 3 }

      lost = chosen.count(i => region[i].trouble is not none)
      expect run.report.contains("flagged, {lost} not audited")
      expect queried_links(run).words().map(word => Text(word)).sorted()
        == needed
          .filter(i => region[i].trouble is none | some(:no_history | :no_readings))
          .map(i => "L{i}")
    })
  }
}

test "chosen links and their neighbours are one row of lost links, and are named in the API's order" {
  locked = List.filled_by(15, i => {
    FakeLink { name: numbered(i + 1), lat: "50.01", readings: [], status: 401 }
  })

  (chosen, turns) = each(
    ("--link L09 --link L08", "L08 L09 L01 L02 L03 L04 L05 L06 L07 L10 L15"),
    ("", "L01 L02 L03 L04 L05 L06 L07 L08 L09 L10 L15"),
  )
  with Peers = quick_api([three_hops()[0]] + locked + [three_hops()[2]]) {
    with_api(() => {
      run = run_chosen("--link hill {chosen}")
      expect run.exit_code == 3 and queried_links(run) == "hill {turns}"
      expect link_lines(run.report) == List.filled_by(15, i => {
        reason = if 10 <= i < 14 {
          "not asked for, as the API had stopped answering"
        } else {
          "answered 401"
        }

        "{numbered(i + 1)}: {reason}"
      })
    })
  }
}

// ## Silences

const no_fades = "Fades past the margin: 0 flagged, 0 left out as no neighbour shared them\n"
const check_by_hand = "\nCheck by hand, as these may have faded deeper than they show:\n"

test "a link that couldn't be polled during a fade is named" with Peers = quick_api(dry_hops()) {
  Peers.links[0] = hill(days: 3)
    .reads("01:00:00", -65, day: 3)
    .misses("01:15:00", "01:45:00")
    .reads("02:00:00", -65, day: 3)
  Peers.links[1] = vale(days: 3).reads("01:15:00", -48, day: 3)
  with_api(() => {
    run = run_command(days_of_november(3, 3))
    expect run.exit_code == 0 and run.stdout == """
      Fade margin audit of north, 2026-11-03 to 2026-11-03, with neighbours within 10 km
      Links: 3 audited, 0 flagged, 0 not audited
      Fades past the margin: 0 flagged, 0 left out as no neighbour shared them

      Check by hand, as these may have faded deeper than they show:
        hill: 1 silence in or beside a fade, the first from 2026-11-03T01:00:00Z

      """
  })
}

test "silences go by each link's own interval, and may be at either end of the span" {
  var links = dry_hops()
  links[0] = links[0].reads("01:00:00", -60, day: 3)
    .misses("01:15:00", "01:15:00")
    .reads("06:00:00", -60, day: 3)
    .reads("06:15:00", none, day: 3)
    .misses("12:00:00", "12:00:00")
    .reads("23:00:00", -60, day: 3)
    .misses("23:15:00", "23:45:00")
  links[1] = links[1].reads("01:00:00", -48, day: 3)
  links[1].readings.retain(reading => reading.at == reading.at.round_down(1h))
  links[2] = links[2].misses("00:00:00", "00:15:00").reads("00:30:00", -50, day: 3)

  of_hill = """
      hill: 1 null reading in or near a fade, the first at 2026-11-03T06:15:00Z
      hill: 2 silences in or beside a fade, the first from 2026-11-03T01:00:00Z

    """
  of_moor = "  moor: 1 silence in or beside a fade, the first from 2026-11-03T00:00:00Z\n"
  (options, audited, lines) = each(("", 3, of_hill + of_moor), ("--link hill", 1, Text(of_hill)))
  with Peers = quick_api(links) {
    with_api(() => {
      run = run_chosen(options)
      expect run.exit_code == 0
      expect run.report.cut('\n').1
        == "Links: {audited} audited, 0 flagged, 0 not audited\n{no_fades}{check_by_hand}{lines}"

      expect run_chosen("{options} --store season") == run
      expect run_offline(3, 3, options) == CommandResult { stdout: run.report }
    })
  }
}

// Some of these are exactly one and a half times others, or just over that.
table Step  | time: Duration {
  ten       | 10m
  fifteen   | 15m
  just_over | 15m + 1ms
  twenty    | 20m
  thirty    | 30m
}

type Steps = List<(Step, Poll)> where it.size <= 6

// The link is polled onward from the day's start, and backward from its end. Clear levels at noon
// keep its baseline at -40 dBm.
test "however a link is polled, its silences in or beside a fade are those of the model" (
  morning: Steps,
  evening: Steps,
  at_midnight: Poll,
  noon_step: Step,
  design: Design,
) {
  var at = november(1, "00:00:00"), drawn = [at_midnight.reading(at)].map(reading => reading)
  for (step, poll) in morning {
    at += step.time
    drawn.push(poll.reading(at))
  }

  at = november(2, "00:00:00")
  for (step, poll) in evening {
    at -= step.time
    drawn.push(poll.reading(at))
  }

  readings = drawn.filter_map(reading => reading)
  low = readings.count(reading => (reading.drop else 0) > 0)
  noon = polled(List.filled(max(low, 1), some(0)), november(1, "12:00:00"), noon_step.time)
  link = FakeLink {
    name: "hill",
    lat: "50",
    margin: design.margin,
    readings: (readings + noon).sorted_by(reading => reading.at),
  }

  doubts = report_on([link]).cut_text(check_by_hand).1 else ""
  expect doubts == model_doubts(link, model_fades(link, 3, 30m), 30m, days: 1)
}
