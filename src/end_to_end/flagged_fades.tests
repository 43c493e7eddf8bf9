// Which fades are flagged, and which neighbours corroborate them.
import server/scenarios { Peers, run_command }
import ../main { with_api }
import ./fake_api { FakeApi }
import ./fake_links { FakeLink, hill, november, polled, vale }
import ./runs { north, north_report, report_on }

with scenarios, Peers = FakeApi {}

test "the shared fade is flagged, and the lone and the distant ones aren't" {
  with_api(() => {
    run = run_command(north)
    expect run.stdout == north_report and run.exit_code == 0
    expect run.stderr.contains("the API asked for a wait of 25s")
  })
}

test "the radius and the threshold decide what corroborates" {
  (option, flagged) = each(("--radius 60", 2), ("--radius 1.1", 0), ("--threshold 8", 0))
  with_api(
    () => expect run_command("{north} {option}").stdout.contains("4 audited, {flagged} flagged")
  )
}

// The depths of the events that a report lists.
fn listed_depths(report: Str) -> List<Text> {
  report.lines().filter_map(line => {
    (depth, rest) = line.trim().cut_text(" dB, ")
    if rest is not none and depth.to_float() is not none { Text(depth) } else { none }
  })
}

// Hill's first two faded samples are 30 minutes apart, and its next two are 45.
const showery: List<FakeLink> = [
  FakeLink {
    name: "hill",
    lat: "50.00",
    readings: polled(november(2, "00:00:00"), [
      31,
      none,
      34,
      0,
      35,
      none,
      none,
      32,
      0,
      33,
      0,
      0,
      0,
      0,
    ]),
  },
  FakeLink {
    name: "vale",
    lat: "50.01",
    readings: polled(november(2, "00:00:00"), List.filled(10, some(8)) + List.filled(11, some(0))),
  },
]

test "--max-gap decides where a fade ends, and --worst how many are listed"
    with Peers = FakeApi { links: showery } {
  (options, flagged, depths) = each(
    ("", 4, "35.00 34.00 33.00"),
    ("--worst 1", 4, "35.00"),
    ("--worst 9", 4, "35.00 34.00 33.00 32.00"),
    ("--worst 9 --max-gap 29m", 5, "35.00 34.00 33.00 32.00 31.00"),
    ("--worst 9 --max-gap 44m", 4, "35.00 34.00 33.00 32.00"),
    ("--worst 9 --max-gap 45m", 3, "35.00 34.00 33.00"),
  )
  with_api(() => {
    run = run_command("{north} {options}")
    expect run.exit_code == 0 and run.stdout.contains("dBm, {flagged} fades flagged")
    expect listed_depths(run.stdout).join(" ") == depths
  })
}

test "the span is from the start of its first day to the end of its last" {
  (days, quarter, flagged) = each(
    ("--from 2026-11-02 --to 2026-11-02", 95, 1),
    ("--from 2026-11-02 --to 2026-11-02", 96, 0),
    ("--from 2026-11-03 --to 2026-11-03", 95, 0),
    ("--from 2026-11-03 --to 2026-11-03", 96, 1),
  )
  readings = polled(
    november(2, "00:00:00"),
    List.filled_by(100, n => some(if n == quarter { 35 } else { 0 })),
  )
  links = [
    FakeLink { name: "a", lat: "50", readings },
    FakeLink { name: "b", lat: "50.01", margin: 40, readings },
  ]
  with Peers = FakeApi { links } {
    with_api(() => {
      expect run_command("--region north {days}").stdout.contains("2 audited, {flagged} flagged")
    })
  }
}

test "links that are polled a second apart share a short fade" {
  late = vale().reads(november(1, "01:15:00"), -48).polled_later(1s)
  expect report_on([hill().reads(november(1, "01:15:00"), -76), late]) == """
    Links: 2 audited, 1 flagged, 0 not audited
    Fades past the margin: 1 flagged, 0 left out as no neighbour shared them

    hill: 6.00 dB past its margin of 30.00 dB
      clear sky -40.00 dBm, 1 fade flagged
      36.00 dB, 2026-11-01T01:15:00Z to 2026-11-01T01:15:00Z
        shared by vale, 1.113 km away: 8.00 dB, 2026-11-01T01:15:01Z to 2026-11-01T01:15:01Z

    """
}

test "a fade that begins as its neighbour is seen to be clear isn't shared" {
  expect report_on([
    hill().reads(november(1, "01:15:00"), -76),
    vale().reads(november(1, "01:30:00"), -48),
  ]).contains("margin: 0 flagged, 1 left out")
}

test "a fade runs on for --max-gap at most, and keeps its last sample even if that's 0" {
  (lag, max_gap, flagged) = each((5m - 1ms, "5m", 1), (5m, "5m", 0), (0s, "0s", 1), (1ms, "0s", 0))
  deep = hill().reads(november(1, "01:15:00"), -76)
  shallow = vale().reads(november(1, "01:15:00"), -48)
  links = each([deep, shallow.polled_later(lag)], [deep.polled_later(lag), shallow])
  expect report_on(links, options: "--max-gap {max_gap}").contains("2 audited, {flagged} flagged")
}

test "a link's other direction doesn't corroborate it" {
  forth = hill().reads(november(1, "01:15:00"), -76)
  back = FakeLink { ..forth, name: "hill-back", lons: ("8.02", "8") }
  expect report_on([forth, back]).contains("margin: 0 flagged, 2 left out")

  report = report_on([forth, back, vale().reads(november(1, "01:15:00"), -48)])
  expect report.contains("3 audited, 2 flagged") and report.contains("2 flagged, 0 left out")
  expect report.count("shared by") == 2 and report.count("shared by vale,") == 2
}

test "a link that has only one of the same ends, or nearly the same two, does corroborate" {
  forth = hill().reads(november(1, "01:15:00"), -76)
  (a, b) = each(("8", "8.03"), ("8.02", "8.03"), ("8.02", "8.000000000001"))
  expect report_on([forth, FakeLink { ..forth, name: "spur", lons: (a, b) }])
    .contains("2 flagged, 0 left out")
}

test "a neighbour is shown with its deepest fade that can be rain, and a lasting drop can be flagged" {
  var lowered = FakeLink { ..vale(days: 4), margin: 8 }
  for edit reading in lowered.readings[..100] { reading.drop = 9 }
  links = [
    hill(days: 4)
      .reads(november(2, "00:45:00"), -76)
      .reads(november(2, "01:00:00"), -76)
      .reads(november(2, "01:15:00"), -76),
    lowered.reads(november(2, "01:15:00"), -44),
  ]
  report = report_on(links, days: 4)
  expect report.contains("shared by vale, 1.113 km away: 4.00 dB, 2026-11-02T01:15:00Z")
  expect report.contains("\nvale: 1.00 dB past its margin")
}

test "a drop that lasts for over 24 hours corroborates nothing" {
  (since, totals) =
    each(("01:00:00", "0 flagged, 1 left out"), ("01:15:00", "1 flagged, 0 left out"))
  var lowered = vale(days: 10)
  for edit reading in lowered.readings {
    if november(8, since) <= reading.at <= november(9, "01:15:00") { reading.drop = 5 }
  }

  links = [hill(days: 10).reads(november(9, "01:15:00"), -76), lowered]
  expect report_on(links, days: 10).contains("margin: {totals}")
}

test "a fade that's no deeper than the threshold corroborates nothing, but can be flagged" {
  unplanned = FakeLink { ..vale().reads(november(1, "01:15:00"), -40.1), margin: 0 }
  expect report_on([hill().reads(november(1, "01:15:00"), -76), unplanned]) == """
    Links: 2 audited, 1 flagged, 0 not audited
    Fades past the margin: 1 flagged, 1 left out as no neighbour shared them

    vale: 0.10 dB past its margin of 0.00 dB
      clear sky -40.00 dBm, 1 fade flagged
      0.10 dB, 2026-11-01T01:15:00Z to 2026-11-01T01:15:00Z
        shared by hill, 1.113 km away: 36.00 dB, 2026-11-01T01:15:00Z to 2026-11-01T01:15:00Z

    """
}
