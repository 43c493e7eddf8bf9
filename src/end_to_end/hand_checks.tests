// Which links are named to check by hand.
import server/scenarios { CommandResult, Peers, run_command }
import ../main { with_api }
import ./fake_api { FakeApi, quick_api }
import ./fake_links { FakeLink, FakeReading, dry_hops, hill, november, polled, vale }
import ./report_model { Design, Poll, model_doubts, model_fades }
import ./runs { check_by_hand, report_on, run_audit, run_offline, wet_day }

with scenarios, Peers = FakeApi {}

test "a link that lost its signal in a fade is named, but not flagged" {
  outage = hill()
    .reads(november(1, "01:00:00"), -60)
    .reads(november(1, "01:15:00"), none)
    .reads(november(1, "01:30:00"), none)
    .reads(november(1, "01:45:00"), -55)
    .reads(november(1, "12:00:00"), none)
  expect report_on([outage, vale().reads(november(1, "01:15:00"), -48)]) == """
    Links: 2 audited, 0 flagged, 0 not audited
    Fades past the margin: 0 flagged, 0 left out as no neighbour shared them

    Check by hand, as these may have faded deeper than they show:
      hill: 2 null readings in or near a fade, the first at 2026-11-01T01:15:00Z

    """
}

test "a count of nulls is written in plain digits, however large" {
  first = november(1, "01:00:01")
  var outage = hill().reads(november(1, "01:00:00"), -60)
  outage.readings.append(List.filled_by(1000, n => FakeReading {
    at: first + 100ms * n,
    drop: none,
  }))

  expect report_on([outage]).contains("hill: 1000 null readings in or near a fade")
}

test "a link with levels on fewer than half of the days is named" {
  var silent = hill()
  silent.readings.truncate(1)
  expect report_on([silent, vale(days: 15)], days: 30) == """
    Links: 2 audited, 0 flagged, 0 not audited
    Fades past the margin: 0 flagged, 0 left out as no neighbour shared them

    Check by hand, as these may have faded deeper than they show:
      hill: levels on only 1 of 30 days

    """
}

test "links to check by hand come between the flagged and the unaudited, and still corroborate" {
  links = [
    FakeLink { name: "mill", lat: "50.02", readings: [] },
    vale().reads(november(1, "01:15:00"), -48),
    hill().reads(november(1, "01:15:00"), -76).reads(november(1, "01:30:00"), none),
  ]
  with Peers = FakeApi { links } {
    with_api(() => {
      run = run_command("--region north --from 2026-11-01 --to 2026-11-03")
      expect run.exit_code == 3 and run.stdout.contains("2 audited, 1 flagged, 1 not audited")
      expect run.stdout.cut_text("    shared by ").1 == """
        vale, 1.113 km away: 8.00 dB, 2026-11-01T01:15:00Z to 2026-11-01T01:15:00Z

        Check by hand, as these may have faded deeper than they show:
          vale: levels on only 1 of 3 days
          hill: 1 null reading in or near a fade, the first at 2026-11-01T01:30:00Z
          hill: levels on only 1 of 3 days

        Not audited, so these can't corroborate their neighbours either:
          mill: it has no readings in this span

        """
    })
  }
}

// ## Silences

test "a link that couldn't be polled during a fade is named" with Peers = quick_api(dry_hops()) {
  Peers.links[0] = hill(days: 3)
    .reads(november(3, "01:00:00"), -65)
    .misses(november(3, "01:15:00"), november(3, "01:45:00"))
    .reads(november(3, "02:00:00"), -65)
  Peers.links[1] = vale(days: 3).reads(november(3, "01:15:00"), -48)
  with_api(() => {
    run = run_command(wet_day)
    expect run.exit_code == 0 and run.stdout == """
      Fade margin audit of north, 2026-11-03 to 2026-11-03, with neighbours within 10 km
      Links: 3 audited, 0 flagged, 0 not audited
      Fades past the margin: 0 flagged, 0 left out as no neighbour shared them

      Check by hand, as these may have faded deeper than they show:
        hill: 1 silence in or beside a fade, the first from 2026-11-03T01:00:00Z

      """
  })
}

const no_fades = "Fades past the margin: 0 flagged, 0 left out as no neighbour shared them\n"

test "silences go by each link's own interval, and may be at either end of the span" {
  var links = dry_hops()
  links[0] = links[0].reads(november(3, "01:00:00"), -60)
    .misses(november(3, "01:15:00"), november(3, "01:15:00"))
    .reads(november(3, "06:00:00"), -60)
    .reads(november(3, "06:15:00"), none)
    .misses(november(3, "12:00:00"), november(3, "12:00:00"))
    .reads(november(3, "23:00:00"), -60)
    .misses(november(3, "23:15:00"), november(3, "23:45:00"))
  links[1] = links[1].reads(november(3, "01:00:00"), -48)
  links[1].readings.retain(reading => reading.at == reading.at.round_down(1h))
  links[2] = links[2].misses(november(3, "00:00:00"), november(3, "00:15:00"))
    .reads(november(3, "00:30:00"), -50)

  of_hill = """
      hill: 1 null reading in or near a fade, the first at 2026-11-03T06:15:00Z
      hill: 2 silences in or beside a fade, the first from 2026-11-03T01:00:00Z

    """
  of_moor = "  moor: 1 silence in or beside a fade, the first from 2026-11-03T00:00:00Z\n"
  (options, audited, lines) = each(("", 3, of_hill + of_moor), ("--link hill", 1, Text(of_hill)))
  with Peers = quick_api(links) {
    with_api(() => {
      run = run_audit("{wet_day} {options}")
      expect run.exit_code == 0
      expect run.after_title()
        == "Links: {audited} audited, 0 flagged, 0 not audited\n{no_fades}{check_by_hand}{lines}"

      expect run_audit("{wet_day} {options} --store season") == run
      expect run_offline(3, 3, options) == CommandResult { stdout: run.report }
    })
  }
}

// Some of these are exactly one and a half times others, or just over that.
table Step  | time: Duration {
  ten       | 10m
  fifteen   | 15m
  just_over | 15m + 1ms
  twenty    | 20m
  thirty    | 30m
}

type Steps = List<(Step, Poll)> where it.size <= 6

// The link is polled onward from the day's start, and backward from its end. Clear levels at noon
// keep its baseline at -40 dBm.
test "however a link is polled, its silences in or beside a fade are those of the model" (
  morning: Steps,
  evening: Steps,
  at_midnight: Poll,
  noon_step: Step,
  design: Design,
) {
  var at = november(1, "00:00:00"), drawn = [at_midnight.reading(at)].map(reading => reading)
  for (step, poll) in morning {
    at += step.time
    drawn.push(poll.reading(at))
  }

  at = november(2, "00:00:00")
  for (step, poll) in evening {
    at -= step.time
    drawn.push(poll.reading(at))
  }

  readings = drawn.filter_map(reading => reading)
  low = readings.count(reading => (reading.drop else 0) > 0)
  noon = polled(november(1, "12:00:00"), List.filled(max(low, 1), some(0)), noon_step.time)
  link = FakeLink {
    name: "hill",
    lat: "50",
    margin: design.margin,
    readings: (readings + noon).sorted_by(reading => reading.at),
  }

  doubts = report_on([link]).cut_text(check_by_hand).1 else ""
  expect doubts == model_doubts(link, model_fades(link, 3, 30m), 30m, days: 1)
}
