// Audits of the links that --link chooses.
import server/scenarios { CommandResult, Peers, run_command }
import ../main { with_api }
import ./fake_api { FakeApi, quick_api }
import ./fake_links { FakeLink, Flaw, november, rainy_pair, steady, three_hops, vale, with_dip }
import ./report_model { Route, Site }
import ./runs {
  Audit, both_lack, days_of_november, fresh_report, not_audited, run_audit, run_offline, stored,
  wet_day,
}

with scenarios, Peers = FakeApi {}

fn title_for(links: Str) -> Text {
  "Fade margin audit of {links} in north, 2026-11-03 to 2026-11-03, with neighbours within 10 km\n"
}

const hill_flagged = """
  Fades past the margin: 1 flagged, 0 left out as no neighbour shared them

  hill: 6.00 dB past its margin of 30.00 dB
    clear sky -40.00 dBm, 1 fade flagged
    36.00 dB, 2026-11-03T01:15:00Z to 2026-11-03T01:15:00Z
      shared by vale, 1.113 km away: 8.00 dB, 2026-11-03T01:15:00Z to 2026-11-03T01:15:00Z

  """

test "the report is for the chosen links, and an id that's given twice counts once"
    with Peers = quick_api(three_hops()) {
  Peers.links[2].status = each(200, 404)
  with_api(() => {
    run = run_audit("{wet_day} --link vale --link hill --link vale")
    expect run.exit_code == 0 and run.queries == ["hill 11-03 11-04", "vale 11-03 11-04"]
    expect run.report
      == title_for("2 links") + "Links: 2 audited, 1 flagged, 0 not audited\n" + hill_flagged
  })
}

test "a neighbour that wasn't chosen corroborates, but isn't flagged, counted or doubted"
    with Peers = quick_api(three_hops()) {
  Peers.links[1] = FakeLink { ..Peers.links[1], margin: 5 }.reads(november(3, "01:30:00"), none)
  with_api(() => {
    expect fresh_report(3, 3).contains("\nvale: 3.00 dB past")
    expect fresh_report(3, 3).contains("\n  vale: 1 null reading")

    run = run_audit("{wet_day} --link hill")
    expect run.exit_code == 0
    expect run.report
      == title_for("1 link") + "Links: 1 audited, 1 flagged, 0 not audited\n" + hill_flagged
  })
}

test "ids that the region doesn't list are all named, and no levels are asked for"
    with Peers = quick_api(each(three_hops(), [])) {
  with_api(() => {
    run = run_command("{wet_day} --link moor --link Hill --link vale,moor")
    expect run.exit_code == 1 and run.stdout == "" and Peers.fetched.is_empty()
    expect run.stderr.contains("no link Hill\n") and run.stderr.contains(`no link "vale,moor"`)
    expect run.stderr.contains("no link moor") == Peers.links.is_empty()
  })
}

test "an id is taken just as it's given" {
  id = each("vale,moor", " hill", "HILL", "a=b&c", "-x", "é")
  with Peers = quick_api(three_hops() + [steady(id, "52", days: 3)]) {
    with_api(() => {
      expect run_audit("{wet_day} '--link={id}'").report == title_for("1 link") + """
        Links: 1 audited, 0 flagged, 0 not audited
        Fades past the margin: 0 flagged, 0 left out as no neighbour shared them

        """
    })
  }
}

test "a link with no neighbours is fetched alone, and can then be audited offline"
    with Peers = quick_api(three_hops()) {
  report = title_for("1 link") + """
    Links: 1 audited, 0 flagged, 0 not audited
    Fades past the margin: 0 flagged, 1 left out as no neighbour shared them

    """
  with_api(() => {
    expect run_audit("{wet_day} --link moor --store season")
      == Audit { exit_code: 0, report, queries: ["moor 11-03 11-04"] }
    expect run_offline(3, 3, "--link moor") == CommandResult { stdout: report }

    // The store has the whole list, and doesn't take the other links to have been fetched.
    expect run_offline(3, 3).stdout.ends_with(both_lack("1 of 1"))
    expect run_audit(stored(3, 3)).queries == ["hill 11-03 11-04", "vale 11-03 11-04"]
  })
}

test "a neighbour is only fetched if it could corroborate a chosen link's fade past its margin" {
  (options, asked) = each(
    ("--link hill", "hill vale"),
    ("--link vale", "vale"),
    ("--link hill --radius 1.112", "hill"),
    ("--link hill --radius 1.113", "hill vale"),
    ("--link hill --radius 200", "hill vale moor beyond"),
    ("--link back --link hill", "hill back vale"),
    ("--link beyond --link hill", "hill beyond vale"),
    ("--link level", "level"),
  )

  // Vale is past its margin in one run, but the link beyond it is too far from hill.
  var links = three_hops() + [steady("beyond", "50.095", days: 3)]
  if options == "--link hill" { links[1].margin = 5 }
  links.push(FakeLink { ..links[0], name: "back", lons: ("8.02", "8") })
  links.push(FakeLink { ..links[0], name: "level", margin: 36 })
  with Peers = quick_api(links) {
    with_api(() => expect run_audit("{wet_day} {options}").queried_links().join(" ") == asked)
  }
}

// ## Links that can't be audited

test "a chosen link that can't be audited is named, and needs no neighbours" {
  moor = three_hops()[2]
  (broken, reason, asked) = each(
    (FakeLink { ..moor, status: 404 }, "answered 404", 1),
    (FakeLink { ..moor, readings: [] }, "it has no readings in this span", 1),
    (FakeLink { ..moor, margin: 201 }, "its margin of 201 dB is impossible", 0),
  )
  unplanned = FakeLink { ..vale(), name: "unplanned", margin: -1 }
  with Peers = quick_api(rainy_pair() + [broken, unplanned]) {
    with_api(() => {
      run = run_audit("{wet_day} --link moor --radius 200")
      expect run.exit_code == 3 and run.queries.size == asked
      expect run.after_title()
        == "Links: 0 audited, 0 flagged, 1 not audited\n"
          + "Fades past the margin: 0 flagged, 0 left out as no neighbour shared them\n"
          + "{not_audited}  moor: {reason}\n"

      // Neither is any concern of a run that doesn't choose or need it.
      expect run_audit("{wet_day} --link vale").exit_code == 0
      expect run_audit("{wet_day} --link hill").report.cut_text(not_audited).1
        == "  unplanned: its margin of -1 dB is impossible\n"
    })
  }
}

test "a neighbour that's needed and can't be read is named, though it isn't in the totals"
    with Peers = quick_api(three_hops()) {
  lone = title_for("1 link")
    + "Links: 1 audited, 0 flagged, 0 not audited\n"
    + "Fades past the margin: 0 flagged, 1 left out as no neighbour shared them\n{not_audited}"
  Peers.links[1].status = 404
  with_api(() => {
    lost = run_audit("{wet_day} --link hill --store season")
    expect lost.exit_code == 3 and lost.report == "{lone}  vale: answered 404\n"
    offline = run_offline(3, 3, "--link hill")
    expect offline.exit_code == 3
      and offline.stdout == "{lone}  vale: the store lacks 1 of 1 days\n"

    // Hill is in the store now, and still needs its neighbour.
    Peers.links[1].status = 200
    mended = run_audit("{wet_day} --link hill --store season")
    expect mended.exit_code == 0 and mended.queries == ["vale 11-03 11-04"]
    expect mended.report.ends_with(hill_flagged)
    expect run_offline(3, 3, "--link hill") == CommandResult { stdout: mended.report }
  })
}

test "a neighbour that's needed and has no margin is named, and its levels aren't asked for"
    with Peers = quick_api(three_hops()) {
  Peers.links[1].flaw = :null_margin
  with_api(() => {
    named = fresh_report(3, 3).cut_text(not_audited).1 else panic("a whole audit names vale")
    expect named.starts_with("  vale: its entry can't be read")

    report = title_for("1 link")
      + "Links: 1 audited, 0 flagged, 0 not audited\n"
      + "Fades past the margin: 0 flagged, 1 left out as no neighbour shared them\n"
      + "{not_audited}{named}"
    for options in ["--link hill", "--link hill --store season"] {
      expect run_audit("{wet_day} {options}")
        == Audit { exit_code: 3, report, queries: ["hill 11-03 11-04"] }
    }

    offline = run_offline(3, 3, "--link hill")
    expect offline.exit_code == 3 and offline.stdout == report
  })
}

test "a link that has no margin isn't named unless it's known to be a needed neighbour" {
  deep = three_hops()[0]
  unplanned = FakeLink { ..three_hops()[1], flaw: :null_margin }
  (chosen, first, second) = each(
    ("moor", deep, unplanned),
    ("hill", deep.reads(november(3, "01:15:00"), -60), unplanned),
    ("hill", deep, FakeLink { ..unplanned, lat: deep.lat }),
    ("hill", deep, FakeLink { ..unplanned, flaw: :no_a }),
  )
  with Peers = quick_api([first, second, three_hops()[2]]) {
    with_api(() => {
      run = run_audit("{wet_day} --link {chosen}")
      expect run.exit_code == 0 and not run.report.contains("vale")
    })
  }
}

test "a chosen link's report can have every section, and every reason to check it by hand" {
  patchy = rainy_pair()[0]
    .misses(november(1, "00:00:00"), november(2, "23:45:00"))
    .reads(november(3, "01:30:00"), none)
    .reads(november(3, "06:00:00"), -60)
    .misses(november(3, "06:15:00"), november(3, "06:15:00"))
  ford = FakeLink { ..steady("ford", "50.02"), status: 404 }
  mill = FakeLink { ..steady("mill", "50.03"), margin: 201 }
  with Peers = quick_api([patchy, rainy_pair()[1], ford, mill]) {
    with_api(() => {
      run = run_audit("{days_of_november(1, 3)} --link hill")
      expect run.exit_code == 3 and run.queried_links() == ["hill", "vale", "ford"]
      expect run.report == """
        Fade margin audit of 1 link in north, 2026-11-01 to 2026-11-03, with neighbours within 10 km
        Links: 1 audited, 1 flagged, 0 not audited
        Fades past the margin: 1 flagged, 0 left out as no neighbour shared them

        hill: 6.00 dB past its margin of 30.00 dB
          clear sky -40.00 dBm, 1 fade flagged
          36.00 dB, 2026-11-03T01:15:00Z to 2026-11-03T01:15:00Z
            shared by vale, 1.113 km away: 8.00 dB, 2026-11-03T01:15:00Z to 2026-11-03T01:15:00Z

        Check by hand, as these may have faded deeper than they show:
          hill: 1 null reading in or near a fade, the first at 2026-11-03T01:30:00Z
          hill: 1 silence in or beside a fade, the first from 2026-11-03T06:00:00Z
          hill: levels on only 1 of 3 days

        Not audited, so these can't corroborate their neighbours either:
          mill: its margin of 201 dB is impossible
          ford: answered 404

        """
    })
  }
}

// Each way in which a link can fail to be audited.
type Trouble = entry(Flaw) | huge_margin | off_the_earth | no_history | no_readings

fn Trouble.hides_ends(self) -> Bool { self is :entry(:no_a) | :off_the_earth }

fn Trouble.given_to(self, link: FakeLink) -> FakeLink {
  match self {
    :entry(flaw) => FakeLink { ..link, flaw }
    :huge_margin => FakeLink { ..link, margin: 201 }
    :off_the_earth => FakeLink { ..link, lat: "91" }
    :no_history => FakeLink { ..link, status: 404 }
    :no_readings => FakeLink { ..link, readings: [] }
  }
}

data Troubled { site: Site, route: Route, is_deep: Bool, is_chosen: Bool, trouble: Trouble? }

type Others = List<Troubled> where 1 <= it.size <= 8

// Every link fades at the same time, and only sites that are next to each other are in reach. The
// first link is always chosen, and always needs its neighbours.
test "whatever keeps a needed link from being audited, it's named just as a whole audit names it" (
  others: Others,
) {
  first = Troubled { site: 0, route: :eastward, is_deep: true, is_chosen: true, trouble: none }
  region = [first] + others
  positions = List.filled_by(region.size, i => Int(i))
  sound = positions.map(i => {
    link = with_dip(
      "L{i}",
      "50.0{region[i].site}",
      november(2, "01:15:00"),
      if region[i].is_deep { 36 } else { 8 },
    )
    FakeLink { ..link, lons: (region[i].route.lons.0, region[i].route.lons.1) }
  })

  chosen = positions.filter(i => region[i].is_chosen)
  needed = positions.filter(i => {
    other = region[i]
    chosen.has(i)
      or (other.trouble?.hides_ends() != true and chosen.any(at => {
        own = region[at]
        own.is_deep
          and own.trouble is none
          and (own.site - other.site).abs() <= 1
          and (own.site != other.site or own.route.path != other.route.path)
      }))
  })

  links = positions.map(i => region[i].trouble?.given_to(sound[i]) else sound[i])
  with Peers = quick_api(links) {
    with_api(() => {
      audit = "{days_of_november(2, 2)} --radius 1.5"
      whole = run_audit(audit).lines_under(not_audited)
      named = whole.filter(line => needed.any(i => line.starts_with("L{i}:")))
      expect named.size == needed.count(i => region[i].trouble is not none)

      run = run_audit(audit + chosen.map(i => " --link L{i}").join(""))
      expect run.lines_under(not_audited) == named
      expect run.exit_code == if named.is_empty() { 0 } else { 3 }

      lost = chosen.count(i => region[i].trouble is not none)
      expect run.report.contains("flagged, {lost} not audited")
      expect run.queried_links().sorted()
        == needed
          .filter(i => region[i].trouble is none | some(:no_history | :no_readings))
          .map(i => "L{i}")
    })
  }
}
