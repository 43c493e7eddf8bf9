// What a store keeps, and what later runs make of it.
import server/scenarios {
  CommandResult, Peers, checkpoint, count_writes_containing, main_host, move_clock, read_file,
  read_file_bytes, run_command, set_disk_fault, set_peer, write_file,
}
import ../main { with_api }
import ./fake_api { FakeApi, quick_api }
import ./fake_links { FakeLink, hill, november, rainy_pair, with_dip }
import ./runs { Audit, both_lack, fresh_report, north_report, run_audit, run_offline, stored }
import ./store_files { Damage, all_files, link_files }

with scenarios, Peers = FakeApi {}

test "only the days that the store lacks are asked for, and new margins apply, offline too"
    with Peers = quick_api() {
  with_api(() => {
    expect run_audit(stored(3, 4)).queries == ["hill 11-03 11-05", "vale 11-03 11-05"]

    wider = run_audit(stored(1, 6))
    expect wider.queries
      == ["hill 11-01 11-03", "hill 11-05 11-07", "vale 11-01 11-03", "vale 11-05 11-07"]
    expect wider.report == fresh_report(1, 6) and wider.exit_code == 0
    expect wider.report.contains("hill: 6.00 dB past its margin of 30.00 dB")

    Peers.links[0].margin = 32
    again = run_audit(stored(1, 6))
    expect again.queries.is_empty()
    expect again.report.contains("hill: 4.00 dB past its margin of 32.00 dB")

    set_peer("nms", :down, optional: true)
    expect run_offline(1, 6) == CommandResult { stdout: again.report }
    expect run_offline(1, 6, "--radius 1").stdout.contains("margin: 0 flagged, 1 left out")

    longer = run_offline(1, 8)
    expect longer.exit_code == 3 and longer.stdout.contains("Links: 0 audited")
    expect longer.stdout.ends_with(both_lack("2 of 8"))
  })
}

test "a day is only kept if it ended at least 24 hours before the run began"
    with Peers = quick_api() {
  (began, first_lacking, lacking) = each(
    (november(4, "00:00:00"), "11-03", 2),
    (november(4, "23:59:50"), "11-03", 2),
    (november(3, "23:59:59"), "11-02", 3),
  )
  with_api(() => {
    // The run goes on into the next minute, and so perhaps the next day.
    set_peer("nms", :slow(20s))
    move_clock(began - Moment.from_ms(checkpoint().at))
    expect run_command(stored(1, 4)).exit_code == 0
    expect run_offline(1, 4).stdout.ends_with(both_lack("{lacking} of 4"))

    again = run_audit(stored(1, 4))
    expect again.queries == ["hill {first_lacking} 11-05", "vale {first_lacking} 11-05"]
    expect again.report == fresh_report(1, 4)
  })
}

test "days with no readings are kept too" with Peers = quick_api() {
  with_api(() => {
    first = run_audit(stored(20, 21))
    expect first.report.contains("hill: it has no readings in this span")
    expect run_audit(stored(20, 21)) == Audit { ..first, queries: [] }
  })
}

test "a failed query isn't kept and ends its link's queries, but an earlier one is kept"
    with Peers = quick_api() {
  with_api(() => {
    _ = [stored(3, 3), stored(6, 6)].map(arguments => run_audit(arguments))
    Peers.links[0] = each(
      FakeLink { ..hill(days: 8), status: 404, fails_after: november(5, "00:00:00") },
      hill(days: 8).reads(november(5, "12:00:00"), -999),
    )
    failed = run_audit(stored(1, 8))
    expect failed.exit_code == 3 and failed.report == fresh_report(1, 8)
    expect failed.queries.filter(query => query.starts_with("hill"))
      == ["hill 11-01 11-03", "hill 11-04 11-06"]

    Peers.links = rainy_pair()
    mended = run_audit(stored(1, 8))
    expect mended.queries == ["hill 11-04 11-06", "hill 11-07 11-09"]
    expect mended.report == fresh_report(1, 8)
  })
}

// ## Offline

test "--offline ignores NMS_URL and NMS_TOKEN" with Peers = quick_api() {
  with_api(() => {
    report = run_audit(stored(3, 3)).report
    for setting in ["NMS_URL=nonsense", "NMS_URL=https://other.example", "NMS_TOKEN='a\nb'"] {
      expect run_command("{setting} {stored(3, 3)} --offline") == CommandResult { stdout: report }
    }
  })
}

test "--offline uses the region's list as it was last fetched whole" {
  with_api(() => {
    expect run_audit(stored(1, 2)).report == north_report

    // Another region's list doesn't replace it, and nor does one that breaks off.
    elsewhere = "--region ../south --from 2026-11-01 --to 2026-11-02 --store season"
    expect run_audit(elsewhere).exit_code == 1
    expect run_command("{elsewhere} --offline").stderr.contains("has no links")
    Peers.links[0].margin = 32
    Peers.links[3].lat = "not JSON"
    expect run_audit(stored(1, 2)).exit_code == 1
    expect run_offline(1, 2).stdout == north_report

    // An entry that can't be used is kept with the rest.
    Peers.links[3].lat = "91"
    latest = run_audit(stored(1, 2))
    expect latest.report.contains("remote: its entry can't be read")
    expect run_offline(1, 2).stdout == latest.report
  })
}

test "a list that's out of date isn't used offline, if the new one couldn't be kept"
    with Peers = quick_api() {
  (margin, exit_code) = each((30, 0), (32, 1))
  with_api(() => {
    _ = run_audit(stored(3, 3))
    Peers.links[0].margin = margin
    main_host().edit_disk(disk => { disk.free_bytes = 0 })
    expect run_audit(stored(3, 3)).exit_code == 0
    expect run_offline(3, 3).exit_code == exit_code
  })
}

// ## Damage

test "a link whose second page failed is fetched again, and so is whatever is damaged"
    with Peers = quick_api() {
  Peers.page_size = 50
  Peers.loses_later_pages_of = "vale"
  damage = each(Damage.all)
  with_api(() => {
    partial = run_audit(stored(3, 3))
    expect partial.exit_code == 3 and partial.report.contains("\n  vale: answered 404")
    expect partial.report.contains("margin: 0 flagged, 1 left out")

    Peers.loses_later_pages_of = none
    whole = run_audit(stored(3, 3))
    expect whole.queries == ["vale 11-03 11-04"] and whole.exit_code == 0
    expect whole.report == fresh_report(3, 3) and whole.report.contains("\nhill: 6.00 dB past")

    for path in all_files() {
      damage.apply(path)
      offline = run_offline(3, 3)
      if path.contains("/link-") {
        expect offline.exit_code == 3 and offline.stdout.count("the store lacks 1 of 1 days") == 1
      } else if path.contains("/region-") {
        expect offline.exit_code == 1 and offline.stdout == ""
      } else {
        expect offline == CommandResult { stdout: whole.report }
      }

      again = run_audit(stored(3, 3))
      expect again.report == whole.report and again.exit_code == 0
      expect again.queries.size == if path.contains("/link-") { 1 } else { 0 }
    }
  })
}

test "one link's file doesn't pass for another's" with Peers = quick_api() {
  with_api(() => {
    first = run_audit(stored(3, 3))
    [a, b] = link_files() else panic("there are two links")
    (of_a, of_b) = (read_file_bytes(a) else [], read_file_bytes(b) else [])
    write_file(a, of_b)
    write_file(b, of_a)
    expect run_audit(stored(3, 3)) == first
  })
}

test "writes that fail get one warning, and don't change the report or the exit code"
    with Peers = quick_api() {
  has_begun = each(false, true)
  with_api(() => {
    write_file("season/readme.txt", "Histories for the north.\n")
    if has_begun { _ = run_audit(stored(3, 3)) }
    expected = fresh_report(1, 6)

    set_disk_fault(:full)
    run = run_command(stored(1, 6))
    expect run.exit_code == 0 and run.stdout == expected and run.stderr.count("warning") == 1

    set_disk_fault(:ok)
    later = run_audit(stored(1, 6))
    expect later.report == expected and later.queries.size == if has_begun { 4 } else { 2 }
  })
}

test "any id will do, and nothing is written but the store's own files" {
  ids: List<Text> = ["", ".", "..", "../out", "/tmp/out", "a\0b", "CON", "con", "é".repeat(300)]
  links = List.filled_by(
    ids.size,
    i => with_dip(ids[i], "50.0{i}", november(2, "01:15:00"), drop: 31 + i),
  )
  with Peers = quick_api(links) {
    with_api(() => {
      others: List<Text> = ["season/fade-audit-notes", "season/old/link-1", "season/readme.txt"]
      for path in others { write_file(path, path) }

      first = run_audit(stored(2, 2))
      expect first.report.contains("9 audited, 9 flagged") and first.report == fresh_report(2, 2)
      expect run_audit(stored(2, 2)) == Audit { ..first, queries: [] }
      expect run_offline(2, 2).stdout == first.report

      expect all_files().all(path => path.starts_with("season/"))
      expect others.all(path => read_file(path) == path)
      expect count_writes_containing("placeholder-token") == 0
    })
  }
}
