// Whatever earlier runs did to a store, and however they ended, the next gives the right report.
import server/scenarios {
  Peers, checkpoint, current_failure, move_clock, run_command, set_peer_deadline, wait,
}
import ../main { with_api }
import ./fake_api { FakeApi, quick_api }
import ./fake_links { november, patchy_pair }
import ./runs { Audit, days_of_november, fresh_report, run_audit, run_offline, stored }
import ./store_files { Damage, all_files, link_files }

with scenarios, Peers = FakeApi {}

data Visit { first: Int, last: Int, kind: VisitKind } where 1 <= first <= last <= 6

type VisitKind = online | offline | vale_is_lost | after_damage(Damage)

type Visits = List<Visit> where 1 <= it.size <= 4

// The queries that a link needs, if the store has the days in `kept`.
fn model_queries(name: Str, kept: Set<Int>, visit: Visit) -> List<Text> {
  days = List.filled_by(visit.last - visit.first + 1, n => visit.first + n)
  days
    .split_where(day => kept.has(day))
    .filter(run => not run.is_empty())
    .map(run => { "{name} 11-0{run[0]} 11-0{run[run.size - 1] + 1}" })
}

// Today is the 7th, so the 6th is never kept.
test "whatever runs came before, the report is a fresh one's, and only lacking days are asked for" (
  visits: Visits,
) with Peers = quick_api(patchy_pair()) {
  with_api(() => {
    move_clock(november(7, "12:00:00") - Moment.from_ms(checkpoint().at))
    var of_hill = Set<Int>(), of_vale = Set<Int>(), has_list = false
    for visit in visits {
      days = List.filled_by(visit.last - visit.first + 1, n => visit.first + n)
      audit = "{days_of_november(visit.first, visit.last)} --max-gap 3h"
      is_vale_lost = visit.kind is :vale_is_lost and not days.all(day => of_vale.has(day))
      Peers.links[1].status = if is_vale_lost { 404 } else { 200 }
      fresh = run_audit(audit)

      if visit.kind is :offline {
        run = run_offline(visit.first, visit.last, "--max-gap 3h")
        lacking = [of_hill, of_vale].map(kept => days.count(day => not kept.has(day)))
        if not has_list {
          expect run.exit_code == 1 and run.stdout == ""
        } else if lacking == [0, 0] {
          expect run.exit_code == fresh.exit_code and run.stdout == fresh.report
        } else {
          expect run.exit_code == 3
          for i, name in ["hill", "vale"] {
            line = "  {name}: the store lacks {lacking[i]} of {days.size} days\n"
            expect run.stdout.contains(line) == (lacking[i] > 0)
          }
        }

        continue
      }

      if visit.kind is :after_damage(damage) {
        for path in link_files() { damage.apply(path) }
        (of_hill, of_vale) = (Set(), Set())
      }

      var for_vale = model_queries("vale", of_vale, visit)
      if is_vale_lost { for_vale.truncate(1) }
      queries = model_queries("hill", of_hill, visit) + for_vale
      expect run_audit("{audit} --store season") == Audit { ..fresh, queries }

      has_list = true
      of_hill.extend(days.filter(day => day < 6))
      if not is_vale_lost { of_vale.extend(days.filter(day => day < 6)) }
    }
  })
}

// The fake doesn't throttle here, as no program could keep a wait whose reply was lost. It still
// checks the limit over all three runs.
test "however a run ends, the next gives the right report, and a kill loses only one query"
    with Peers = quick_api(patchy_pair()) {
  set_time_limit(120s)
  Peers.requests = 4

  // A new margin for vale leaves the report as it is, but the run has to replace the kept list.
  margin = each(30, 31)
  with_api(() => {
    set_peer_deadline("nms", 0s)
    expected = fresh_report(1, 5)
    wait(5s)
    _ = run_audit(stored(3, 3))
    Peers.links[1].margin = margin

    earlier = Peers.queries.size
    run = simulate(() => run_command(stored(1, 5)))
    if run.exit_code == 0 { expect run.stdout == expected }
    asked = copy Peers.queries[earlier..]

    // A run that can't write its pace and is then killed leaves nothing for any program to go by.
    if run.exit_code is 137 | 143 and run.stderr.contains(".pace-") { wait(5s) }

    offline = run_offline(1, 5)
    has_warned = run.stderr.contains("warning")
    if has_warned and not all_files().any(path => path.contains("/region-")) {
      expect offline.exit_code == 1  // The list was dropped, as it couldn't be replaced.
    } else {
      expect offline.stdout == expected
        or (offline.exit_code == 3 and offline.stdout.contains("lacks"))
    }

    next = run_audit(stored(1, 5))
    expect next.exit_code == 0 and next.report == expected

    // A query that couldn't be written is lost too, which the run has warned of.
    if current_failure() is some(:kill | :power_loss(_)) and not has_warned {
      expect next.queries.all(query => not asked.has(query) or query == asked.last())
    }
  })
}
