// What becomes of links whose levels can't be had, and when the API is given up.
import server/scenarios { Behavior, Peers, run_command, set_peer_behavior }
import ../main { with_api }
import ./fake_api { FakeApi, quick_api }
import ./fake_links { FakeLink, north_links, november, numbered, polled, three_hops }
import ./runs { check_by_hand, days_of_november, north, not_audited, run_audit, stored, wet_day }

with scenarios, Peers = FakeApi {}

test "links whose history can't be had are named, and the exit code is 3" {
  with_api(() => {
    set_peer_behavior("nms", Behavior { path: "/levels", response: :status(404) })
    run = run_command(north)
    expect run.exit_code == 3 and run.stdout.contains("0 audited, 0 flagged, 4 not audited")
    expect north_links.all(link => run.stdout.contains("\n  {link.name}: "))
  })
}

// Has the API serve links from L01 on, whose levels answer with `statuses`, and returns the
// arguments that audit them. Each has levels on one day of three, so that the report names those
// that it audited. If there are any positions in `kept`, an earlier run puts those links in a
// store.
fn set_up_links(statuses: [Int], kept: [Int] = []) -> Text {
  readings = polled(november(2, "00:00:00"), [0])
  links = List.filled_by(statuses.size, i => {
    FakeLink { name: numbered(i + 1), lat: "50", readings, status: statuses[i] }
  })

  if not kept.is_empty() {
    Peers.links = kept.map(i => FakeLink { ..links[i], status: 200 })
    expect run_audit(stored(1, 3)).exit_code == 0
    Peers.fetched = []
  }

  Peers.links = links
  if kept.is_empty() { days_of_november(1, 3) } else { stored(1, 3) }
}

// The lines for 15 links, if the first ten and the last are lost with `status`.
fn given_up_lines(status: Int) -> List<Text> {
  List.filled_by(15, i => {
    reason = if 10 <= i < 14 {
      "not asked for, as the API had stopped answering"
    } else {
      "answered {status}"
    }

    "{numbered(i + 1)}: {reason}"
  })
}

test "a dead site's ten radios don't end the audit" {
  with_api(() => {
    run = run_audit(set_up_links(List.filled(10, 500) + List.filled(5, 200)))
    expect run.exit_code == 3
    expect run.after_title().starts_with("Links: 5 audited, 0 flagged, 10 not audited\n")
  })
}

test "if the last link is lost too, no more are asked for" {
  with_api(() => {
    run = run_audit(set_up_links(List.filled(15, 500)))
    expect Peers.fetched
      == ([1, 2, 3, 4, 5, 6, 7, 8, 9, 10, 15].flat_map(n => List.filled(5, numbered(n))))
    expect run.exit_code == 3 and run.lines_under(not_audited) == given_up_lines(500)
  })
}

test "a link that's in the store is judged after the API is given up, and isn't the last one tried" {
  with_api(() => {
    run = run_audit(set_up_links(List.filled(15, 401), kept: [11, 14]))
    expect Peers.fetched == [1, 2, 3, 4, 5, 6, 7, 8, 9, 10, 14].map(n => numbered(n))
    expect run.lines_under(check_by_hand)
      == ["L12: levels on only 1 of 3 days", "L15: levels on only 1 of 3 days"]
    expect run.lines_under(not_audited).count(line => line.contains("not asked for")) == 2
  })
}

test "a link that's in the store breaks a row of lost links" {
  with_api(() => {
    _ = run_audit(set_up_links(List.filled(19, 401), kept: [9]))
    expect Peers.fetched.size == 18
  })
}

// A link that's `kept` is in the store, though the API has lost it since.
table Answer | status: Int | tries: Int | is_lost: Bool {
  levels     | 200         | 1          | false
  missing    | 404         | 1          | false
  locked     | 401         | 1          | true
  broken     | 500         | 5          | true
  kept       | 401         | 0          | false
}

// How many links in a row get the same answer.
table Stretch | size: Int {
  one         | 1
  nine        | 9
  ten         | 10
  eleven      | 11
}

type Stretches = List<(Answer, Stretch)> where 1 <= it.size <= 5

// The positions of the links that are asked for or judged from the store, in turn.
fn model_turns(answers: [Answer]) -> List<Int> {
  var waiting = List.filled_by(answers.size, i => Int(i)), turns = List<Int>(), counted_from = 0
  while not waiting.is_empty() {
    turns.push(waiting.remove(0))
    if turns[counted_from..].last_items(10).count(i => answers[i].is_lost) == 10
        and waiting.find_last_where(i => answers[i] is not :kept) is some(at) {
      last = waiting.remove(at)
      turns.push(last)
      if answers[last].is_lost { return turns + waiting.filter(i => answers[i] is :kept) }
      counted_from = turns.size
    }
  }

  turns
}

test "whichever links are lost, each is fetched once at most, and the report keeps the API's order" (
  stretches: Stretches,
) {
  answers = stretches.flat_map(((answer, stretch)) => List.filled(stretch.size, answer))
  turns = model_turns(answers)
  var doubted = List<Text>(), skipped = List<Text>()
  for i, answer in answers {
    if not turns.has(i) {
      skipped.push("{numbered(i + 1)}: not asked for, as the API had stopped answering")
    } else if answer is :levels | :kept {
      doubted.push("{numbered(i + 1)}: levels on only 1 of 3 days")
    } else {
      skipped.push("{numbered(i + 1)}: answered {answer.status}")
    }
  }

  kept = List.filled_by(answers.size, i => Int(i)).filter(i => answers[i] is :kept)
  with_api(() => {
    run = run_audit(set_up_links(answers.map(answer => answer.status), kept))
    expect run.exit_code == if skipped.is_empty() { 0 } else { 3 }
    expect run.after_title()
      .starts_with("Links: {doubted.size} audited, 0 flagged, {skipped.size} not audited\n")
    expect run.lines_under(check_by_hand) == doubted and run.lines_under(not_audited) == skipped
    expect Peers.fetched == turns.flat_map(i => List.filled(answers[i].tries, numbered(i + 1)))
  })
}

test "chosen links and their neighbours are one row of lost links, and are named in the API's order" {
  locked = List.filled_by(15, i => {
    FakeLink { name: numbered(i + 1), lat: "50.01", readings: [], status: 401 }
  })

  (chosen, turns) = each(
    ("--link L09 --link L08", "L08 L09 L01 L02 L03 L04 L05 L06 L07 L10 L15"),
    ("", "L01 L02 L03 L04 L05 L06 L07 L08 L09 L10 L15"),
  )
  with Peers = quick_api([three_hops()[0]] + locked + [three_hops()[2]]) {
    with_api(() => {
      run = run_audit("{wet_day} --link hill {chosen}")
      expect run.exit_code == 3 and run.queried_links().join(" ") == "hill {turns}"
      expect run.lines_under(not_audited) == given_up_lines(401)
    })
  }
}
