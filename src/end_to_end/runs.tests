// Runs audits, and reads their reports.
import server/scenarios { CommandResult, Peers, checkpoint, run_command }
import ../main { with_api }
import ./fake_api { FakeApi }
import ./fake_links { FakeLink }

with scenarios, Peers = FakeApi {}

// ## Arguments

pub const north = "--region north --from 2026-11-01 --to 2026-11-02"

pub fn days_of_november(first: Int, last: Int) -> Text {
  "--region north --from 2026-11-{first.zero_pad(2)} --to 2026-11-{last.zero_pad(2)}"
}

pub fn stored(first: Int, last: Int) -> Text { "{days_of_november(first, last)} --store season" }

// ## Running

pub data StoredRun { exit_code: Int, report: Text, queries: List<Text> }

pub fn run_stored(arguments: Str) -> StoredRun {
  earlier = Peers.queries.size
  run = run_command(arguments)
  StoredRun { exit_code: run.exit_code, report: run.stdout, queries: Peers.queries[earlier..] }
}

pub fn queried_links(run: StoredRun) -> Text {
  run.queries.map(query => Text(query.cut(' ').0)).join(" ")
}

pub fn fresh_report(first: Int, last: Int) -> Text {
  run_stored(days_of_november(first, last)).report
}

// It expects no request, and no wait.
pub fn run_offline(first: Int, last: Int, options: Str = "") -> CommandResult {
  since = checkpoint()
  run = run_command("{stored(first, last)} --offline {options}")
  expect since.outgoing_calls("GET").is_empty() and checkpoint().at - since.at < 1000
  run
}

// Audits the first `days` of November, which has to succeed. Returns the report after its title,
// and the link of each query.
pub fn audit_of(links: [FakeLink], days: Int, options: Str) -> (Text, List<Text>) {
  var lines = "", asked = List<Text>()
  with Peers = FakeApi { links } {
    with_api(() => {
      run = run_command(
        "--region north --from 2026-11-01 --to 2026-11-{days.zero_pad(2)} {options}"
      )
      expect run.exit_code == 0
      lines = run.stdout.cut('\n').1 else panic("there's a title")
      asked = Peers.queries.map(query => Text(query.cut(' ').0))
    })
  }

  (lines, asked)
}

pub fn report_on(links: [FakeLink], days: Int = 1, options: Str = "") -> Text {
  audit_of(links, days, options).0
}

// ## Parts of a report

pub const north_report = """
  Fade margin audit of north, 2026-11-01 to 2026-11-02, with neighbours within 10 km
  Links: 4 audited, 1 flagged, 0 not audited
  Fades past the margin: 1 flagged, 2 left out as no neighbour shared them

  hill: 6.00 dB past its margin of 30.00 dB
    clear sky -40.00 dBm, 1 fade flagged
    36.00 dB, 2026-11-02T01:15:00Z to 2026-11-02T01:15:00Z
      shared by vale, 1.113 km away: 8.00 dB, 2026-11-02T01:15:00Z to 2026-11-02T01:15:00Z

  """

pub const check_by_hand = "\nCheck by hand, as these may have faded deeper than they show:\n"

pub const not_audited = "\nNot audited, so these can't corroborate their neighbours either:\n"

pub fn both_lack(days: Str) -> Text {
  "  hill: the store lacks {days} days\n  vale: the store lacks {days} days\n"
}

pub fn link_lines(section: Str) -> List<Text> {
  section.lines().filter(line => line.starts_with("  L")).map(line => Text(line.trim()))
}
