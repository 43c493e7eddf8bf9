// Runs audits, and reads their reports.
import server/scenarios { CommandResult, Peers, checkpoint, run_command }
import ../main { with_api }
import ./fake_api { FakeApi }
import ./fake_links { FakeLink }

with scenarios, Peers = FakeApi {}

// ## Arguments

pub const north = "--region north --from 2026-11-01 --to 2026-11-02"

pub fn days_of_november(first: Int, last: Int) -> Text {
  "--region north --from 2026-11-{first.zero_pad(2)} --to 2026-11-{last.zero_pad(2)}"
}

// The day of the rainy pair's fade.
pub const wet_day = days_of_november(3, 3)

pub fn stored(first: Int, last: Int) -> Text { "{days_of_november(first, last)} --store season" }

// ## Running

// How a run ended, and the queries that the fake API served it.
pub data Audit { exit_code: Int, report: Text, queries: List<Text> }

// Runs the program in the scene that `with_api` has begun.
pub fn run_audit(arguments: Str) -> Audit {
  earlier = Peers.queries.size
  run = run_command(arguments)
  Audit { exit_code: run.exit_code, report: run.stdout, queries: Peers.queries[earlier..] }
}

// The report of a run with no store.
pub fn fresh_report(first: Int, last: Int) -> Text {
  run_audit(days_of_november(first, last)).report
}

// Runs on the store with --offline, and expects no request and no wait.
pub fn run_offline(first: Int, last: Int, options: Str = "") -> CommandResult {
  since = checkpoint()
  run = run_command("{stored(first, last)} --offline {options}")
  expect since.outgoing_calls("GET").is_empty() and checkpoint().at - since.at < 1000
  run
}

// Audits the first `days` of November in a scene of its own, which has to succeed. Returns the
// report after its title.
pub fn report_on(links: [FakeLink], days: Int = 1, options: Str = "") -> Text {
  var report = ""
  with Peers = FakeApi { links } {
    with_api(() => {
      run = run_audit("{days_of_november(1, days)} {options}")
      expect run.exit_code == 0
      report = run.after_title()
    })
  }

  report
}

pub fn Audit.queried_links(self) -> List<Text> { @queries.map(query => Text(query.cut(' ').0)) }

// ## Parts of a report

pub const north_report = """
  Fade margin audit of north, 2026-11-01 to 2026-11-02, with neighbours within 10 km
  Links: 4 audited, 1 flagged, 0 not audited
  Fades past the margin: 1 flagged, 2 left out as no neighbour shared them

  hill: 6.00 dB past its margin of 30.00 dB
    clear sky -40.00 dBm, 1 fade flagged
    36.00 dB, 2026-11-02T01:15:00Z to 2026-11-02T01:15:00Z
      shared by vale, 1.113 km away: 8.00 dB, 2026-11-02T01:15:00Z to 2026-11-02T01:15:00Z

  """

pub const check_by_hand = "\nCheck by hand, as these may have faded deeper than they show:\n"

pub const not_audited = "\nNot audited, so these can't corroborate their neighbours either:\n"

pub fn both_lack(days: Str) -> Text {
  "  hill: the store lacks {days} days\n  vale: the store lacks {days} days\n"
}

pub fn Audit.after_title(self) -> Text { @report.cut('\n').1 else panic("there's a title") }

// The lines of the section that has this heading, without their indent.
pub fn Audit.lines_under(self, heading: Str) -> List<Text> {
  section = @report.cut_text(heading).1 else ""
  section.cut_text("\n\n").0.lines().map(line => Text(line.trim()))
}
