// Writes the report for a planner to read.
import printf
import time
import ./api { Skipped }
import ./audit { Finding, Observed }
import ./doubts { Doubt }
import ./fades { Fade }
import ./summary { Summary }
import ./terms { Terms }

spec fn has_line(report: Str, line: Str) -> Bool {
  any at in 0..report.size {
    appears_at(report.bytes, printf.replace_control_chars(line).bytes + ['\n'], at)
  }
}

// Ids and reasons come from the API, and mustn't be able to forge a line or control the terminal.
fn add_line(edit report: Text, line: Str) {
  claim has_line(report, line)
  claim every earlier: Text {
    if has_line(old report, earlier) { has_line(report, earlier) }
  }

  spec start = report.size
  report.add(printf.replace_control_chars(line))
  report.add("\n")
  prove appears_at(report.bytes, printf.replace_control_chars(line).bytes + ['\n'], start)
}

fn skipped_line(link: Skipped) -> Text {
  claim appears_at(result.bytes, link.id.bytes, 2)

  "  {link.id}: {link.reason}"
}

// Adds nothing if there are no lines.
fn add_section(edit report: Text, heading: Str, lines: [Text]) {
  claim every line in lines { has_line(report, line) }
  claim every earlier: Text {
    if has_line(old report, earlier) { has_line(report, earlier) }
  }

  if lines.is_empty() { return }
  add_line(edit report, "")
  add_line(edit report, heading)
  for line in lines { add_line(edit report, line) }
}

// A Timestamp leaves out a fraction of a second that's zero.
fn timestamp(at: Moment) -> time.Timestamp { time.Timestamp.of(at) }

// Unlike `with_noun`, this puts no commas in a large number.
fn counted(count: Int, noun: Str) -> Text {
  if count == 1 { "1 {noun}" } else { "{count} {noun}s" }
}

fn doubt_line(id: Str, doubt: Doubt) -> Text {
  claim appears_at(result.bytes, id.bytes, 2)

  reason = match doubt {
    :nulls(tally) => "{counted(tally.count, "null reading")} in or near a fade, the first at {timestamp(tally.first)}"
    :silences(tally) => "{counted(tally.count, "silence")} in or beside a fade, the first from {timestamp(tally.first)}"
    :few_days(days, span_days) => "levels on only {days} of {span_days} days"
  }

  "  {id}: {reason}"
}

fn doubt_lines(audited: [Observed]) -> List<Text> {
  claim every own in audited {
    every doubt in own.doubts { result.has(doubt_line(own.link.id, doubt)) }
  }

  var lines = List<Text>()
  for own in audited {
    lines.append(own.doubts.map(doubt => doubt_line(own.link.id, doubt)))
  }

  lines
}

fn describe(fade: Fade) -> Text {
  "{fade.depth} dB, {timestamp(fade.start)} to {timestamp(fade.end)}"
}

fn add_finding(edit report: Text, finding: Finding) {
  link = finding.link
  add_line(edit report, "{link.id}: {finding.excess()} dB past its margin of {link.margin} dB")
  add_line(
    edit report,
    "  clear sky {finding.baseline} dBm, {finding.flagged_count.with_noun("fade", "fades")} flagged",
  )

  for event in finding.worst {
    add_line(edit report, "  {describe(event.fade)}")
    for witness in event.witnesses {
      add_line(
        edit report,
        "    shared by {witness.id}, {witness.distance} km away: {describe(witness.fade)}",
      )
    }
  }
}

fn title(terms: Terms) -> Text {
  subject = match terms.choice {
    :every_link => terms.region
    :only(ids) if ids.size == 1 => "1 link in {terms.region}"
    :only(ids) => "{ids.size} links in {terms.region}"
  }

  "Fade margin audit of {subject}, {terms.from} to {terms.to}, "
    + "with neighbours within {terms.radius.text().without_trailing_zeros()} km"
}

fn link_totals(summary: Summary) -> Text {
  "Links: {summary.audited.size} audited, {summary.findings.size} flagged, "
    + "{summary.not_audited} not audited"
}

fn fade_totals(summary: Summary) -> Text {
  "Fades past the margin: {summary.flagged_fades} flagged, "
    + "{summary.lone_fades} left out as no neighbour shared them"
}

pub fn text(terms: Terms, summary: Summary) -> Text {
  // **A link that wasn't audited is named.**
  claim every link in summary.skipped { has_line(result, skipped_line(link)) }

  // **So is one that may have faded deeper than it shows.**
  claim every own in summary.audited {
    every doubt in own.doubts { has_line(result, doubt_line(own.link.id, doubt)) }
  }

  var report = ""
  add_line(edit report, title(terms))
  add_line(edit report, link_totals(summary))
  add_line(edit report, fade_totals(summary))

  for finding in summary.findings {
    report.add("\n")
    add_finding(edit report, finding)
  }

  add_section(
    edit report,
    "Check by hand, as these may have faded deeper than they show:",
    doubt_lines(summary.audited),
  )
  add_section(
    edit report,
    "Not audited, so these can't corroborate their neighbours either:",
    summary.skipped.map(link => skipped_line(link)),
  )

  report
}
