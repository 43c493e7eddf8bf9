// Writes the report for a planner to read.
import printf
import time
import ./api { Skipped }
import ./audit { Finding, Observed }
import ./choices { Choice }
import ./fades { Fade }
import ./survey { Survey }

spec fn has_line(report: Str, line: Str) -> Bool {
  any at in 0..report.size {
    appears_at(report.bytes, printf.replace_control_chars(line).bytes + ['\n'], at)
  }
}

// Ids and reasons come from the API, and mustn't be able to forge a line or control the terminal.
fn add_line(edit report: Text, line: Str) {
  claim has_line(report, line)
  claim every earlier: Text {
    if has_line(old report, earlier) { has_line(report, earlier) }
  }

  spec start = report.size
  report.add(printf.replace_control_chars(line))
  report.add("\n")
  prove appears_at(report.bytes, printf.replace_control_chars(line).bytes + ['\n'], start)
}

fn skipped_line(link: Skipped) -> Text {
  claim appears_at(result.bytes, link.id.bytes, 2)

  "  {link.id}: {link.reason}"
}

// Adds nothing if there are no lines.
fn add_section(edit report: Text, heading: Str, lines: [Text]) {
  claim every line in lines { has_line(report, line) }
  claim every earlier: Text {
    if has_line(old report, earlier) { has_line(report, earlier) }
  }

  if lines.is_empty() { return }
  add_line(edit report, "")
  add_line(edit report, heading)
  for line in lines { add_line(edit report, line) }
}

// The reasons to check a link by hand.
fn doubt_lines(own: Observed) -> List<Text> {
  // **A link is only passed over if it has no outage, no silence by a fade,** and levels on half of
  // the days or more.
  claim result.is_empty()
    == (own.outage is none
      and own.silences.is_empty()
      and own.coverage.days * 2 >= own.coverage.span_days)
  claim every line in result { appears_at(line.bytes, own.link.id.bytes, 2) }

  var lines = List<Text>()
  if own.outage is some(outage) {
    noun = if outage.null_count == 1 { "reading" } else { "readings" }
    first = time.Timestamp.of(outage.first)
    lines.push(
      "  {own.link.id}: {outage.null_count} null {noun} in or near a fade, the first at {first}"
    )
  }

  if own.silences.first() is some(start) {
    noun = if own.silences.size == 1 { "silence" } else { "silences" }
    first = time.Timestamp.of(start)
    lines.push(
      "  {own.link.id}: {own.silences.size} {noun} in or beside a fade, the first from {first}"
    )
  }

  if own.coverage.is_sparse() {
    lines.push(
      "  {own.link.id}: levels on only {own.coverage.days} of {own.coverage.span_days} days"
    )
  }

  lines
}

// A Timestamp leaves out a fraction of a second that's zero.
fn describe(fade: Fade) -> Text {
  "{fade.depth} dB, {time.Timestamp.of(fade.start)} to {time.Timestamp.of(fade.end)}"
}

fn add_finding(edit report: Text, finding: Finding) {
  link = finding.link
  add_line(edit report, "{link.id}: {finding.excess()} dB past its margin of {link.margin} dB")
  add_line(
    edit report,
    "  clear sky {finding.baseline} dBm, {finding.flagged_count.with_noun("fade", "fades")} flagged",
  )

  for event in finding.worst {
    add_line(edit report, "  {describe(event.fade)}")
    for witness in event.witnesses {
      add_line(
        edit report,
        "    shared by {witness.id}, {witness.distance} km away: {describe(witness.fade)}",
      )
    }
  }
}

// The totals and the links to check by hand are for the chosen links alone.
pub fn text(title: Str, survey: Survey, choice: Choice, findings: [Finding]) -> Text {
  // **A link that wasn't audited is named.**
  claim every link in survey.skipped { has_line(result, skipped_line(link)) }

  // **So is a chosen one that may have faded deeper than it shows.**
  claim every own in survey.observed {
    if choice.has(own.link.id) {
      every line in doubt_lines(own) { has_line(result, line) }
    }
  }

  audited = survey.observed.count(own => choice.has(own.link.id))
  not_audited = survey.skipped.count(link => choice.has(link.id))
  too_deep = survey.observed.sum(own => {
    if choice.has(own.link.id) { own.fades.count(fade => fade.depth > own.link.margin) } else { 0 }
  })

  flagged = findings.sum(finding => finding.flagged_count)

  var report = ""
  add_line(edit report, title)
  add_line(
    edit report,
    "Links: {audited} audited, {findings.size} flagged, {not_audited} not audited",
  )
  add_line(
    edit report,
    "Fades past the margin: {flagged} flagged, {too_deep - flagged} left out as no neighbour shared them",
  )

  for finding in findings {
    report.add("\n")
    add_finding(edit report, finding)
  }

  var doubts = List<Text>()
  for done, own in survey.observed {
    invariant every seen in survey.observed[..done] {
      if choice.has(seen.link.id) {
        every line in doubt_lines(seen) { doubts.has(line) }
      }
    }

    if choice.has(own.link.id) { doubts.append(doubt_lines(own)) }
  }

  add_section(edit report, "Check by hand, as these may have faded deeper than they show:", doubts)
  add_section(
    edit report,
    "Not audited, so these can't corroborate their neighbours either:",
    survey.skipped.map(link => skipped_line(link)),
  )

  report
}
