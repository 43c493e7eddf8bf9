// Writes the report for a planner to read.
import printf
import time
import ./api { Skipped }
import ./audit { Finding }
import ./choices { Choice }
import ./doubts { Doubt }
import ./fades { Fade }
import ./survey { Survey }

spec fn has_line(report: Str, line: Str) -> Bool {
  any at in 0..report.size {
    appears_at(report.bytes, printf.replace_control_chars(line).bytes + ['\n'], at)
  }
}

// Ids and reasons come from the API, and mustn't be able to forge a line or control the terminal.
fn add_line(edit report: Text, line: Str) {
  claim has_line(report, line)
  claim every earlier: Text {
    if has_line(old report, earlier) { has_line(report, earlier) }
  }

  spec start = report.size
  report.add(printf.replace_control_chars(line))
  report.add("\n")
  prove appears_at(report.bytes, printf.replace_control_chars(line).bytes + ['\n'], start)
}

fn skipped_line(link: Skipped) -> Text {
  claim appears_at(result.bytes, link.id.bytes, 2)

  "  {link.id}: {link.reason}"
}

// Adds nothing if there are no lines.
fn add_section(edit report: Text, heading: Str, lines: [Text]) {
  claim every line in lines { has_line(report, line) }
  claim every earlier: Text {
    if has_line(old report, earlier) { has_line(report, earlier) }
  }

  if lines.is_empty() { return }
  add_line(edit report, "")
  add_line(edit report, heading)
  for line in lines { add_line(edit report, line) }
}

// A Timestamp leaves out a fraction of a second that's zero.
fn timestamp(at: Moment) -> time.Timestamp { time.Timestamp.of(at) }

// Unlike `with_noun`, this puts no commas in a large number.
fn counted(count: Int, noun: Str) -> Text {
  if count == 1 { "1 {noun}" } else { "{count} {noun}s" }
}

fn doubt_line(id: Str, doubt: Doubt) -> Text {
  claim appears_at(result.bytes, id.bytes, 2)

  reason = match doubt {
    :nulls(tally) => "{counted(tally.count, "null reading")} in or near a fade, the first at {timestamp(tally.first)}"
    :silences(tally) => "{counted(tally.count, "silence")} in or beside a fade, the first from {timestamp(tally.first)}"
    :few_days(days, span_days) => "levels on only {days} of {span_days} days"
  }

  "  {id}: {reason}"
}

fn describe(fade: Fade) -> Text {
  "{fade.depth} dB, {timestamp(fade.start)} to {timestamp(fade.end)}"
}

fn add_finding(edit report: Text, finding: Finding) {
  link = finding.link
  add_line(edit report, "{link.id}: {finding.excess()} dB past its margin of {link.margin} dB")
  add_line(
    edit report,
    "  clear sky {finding.baseline} dBm, {finding.flagged_count.with_noun("fade", "fades")} flagged",
  )

  for event in finding.worst {
    add_line(edit report, "  {describe(event.fade)}")
    for witness in event.witnesses {
      add_line(
        edit report,
        "    shared by {witness.id}, {witness.distance} km away: {describe(witness.fade)}",
      )
    }
  }
}

// The totals and the links to check by hand are for the chosen links alone.
pub fn text(title: Str, survey: Survey, choice: Choice, findings: [Finding]) -> Text {
  // **A link that wasn't audited is named.**
  claim every link in survey.skipped { has_line(result, skipped_line(link)) }

  // **So is a chosen one that may have faded deeper than it shows.**
  claim every own in survey.observed {
    if choice.has(own.link.id) {
      every doubt in own.doubts { has_line(result, doubt_line(own.link.id, doubt)) }
    }
  }

  audited = survey.observed.count(own => choice.has(own.link.id))
  not_audited = survey.skipped.count(link => choice.has(link.id))
  too_deep = survey.observed.sum(own => {
    if choice.has(own.link.id) { own.fades.count(fade => fade.depth > own.link.margin) } else { 0 }
  })

  flagged = findings.sum(finding => finding.flagged_count)

  var report = ""
  add_line(edit report, title)
  add_line(
    edit report,
    "Links: {audited} audited, {findings.size} flagged, {not_audited} not audited",
  )
  add_line(
    edit report,
    "Fades past the margin: {flagged} flagged, {too_deep - flagged} left out as no neighbour shared them",
  )

  for finding in findings {
    report.add("\n")
    add_finding(edit report, finding)
  }

  var doubted = List<Text>()
  for done, own in survey.observed {
    invariant every seen in survey.observed[..done] {
      if choice.has(seen.link.id) {
        every doubt in seen.doubts { doubted.has(doubt_line(seen.link.id, doubt)) }
      }
    }

    if choice.has(own.link.id) {
      doubted.append(own.doubts.map(doubt => doubt_line(own.link.id, doubt)))
    }
  }

  add_section(edit report, "Check by hand, as these may have faded deeper than they show:", doubted)
  add_section(
    edit report,
    "Not audited, so these can't corroborate their neighbours either:",
    survey.skipped.map(link => skipped_line(link)),
  )

  report
}
