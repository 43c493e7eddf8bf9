import ./api { Skipped }
import ./regions { first_day, observed }
import ./survey { Survey }

fn report_of(survey: Survey) -> Text {
  findings = audit.findings(survey.observed, :every_link, 5, 2)
  text(first_day(), Summary.of(survey, :every_link, findings))
}

test "the report has each offender's worst events and witnesses, and what wasn't audited" {
  region = [
    observed("hill", 0, 30, [31, 0, 9, 42.5, 0, 33, 0, 60]),
    observed("vale", 1_250, 30, [5, 0, 8, 0, 0, 4]),
    observed("ridge", 4_000, 30, [0, 0, 0, 12, 6]),
  ]
  expect report_of(Survey { observed: region, skipped: [Skipped { id: "mill", reason: "why" }] })
    == """
      Fade margin audit of north, 1970-01-01 to 1970-01-01, with neighbours within 5 km
      Links: 3 audited, 1 flagged, 1 not audited
      Fades past the margin: 3 flagged, 1 left out as no neighbour shared them

      hill: 12.50 dB past its margin of 30.00 dB
        clear sky -40.00 dBm, 3 fades flagged
        42.50 dB, 1970-01-01T00:02:00Z to 1970-01-01T00:03:00Z
          shared by vale, 1.250 km away: 8.00 dB, 1970-01-01T00:02:00Z to 1970-01-01T00:02:00Z
          shared by ridge, 4.000 km away: 12.00 dB, 1970-01-01T00:03:00Z to 1970-01-01T00:04:00Z
        33.00 dB, 1970-01-01T00:05:00Z to 1970-01-01T00:05:00Z
          shared by vale, 1.250 km away: 4.00 dB, 1970-01-01T00:05:00Z to 1970-01-01T00:05:00Z

      Not audited, so these can't corroborate their neighbours either:
        mill: why

      """
}

test "an id can't add a line or an escape sequence" {
  report =
    report_of(Survey { observed: [], skipped: [Skipped { id: "a\nb\u{1b}", reason: "why" }] })
  expect report.ends_with("  a\u{fffd}b\u{fffd}: why\n")
}
