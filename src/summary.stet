// Works out what the report says. This is where the neighbours that weren't chosen are left behind.
import ./api { Skipped }
import ./audit { Finding, Observed }
import ./choices { Choice }
import ./survey { Survey }

// All of this is about the chosen links alone, except that `skipped` also names the neighbours that
// were needed and couldn't be audited.
pub data Summary {
  audited: List<Observed>,
  findings: List<Finding>,
  skipped: List<Skipped>,
  not_audited: Size,
  flagged_fades: Int,
  lone_fades: Int,  // Those past the margin that no neighbour shared.
}

pub fn Summary.of(take survey: Survey, choice: Choice, take findings: List<Finding>) -> Summary {
  // **No chosen link is left behind,** and nor is any link that has to be named.
  claim every own in (old survey).observed {
    if choice.has(own.link.id) {
      any kept in result.audited { identical(kept, own) }
    }
  }

  claim identical(result.skipped, (old survey).skipped) and identical(result.findings, old findings)

  Survey { observed, skipped } = take survey
  var audited = observed
  audited.retain(own => choice.has(own.link.id))

  too_deep = audited.sum(own => own.fades.count(fade => fade.depth > own.link.margin))
  flagged_fades = findings.sum(finding => finding.flagged_count)
  not_audited = skipped.count(link => choice.has(link.id))
  Summary {
    audited,
    findings,
    skipped,
    not_audited,
    flagged_fades,
    lone_fades: too_deep - flagged_fades,
  }
}
