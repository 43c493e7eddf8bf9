// Pulls each link's history in turn, and keeps its fades.
import ./api { Inventory, Skipped, Span }
import ./audit { Observed }
import ./connection { Connection }
import ./fades { Decibels }

// When this many links in a row find the API unavailable, it's taken to be down. Retrying for each
// of thousands more would take a day.
const max_unavailable_in_a_row = 10

const links_per_progress_line = 500

pub data Survey { observed: List<Observed>, skipped: List<Skipped> }

pub fn run(
  edit connection: Connection,
  inventory: Inventory,
  span: Span,
  threshold: Decibels,
  max_gap: Duration,
) -> Survey {
  // **Each link is either audited or named as not audited.**
  claim result.observed.size + result.skipped.size == inventory.links.size + inventory.skipped.size
  claim every link in inventory.skipped { result.skipped.has(link) }
  claim every link in inventory.links {
    (any own in result.observed { own.link == link })
      or (any skipped in result.skipped { skipped.id == link.id })
  }

  // **A link is only judged by its own history,** read in full, and with the options given.
  claim before api.history(_, _, asked) { asked == span }
  claim before audit.observe(link, history, span_days, its_threshold, its_max_gap) {
    (last api.history(_, id, _) returned fetched and id == link.id and identical(history, fetched))
      and span_days == span.days()
      and its_threshold == threshold
      and its_max_gap == max_gap
  }

  claim every own in result.observed {
    inventory.links.has(own.link) and any audit.observe returned made { identical(made, own) }
  }

  // **A link whose history couldn't be read is named,** and one whose history was read is audited.
  claim every api.history(_, id, _) failed _ {
    any skipped in result.skipped { skipped.id == id }
  }

  claim every api.history(_, id, _) returned _ {
    any own in result.observed { own.link.id == id }
  }

  claim if api.history never failed { result.skipped == inventory.skipped }

  // **No link is audited twice.**
  claim if inventory.links.all_distinct(link => link.id) {
    audit.has_distinct_links(result.observed)
  }

  var observed = List<Observed>(), skipped = copy inventory.skipped, unavailable_in_a_row = 0
  for done, link in inventory.links {
    invariant if api.history never failed {
      skipped == inventory.skipped and unavailable_in_a_row == 0
    }

    if unavailable_in_a_row == max_unavailable_in_a_row {
      skipped.push(Skipped {
        id: link.id,
        reason: "not asked for, as the API had stopped answering",
      })

      continue
    }

    if done > 0 and done % links_per_progress_line == 0 {
      Log.line("{done} of {inventory.links.size} links done")
    }

    history = api.history(edit connection, link.id, span) catch failure {
      unavailable_in_a_row = if failure is :unavailable(_) { unavailable_in_a_row + 1 } else { 0 }
      skipped.push(Skipped { id: link.id, reason: failure.reason() })
      continue
    }

    unavailable_in_a_row = 0
    observed.push(audit.observe(link, history, span.days(), threshold, max_gap))
  }

  Survey { observed, skipped }
}
