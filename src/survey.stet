// Pulls the history of each chosen link in turn, and then of the neighbours that they need, and
// keeps their fades.
import ./api { Inventory, Skipped }
import ./audit { Observed }
import ./batches
import ./choices { Choice }
import ./connection { Connection }
import ./histories
import ./patience { Contact, Patience }
import ./store { Store }
import ./terms { Terms }
import ./worklist { Outcome, Worklist }

const links_per_progress_line = 500

pub data Survey { observed: List<Observed>, skipped: List<Skipped> }

// Whether the chosen links that are audited or named add up to those that were listed.
spec fn Survey.counts_each(self, inventory: Inventory, choice: Choice) -> Bool {
  @observed.count(own => choice.has(own.link.id)) + @skipped.count(link => choice.has(link.id))
    == inventory.links.count(link => choice.has(link.id))
      + inventory.skipped.count(link => choice.has(link.id))
}

spec fn Survey.covers(self, link: audit.Link) -> Bool {
  (any own in @observed { own.link == link }) or (any skipped in @skipped { skipped.id == link.id })
}

// Whether a link whose entry can't be used was chosen, or would otherwise be a needed neighbour.
fn is_missed(link: Skipped, observed: [Observed], terms: Terms) -> Bool {
  terms.choice.has(link.id)
    or (link.hop is some(hop) and observed.any(own => terms.needs_neighbour(own, hop)))
}

// Sorts the links that were needed into the audited and the rest. Those whose entries can't be used
// come first among the rest, and each kind is in the API's order.
fn Survey.of(inventory: Inventory, terms: Terms, take outcomes: List<Outcome>) -> Survey {
  proved require worklist.are_outcomes_of(outcomes, inventory.links)
  proved require every index, link in inventory.links {
    if terms.choice.has(link.id) { outcomes[index] is not :not_needed }
  }

  claim result.counts_each(inventory, terms.choice)
  claim every link in inventory.skipped {
    if is_missed(link, result.observed, terms) { result.skipped.has(link) }
  }

  claim every index, outcome in old outcomes {
    if outcome is :audited(_) {
      any own in result.observed { own.link == inventory.links[index] }
    } else if outcome is not :not_needed {
      any skipped in result.skipped { skipped.id == inventory.links[index].id }
    }
  }

  claim every own in result.observed {
    any outcome in old outcomes { outcome is :audited(made) and identical(made, own) }
  }

  claim if (old outcomes).all(outcome => outcome is :audited(_) | :not_needed) {
    result.skipped == inventory.skipped.filter(link => is_missed(link, result.observed, terms))
  }

  claim if inventory.links.all_distinct(link => link.id) {
    audit.has_distinct_links(result.observed)
  }

  var observed = List<Observed>(), skipped = List<Skipped>()
  for index, outcome in take outcomes {
    invariant observed.count(own => terms.choice.has(own.link.id))
        + skipped.count(link => terms.choice.has(link.id))
      == inventory.links[..index].count(link => terms.choice.has(link.id))
    invariant every own in observed {
      any link in inventory.links[..index] { link.id == own.link.id }
    }

    invariant if (old outcomes).all(each => each is :audited(_) | :not_needed) {
      skipped.is_empty()
    }

    id = inventory.links[index].id
    match take outcome {
      :not_needed => {}
      :audited(own) => observed.push(own)
      :lost(reason) => skipped.push(Skipped { id, reason })
      :not_asked =>
        skipped.push(Skipped { id, reason: "not asked for, as the API had stopped answering" })
    }
  }

  unusable = inventory.skipped.filter(link => is_missed(link, observed, terms))
  Survey { observed, skipped: unusable + skipped }
}

// Audits one link, from the store and the API. If it needs a request, that takes `may_ask`.
fn visit(
  edit connection: Connection?,
  store: read Store?,
  link: audit.Link,
  terms: Terms,
  may_ask: Bool,
) -> (Outcome, Contact) {
  span = terms.span()
  kept = store?.levels(link.id) else []
  needs_request = not batches.gaps(kept, span).is_empty()
  if needs_request and not may_ask { return (:not_asked, :not_tried) }

  contact = if needs_request { Contact.answered } else { Contact.not_tried }
  history = histories.complete(edit connection, store, link.id, span, kept) catch failure {
    return (
      :lost(failure.reason()),
      if failure is :unavailable(_) { :unavailable } else { contact },
    )
  }

  (:audited(audit.observe(link, history, span, terms.threshold, terms.max_gap)), contact)
}

// Whether the outcomes are those of the calls that have been made so far.
spec fn matches_calls(work: Worklist) -> Bool {
  (every outcome in work.outcomes {
    if outcome is :audited(own) {
      any audit.observe returned made { identical(made, own) }
    }
  })
    and (every histories.complete(_, _, id, _, _) returned _ {
      any at, link in work.links { link.id == id and work.outcomes[at] is :audited(_) }
    })
    and every histories.complete(_, _, id, _, _) failed _ {
      any at, link in work.links { link.id == id and work.outcomes[at] is :lost(_) }
    }
}

// Whether no link that has had its turn went unaudited.
spec fn has_lost_none(work: Worklist) -> Bool {
  every at, outcome in work.outcomes {
    outcome is :audited(_) | :not_needed or work.waiting.has(at)
  }
}

fn log_progress(work: Worklist) {
  if work.done > 0 and work.done % links_per_progress_line == 0 {
    Log.line("{work.done} of {work.done + work.waiting.size} links done")
  }
}

// With no connection, only what's in the store is audited.
pub fn run(
  edit connection: Connection?,
  store: read Store?,
  inventory: Inventory,
  terms: Terms,
) -> Survey {
  // **Each chosen link is either audited or named as not audited.**
  claim result.counts_each(inventory, terms.choice)
  claim every link in inventory.skipped {
    if terms.choice.has(link.id) { result.skipped.has(link) }
  }

  claim every link in inventory.links {
    if terms.choice.has(link.id) { result.covers(link) }
  }

  // **So is each neighbour that a chosen link needs.**
  claim every own in result.observed {
    every link in inventory.links {
      if terms.needs_neighbour(own, link.hop) { result.covers(link) }
    }
  }

  // **That holds even if only the neighbour's two ends can be used.**
  claim every own in result.observed {
    every link in inventory.skipped {
      if link.hop is some(hop) and terms.needs_neighbour(own, hop) { result.skipped.has(link) }
    }
  }

  // **No other link's levels are asked for.**
  claim before histories.complete(_, _, id, _, _) {
    terms.choice.has(id) or any link in inventory.links {
      link.id == id and any audit.observe returned made { terms.needs_neighbour(made, link.hop) }
    }
  }

  // **A link is only judged by its own history,** read in full, and with the options given.
  claim before histories.complete(_, _, id, asked, kept) {
    asked == terms.span()
      and if store is none {
        kept.is_empty()
      } else {
        last Store.levels(_, name) returned stored and name == id and kept == stored
      }
  }

  claim before audit.observe(link, history, its_span, its_threshold, its_max_gap) {
    (last histories.complete(_, _, id, _, _) returned fetched
        and id == link.id
        and identical(history, fetched))
      and its_span == terms.span()
      and its_threshold == terms.threshold
      and its_max_gap == terms.max_gap
  }

  claim every own in result.observed {
    inventory.links.has(own.link) and any audit.observe returned made { identical(made, own) }
  }

  // **A link whose history couldn't be read is named,** and one whose history was read is audited.
  claim every histories.complete(_, _, id, _, _) failed _ {
    any skipped in result.skipped { skipped.id == id }
  }

  claim every histories.complete(_, _, id, _, _) returned _ {
    any own in result.observed { own.link.id == id }
  }

  claim if histories.complete never failed {
    result.skipped == inventory.skipped.filter(link => is_missed(link, result.observed, terms))
  }

  // **No link is audited twice.**
  claim if inventory.links.all_distinct(link => link.id) {
    audit.has_distinct_links(result.observed)
  }

  // **No link's history is fetched twice.**
  claim before histories.complete(_, _, id, _, _) {
    if inventory.links.all_distinct(link => link.id) {
      (every histories.complete(_, _, earlier, _, _) returned _ { earlier != id })
        and every histories.complete(_, _, earlier, _, _) failed _ { earlier != id }
    }
  }

  // **The connection keeps its limit.**
  claim connection?.pacer.limit == (old connection)?.pacer.limit
  claim before Connection.send(sender, _) { (old connection)?.pacer.limit == sender.pacer.limit }

  var work = Worklist.new(inventory.links, terms), patience = Patience.asking(0)
  while work.next(from_far_end: patience is :last_chance) is some(at) {
    invariant connection?.pacer.limit == (old connection)?.pacer.limit
    invariant matches_calls(work)
    invariant if histories.complete never failed {
      patience is not :given_up and has_lost_none(work)
    }

    may_ask = patience is not :given_up
    if may_ask { log_progress(work) }
    (outcome, contact) = visit(edit connection, store, inventory.links[at], terms, may_ask)
    work.settle(at, outcome)
    patience = patience.after(contact)
  }

  Survey.of(inventory, terms, work.into_outcomes())
}
