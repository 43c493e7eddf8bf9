// Pulls the history of each chosen link in turn, and then of the neighbours that they need, and
// keeps their fades.
import ./api { Inventory, Skipped }
import ./audit { Observed }
import ./batches
import ./choices { Choice }
import ./connection { Connection }
import ./histories
import ./patience { Contact, Patience }
import ./places { Radius }
import ./store { Store }
import ./terms { Terms }

const links_per_progress_line = 500

pub data Survey { observed: List<Observed>, skipped: List<Skipped> }

type Outcome = not_needed | not_asked | lost(reason: Text) | audited(Observed)

// Whether there's an outcome for each link, at its position.
spec fn are_outcomes_of(outcomes: [Outcome], links: [audit.Link]) -> Bool {
  outcomes.size == links.size and every index, outcome in outcomes {
    if outcome is :audited(own) { own.link == links[index] }
  }
}

// Whether the chosen links that are audited or named add up to those that were listed.
spec fn Survey.counts_each(self, inventory: Inventory, choice: Choice) -> Bool {
  @observed.count(own => choice.has(own.link.id)) + @skipped.count(link => choice.has(link.id))
    == inventory.links.count(link => choice.has(link.id))
      + inventory.skipped.count(link => choice.has(link.id))
}

spec fn Survey.covers(self, link: audit.Link) -> Bool {
  (any own in @observed { own.link == link }) or (any skipped in @skipped { skipped.id == link.id })
}

// Whether a link whose entry can't be used was chosen, or would otherwise be a needed neighbour.
fn is_missed(link: Skipped, observed: [Observed], choice: Choice, radius: Radius) -> Bool {
  choice.has(link.id)
    or (link.hop is some(hop)
      and observed.any(own => own.needs(hop, radius) and choice.has(own.link.id)))
}

// Sorts the links that were needed into the audited and the rest. Those whose entries can't be used
// come first among the rest, and each kind is in the API's order.
fn Survey.of(
  inventory: Inventory,
  choice: Choice,
  radius: Radius,
  take outcomes: List<Outcome>,
) -> Survey {
  proved require are_outcomes_of(outcomes, inventory.links)
  proved require every index, link in inventory.links {
    if choice.has(link.id) { outcomes[index] is not :not_needed }
  }

  claim result.counts_each(inventory, choice)
  claim every link in inventory.skipped {
    if is_missed(link, result.observed, choice, radius) { result.skipped.has(link) }
  }

  claim every index, outcome in old outcomes {
    if outcome is :audited(_) {
      any own in result.observed { own.link == inventory.links[index] }
    } else if outcome is not :not_needed {
      any skipped in result.skipped { skipped.id == inventory.links[index].id }
    }
  }

  claim every own in result.observed {
    any outcome in old outcomes { outcome is :audited(made) and identical(made, own) }
  }

  claim if (old outcomes).all(outcome => outcome is :audited(_) | :not_needed) {
    result.skipped
      == inventory.skipped.filter(link => is_missed(link, result.observed, choice, radius))
  }

  claim if inventory.links.all_distinct(link => link.id) {
    audit.has_distinct_links(result.observed)
  }

  var observed = List<Observed>(), skipped = List<Skipped>()
  for index, outcome in take outcomes {
    invariant observed.count(own => choice.has(own.link.id))
        + skipped.count(link => choice.has(link.id))
      == inventory.links[..index].count(link => choice.has(link.id))
    invariant every own in observed {
      any link in inventory.links[..index] { link.id == own.link.id }
    }

    invariant if (old outcomes).all(each => each is :audited(_) | :not_needed) {
      skipped.is_empty()
    }

    id = inventory.links[index].id
    match take outcome {
      :not_needed => {}
      :audited(own) => observed.push(own)
      :lost(reason) => skipped.push(Skipped { id, reason })
      :not_asked =>
        skipped.push(Skipped { id, reason: "not asked for, as the API had stopped answering" })
    }
  }

  unusable = inventory.skipped.filter(link => is_missed(link, observed, choice, radius))
  Survey { observed, skipped: unusable + skipped }
}

// Whether `waiting` has only links that haven't been asked for, and none twice.
spec fn is_line_for(waiting: [Size], outcomes: [Outcome]) -> Bool {
  waiting.all_distinct(at => at)
    and every at in waiting { at < outcomes.size and outcomes[at] is :not_asked }
}

// Puts each link that `is_needed` at the back of the line, unless it was needed already.
fn enlist(
  edit waiting: List<Size>,
  edit outcomes: List<Outcome>,
  links: [audit.Link],
  is_needed: fn(audit.Link) -> Bool,
) {
  proved require outcomes.size == links.size and is_line_for(waiting, outcomes)
  claim outcomes.size == links.size and is_line_for(waiting, outcomes)
  claim every at, link in links {
    if (old outcomes)[at] is :not_needed and is_needed(link) {
      outcomes[at] is :not_asked and waiting.has(at)
    } else {
      identical(outcomes[at], (old outcomes)[at]) and waiting.has(at) == (old waiting).has(at)
    }
  }

  for index, link in links {
    if outcomes[index] is :not_needed and is_needed(link) {
      outcomes[index] = :not_asked
      waiting.push(index)
    }
  }
}

// Audits one link, from the store and the API. If it needs a request, that takes `may_ask`.
fn visit(
  edit connection: Connection?,
  store: read Store?,
  link: audit.Link,
  terms: Terms,
  may_ask: Bool,
) -> (Outcome, Contact) {
  span = terms.span()
  kept = store?.levels(link.id) else []
  needs_request = not batches.gaps(kept, span).is_empty()
  if needs_request and not may_ask { return (:not_asked, :not_tried) }

  contact = if needs_request { Contact.answered } else { Contact.not_tried }
  history = histories.complete(edit connection, store, link.id, span, kept) catch failure {
    return (
      :lost(failure.reason()),
      if failure is :unavailable(_) { :unavailable } else { contact },
    )
  }

  (:audited(audit.observe(link, history, span, terms.threshold, terms.max_gap)), contact)
}

// With no connection, only what's in the store is audited.
pub fn run(
  edit connection: Connection?,
  store: read Store?,
  inventory: Inventory,
  terms: Terms,
) -> Survey {
  // **Each chosen link is either audited or named as not audited.**
  claim result.counts_each(inventory, terms.choice)
  claim every link in inventory.skipped {
    if terms.choice.has(link.id) { result.skipped.has(link) }
  }

  claim every link in inventory.links {
    if terms.choice.has(link.id) { result.covers(link) }
  }

  // **So is each neighbour that a chosen link needs.**
  claim every own in result.observed {
    every link in inventory.links {
      if terms.choice.has(own.link.id) and own.needs(link.hop, terms.radius) { result.covers(link) }
    }
  }

  // **That holds even if only the neighbour's two ends can be used.**
  claim every own in result.observed {
    every link in inventory.skipped {
      if terms.choice.has(own.link.id) and link.hop is some(hop) and own.needs(hop, terms.radius) {
        result.skipped.has(link)
      }
    }
  }

  // **No other link's levels are asked for.**
  claim before histories.complete(_, _, id, _, _) {
    terms.choice.has(id) or any link in inventory.links {
      link.id == id and any audit.observe returned made {
        terms.choice.has(made.link.id) and made.needs(link.hop, terms.radius)
      }
    }
  }

  // **A link is only judged by its own history,** read in full, and with the options given.
  claim before histories.complete(_, _, id, asked, kept) {
    asked == terms.span()
      and if store is none {
        kept.is_empty()
      } else {
        last Store.levels(_, name) returned stored and name == id and kept == stored
      }
  }

  claim before audit.observe(link, history, its_span, its_threshold, its_max_gap) {
    (last histories.complete(_, _, id, _, _) returned fetched
        and id == link.id
        and identical(history, fetched))
      and its_span == terms.span()
      and its_threshold == terms.threshold
      and its_max_gap == terms.max_gap
  }

  claim every own in result.observed {
    inventory.links.has(own.link) and any audit.observe returned made { identical(made, own) }
  }

  // **A link whose history couldn't be read is named,** and one whose history was read is audited.
  claim every histories.complete(_, _, id, _, _) failed _ {
    any skipped in result.skipped { skipped.id == id }
  }

  claim every histories.complete(_, _, id, _, _) returned _ {
    any own in result.observed { own.link.id == id }
  }

  claim if histories.complete never failed {
    result.skipped == inventory.skipped.filter(
      link => is_missed(link, result.observed, terms.choice, terms.radius)
    )
  }

  // **No link is audited twice.**
  claim if inventory.links.all_distinct(link => link.id) {
    audit.has_distinct_links(result.observed)
  }

  // **No link's history is fetched twice.**
  claim before histories.complete(_, _, id, _, _) {
    if inventory.links.all_distinct(link => link.id) {
      (every histories.complete(_, _, earlier, _, _) returned _ { earlier != id })
        and every histories.complete(_, _, earlier, _, _) failed _ { earlier != id }
    }
  }

  // **The connection keeps its limit.**
  claim connection?.pacer.limit == (old connection)?.pacer.limit
  claim before Connection.send(nms, _) { (old connection)?.pacer.limit == nms.pacer.limit }

  // `waiting` has the positions of the links that are needed and haven't had their turn.
  var outcomes = List.filled(inventory.links.size, Outcome.not_needed), waiting = List<Size>()
  enlist(edit waiting, edit outcomes, inventory.links, link => terms.choice.has(link.id))

  var done = 0, patience = Patience.asking(0)
  while not waiting.is_empty() {
    invariant connection?.pacer.limit == (old connection)?.pacer.limit
    invariant are_outcomes_of(outcomes, inventory.links) and is_line_for(waiting, outcomes)
    invariant every at, outcome in outcomes {
      if outcome is :not_asked { patience is :given_up or waiting.has(at) }
    }

    invariant every at, link in inventory.links {
      if terms.choice.has(link.id) { outcomes[at] is not :not_needed }
    }

    invariant every outcome in outcomes {
      every at, link in inventory.links {
        if outcome is :audited(own)
            and terms.choice.has(own.link.id)
            and own.needs(link.hop, terms.radius) {
          outcomes[at] is not :not_needed
        }
      }
    }

    invariant every at in waiting {
      terms.choice.has(inventory.links[at].id) or any audit.observe returned made {
        terms.choice.has(made.link.id) and made.needs(inventory.links[at].hop, terms.radius)
      }
    }

    invariant every outcome in outcomes {
      if outcome is :audited(own) {
        any audit.observe returned made { identical(made, own) }
      }
    }

    invariant every histories.complete(_, _, id, _, _) returned _ {
      any at, link in inventory.links { link.id == id and outcomes[at] is :audited(_) }
    }

    invariant every histories.complete(_, _, id, _, _) failed _ {
      any at, link in inventory.links { link.id == id and outcomes[at] is :lost(_) }
    }

    invariant if histories.complete never failed {
      patience is not :given_up and every outcome in outcomes { outcome is not :lost(_) }
    }

    if done > 0 and done % links_per_progress_line == 0 and patience is not :given_up {
      Log.line("{done} of {done + waiting.size} links done")
    }

    turn = if patience is :last_chance {
      waiting.find_max_by(at => at) else panic("a link is waiting")
    } else {
      0
    }

    index = waiting.remove(turn)
    done += 1

    link = inventory.links[index]
    (outcome, contact) = visit(edit connection, store, link, terms, patience is not :given_up)
    patience = patience.after(contact)

    // If every link was chosen, they're all in line already.
    if outcome is :audited(own) and terms.choice is :only(ids) and ids.has(link.id) {
      enlist(
        edit waiting,
        edit outcomes,
        inventory.links,
        other => own.needs(other.hop, terms.radius),
      )
    }

    outcomes[index] = outcome
  }

  Survey.of(inventory, terms.choice, terms.radius, outcomes)
}
