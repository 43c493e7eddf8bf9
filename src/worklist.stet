// Keeps track of which links an audit needs, whose turn is next, and what became of each. The
// chosen links come first, and then the neighbours that they turn out to need.
import ./audit { Link, Observed }
import ./terms { Terms }

pub type Outcome = not_needed | not_asked | lost(reason: Text) | audited(Observed)

// `outcomes` has one for each link, at its position. `waiting` has the positions of the links that
// are needed and haven't had their turn.
pub type Worklist {
  pub readonly links: [Link],
  pub readonly terms: read Terms,
  pub readonly outcomes: List<Outcome>,
  pub readonly waiting: List<Size>,
  pub readonly done: Size = 0,
}
  claim are_outcomes_of(@outcomes, @links) and is_line_for(@waiting, @outcomes)

  // **Each chosen link is needed,** and so is each neighbour that one of them needs.
  claim every at, link in @links {
    if @terms.choice.has(link.id) { @outcomes[at] is not :not_needed }
  }

  claim every outcome in @outcomes {
    every at, link in @links {
      if outcome is :audited(own) and @terms.needs_neighbour(own, link.hop) {
        @outcomes[at] is not :not_needed
      }
    }
  }

  // **No other link gets a turn.**
  claim every at in @waiting {
    @terms.choice.has(@links[at].id) or any outcome in @outcomes {
      outcome is :audited(own) and @terms.needs_neighbour(own, @links[at].hop)
    }
  }

pub spec fn are_outcomes_of(outcomes: [Outcome], links: [Link]) -> Bool {
  outcomes.size == links.size and every index, outcome in outcomes {
    if outcome is :audited(own) { own.link == links[index] }
  }
}

// Whether `waiting` has only links that haven't been asked for, and none twice.
spec fn is_line_for(waiting: [Size], outcomes: [Outcome]) -> Bool {
  waiting.all_distinct(at => at)
    and every at in waiting { at < outcomes.size and outcomes[at] is :not_asked }
}

// Puts each link that `is_needed` at the back of the line, unless it was needed already.
fn enlist(
  edit waiting: List<Size>,
  edit outcomes: List<Outcome>,
  links: [Link],
  is_needed: fn(Link) -> Bool,
) {
  proved require outcomes.size == links.size and is_line_for(waiting, outcomes)
  claim outcomes.size == links.size and is_line_for(waiting, outcomes)
  claim every at, link in links {
    if (old outcomes)[at] is :not_needed and is_needed(link) {
      outcomes[at] is :not_asked and waiting.has(at)
    } else {
      identical(outcomes[at], (old outcomes)[at]) and waiting.has(at) == (old waiting).has(at)
    }
  }

  for index, link in links {
    if outcomes[index] is :not_needed and is_needed(link) {
      outcomes[index] = :not_asked
      waiting.push(index)
    }
  }
}

pub fn Worklist.new(links: [Link], terms: Terms) -> Worklist {
  from links, terms
  claim identical(result.links, links) and identical(result.terms, terms)
  claim every at, outcome in result.outcomes {
    outcome is :not_needed or (outcome is :not_asked and result.waiting.has(at))
  }

  var outcomes = List.filled(links.size, Outcome.not_needed), waiting = List<Size>()
  enlist(edit waiting, edit outcomes, links, link => terms.choice.has(link.id))
  Worklist { links, terms, outcomes, waiting }
}

// Returns the position of the link that has waited longest, or of the last listed one that's
// waiting.
pub fn Worklist.next(self, from_far_end: Bool) -> Size? {
  claim if result is some(at) { @waiting.has(at) } else { @waiting.is_empty() }

  if from_far_end { @waiting.max() } else { copy @waiting.first() }
}

// Ends the turn of the link at `at`, and puts any neighbours that it needs in line.
pub fn Worklist.settle(edit self, at: Size, take outcome: Outcome) {
  proved require @waiting.has(at) and outcome is not :not_needed
  proved require if outcome is :audited(own) { own.link == @links[at] }
  claim identical(@links, old @links) and identical(@terms, old @terms)
  claim identical(@outcomes[at], old outcome)

  // **Another link can only go from not being needed to waiting.**
  claim every other, was in old @outcomes {
    if other != at {
      (identical(@outcomes[other], was) and @waiting.has(other) == (old @waiting).has(other))
        or (was is :not_needed and @outcomes[other] is :not_asked and @waiting.has(other))
    }
  }

  _ = @waiting.remove(@waiting.find(at) else panic("the link is waiting"))
  @done += 1

  // If every link was chosen, they're all in line already.
  if outcome is :audited(own) and @terms.choice is :only(ids) and ids.has(own.link.id) {
    enlist(edit @waiting, edit @outcomes, @links, link => own.needs(link.hop, @terms.radius))
  }

  @outcomes[at] = outcome
}

pub fn Worklist.into_outcomes(take self) -> List<Outcome> { take @outcomes }
