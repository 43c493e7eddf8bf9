// Decides which fades to flag. Nothing here calls the API.
import ./batches { Span }
import ./choices { Choice }
import ./doubts { Doubt }
import ./fades { Decibels, Fade, History, Level }
import ./places { Hop, Kilometres, Radius }

pub type Margin = Decibels where 0 <= it <= 200

pub data Link { id: Text, hop: Hop, margin: Margin }

// What the audit keeps of a link's history. A season's samples for thousands of links would be
// gigabytes, and their fades are a small part of that.
pub type Observed {
  pub readonly link: Link,
  pub readonly baseline: Level,
  pub readonly threshold: Decibels,
  pub readonly fades: List<Fade>,
  pub readonly doubts: List<Doubt>,
}
  claim fades.are_in_order(@fades)

// A sample is faded if it's more than `threshold` below the baseline, or more than the link's
// margin, since a margin can be the smaller of the two.
pub fn observe(
  link: Link,
  history: History,
  span: Span,
  threshold: Decibels,
  max_gap: Duration,
) -> Observed {
  proved require span.has_all_of(history)
  claim result.link == link
    and result.threshold == threshold
    and history.has_median(result.baseline)

  // **These are the history's own fades,** so all that `History.fades` claims is true of them.
  claim result.fades == history.fades(result.baseline, min(threshold, link.margin), max_gap)
  claim every fade in result.fades {
    (any sample in history.samples { sample.at == fade.start })
      and (any sample in history.samples { sample.at == fade.end })
  }

  // **A fade that's within the margin is kept,** since it may corroborate a neighbour's.
  claim every sample in history.samples {
    if result.baseline - sample.level > threshold {
      any fade in result.fades { fade.covers(sample.at) }
    }
  }

  // **No breach of the margin is overlooked,** whatever the threshold.
  claim every sample in history.samples {
    if result.baseline - sample.level > link.margin {
      any fade in result.fades { fade.covers(sample.at) and fade.depth > link.margin }
    }
  }

  // **No link is blamed for a level that it never received.**
  claim every fade in result.fades {
    any sample in history.samples {
      fade.covers(sample.at) and result.baseline - sample.level == fade.depth
    }
  }

  // **These are the history's own doubts,** so all that `doubts.of` claims is true of them.
  claim result.doubts
    == doubts.of(history, span, result.fades, result.baseline, min(threshold, link.margin), max_gap)

  // **A signal that was lost in a fade is never passed over.**
  claim every at in history.nulls {
    if max_gap >= 0s and any fade in result.fades { fade.covers(at) } {
      any doubt in result.doubts { doubt is :nulls(_) }
    }
  }

  // **Nor is a silence just before or after a faded level.**
  claim every sample in history.samples {
    every other: Moment {
      if result.baseline - sample.level > threshold
          and (doubts.is_silence(history, span, sample.at, other)
            or doubts.is_silence(history, span, other, sample.at)) {
        any doubt in result.doubts { doubt is :silences(_) }
      }
    }
  }

  baseline = history.baseline()
  own_threshold = min(threshold, link.margin)
  found = history.fades(baseline, own_threshold, max_gap)
  reasons = doubts.of(history, span, found, baseline, own_threshold, max_gap)
  Observed { link, baseline, threshold, fades: found, doubts: reasons }
}

// ## The rule

spec fn is_on(fade: Fade, at: Moment) -> Bool { fade.covers(at) or fade.end < at < fade.until }

// Two fades have an instant in common if they have the later of their starts.
spec fn overlap(a: Fade, b: Fade) -> Bool {
  is_on(a, max(a.start, b.start)) and is_on(b, max(a.start, b.start))
}

spec fn have_same_ends(a: Hop, b: Hop) -> Bool {
  (a.ends.0 == b.ends.0 and a.ends.1 == b.ends.1) or (a.ends.0 == b.ends.1 and a.ends.1 == b.ends.0)
}

// Whether `shared`, a fade of `other`'s, is evidence that it rained during `fade`.
spec fn is_evidence(other: Observed, shared: Fade, fade: Fade) -> Bool {
  overlap(fade, shared) and shared.depth > other.threshold and shared.end - shared.start <= 24h
}

spec fn corroborates(other: Observed, link: Link, fade: Fade, radius: Radius) -> Bool {
  other.link.id != link.id
    and not have_same_ends(link.hop, other.link.hop)
    and places.are_within(link.hop.place, other.link.hop.place, radius)
    and any shared in other.fades { is_evidence(other, shared, fade) }
}

spec fn is_offence(link: Link, fade: Fade, region: [Observed], radius: Radius) -> Bool {
  fade.depth > link.margin and any other in region { corroborates(other, link, fade, radius) }
}

// ## Applying it

// A longer drop is taken for a lasting change in the link, as after its power is turned down.
const longest_rain_fade = 24h

// Links with the same ends may share an antenna, and so its faults.
fn are_near_but_apart(a: Hop, b: Hop, radius: Radius) -> Bool {
  places.are_within(a.place, b.place, radius)
    and a.ends != b.ends
    and a.ends != (b.ends.1, b.ends.0)
}

fn are_neighbours(a: Link, b: Link, radius: Radius) -> Bool {
  are_near_but_apart(a.hop, b.hop, radius) and a.id != b.id
}

// Whether what the report says of this link can depend on the history of a link at `other`.
pub fn Observed.needs(self, other: Hop, radius: Radius) -> Bool {
  // **It's only needed if it's near, on another path, and there's a fade past the margin.**
  claim result
    == (not have_same_ends(@link.hop, other)
      and places.are_within(@link.hop.place, other.place, radius)
      and any fade in @fades { fade.depth > @link.margin })

  are_near_but_apart(@link.hop, other, radius) and @fades.any(fade => fade.depth > @link.margin)
}

// Returns the neighbours' positions in `region`.
fn neighbours_of(link: Link, region: [Observed], radius: Radius) -> List<Size> {
  claim every index in result {
    index < region.size and are_neighbours(link, region[index].link, radius)
  }

  claim every index, other in region {
    if are_neighbours(link, other.link, radius) { result.has(index) }
  }

  var neighbours = List<Size>()
  for index, other in region {
    if are_neighbours(link, other.link, radius) { neighbours.push(index) }
  }

  neighbours
}

// Returns this link's fades that overlap `fade`.
fn Observed.fades_during(self, fade: Fade) -> [Fade] {
  proved require fade.start <= fade.end
  claim every shared in result { @fades.has(shared) and overlap(fade, shared) }
  claim every shared in @fades {
    if overlap(fade, shared) { result.has(shared) }
  }

  first = @fades.partition_point(own => own.is_over_by(fade.start))
  after = @fades.partition_point(own => not fade.is_over_by(own.start))
  @fades[first..after]
}

// Whether one of this link's fades can corroborate another's. A link whose margin is below the
// threshold has fades that are only wobbles.
fn Observed.can_be_rain(self, own: Fade) -> Bool {
  own.depth > @threshold and own.end - own.start <= longest_rain_fade
}

fn Observed.has_rain_during(self, fade: Fade) -> Bool {
  proved require fade.start <= fade.end
  claim result == any shared in @fades { is_evidence(self, shared, fade) }

  @fades_during(fade).any(own => @can_be_rain(own))
}

// Returns the fades to flag, in order of time.
pub fn Observed.flagged_fades(self, region: [Observed], radius: Radius) -> List<Fade> {
  // **A fade is flagged if, and only if, it's too deep and a neighbour shared it.**
  claim result == @fades.filter(fade => is_offence(@link, fade, region, radius))

  // **A link never vouches for itself,** even if the region lists it twice.
  claim if region.all(other => other.link.id == @link.id) { result.is_empty() }

  // **A fault in one path's hardware isn't blamed on rain,** however many radios it dims.
  claim if region.all(other => have_same_ends(@link.hop, other.link.hop)) { result.is_empty() }

  neighbours = neighbours_of(@link, region, radius)
  var flagged = List<Fade>()
  for fade in @fades {
    is_flagged =
      fade.depth > @link.margin and neighbours.any(index => region[index].has_rain_during(fade))
    if is_flagged { flagged.push(fade) }
  }

  flagged
}

// **No rain fade passes for a lone dip because a link was left out as not needed.**
pub proof fn needed_links_are_enough(
  own: Observed,
  part: [Observed],
  region: [Observed],
  radius: Radius,
) {
  require every other in part { region.has(other) }
  require every other in region {
    if own.needs(other.link.hop, radius) { part.has(other) }
  }

  claim every fade in own.fades {
    own.flagged_fades(part, radius).has(fade) == own.flagged_fades(region, radius).has(fade)
  }

  prove every fade in own.fades {
    is_offence(own.link, fade, part, radius) == is_offence(own.link, fade, region, radius)
  }
}

// ## The findings

// A neighbour, with the deepest of its fades that corroborate the flagged one.
pub data Witness { id: Text, distance: Kilometres, fade: Fade }

// A flagged fade, and the neighbours that shared it, nearest first.
pub data Event { fade: Fade, witnesses: List<Witness> }

// An offending link. `worst` has the deepest of its `flagged_count` fades, deepest first.
pub data Finding { link: Link, baseline: Level, flagged_count: Size, worst: List<Event> }

pub type EventCount = Int where it >= 1

spec fn is_true_witness(
  witness: Witness,
  link: Link,
  fade: Fade,
  region: [Observed],
  radius: Radius,
) -> Bool {
  witness.id != link.id and any other in region {
    other.link.id == witness.id
      and not have_same_ends(link.hop, other.link.hop)
      and places.are_within(link.hop.place, other.link.hop.place, radius)
      and witness.distance == places.distance(link.hop.place, other.link.hop.place)
      and other.fades.has(witness.fade)
      and is_evidence(other, witness.fade, fade)
      and every shared in other.fades {
        if is_evidence(other, shared, fade) { shared.depth <= witness.fade.depth }
      }
  }
}

pub spec fn has_distinct_links(region: [Observed]) -> Bool {
  region.all_distinct(own => own.link.id)
}

// Whether each neighbour that shared the fade is named once, nearest first.
spec fn names_every_sharer(
  witnesses: [Witness],
  link: Link,
  fade: Fade,
  region: [Observed],
  radius: Radius,
) -> Bool {
  witnesses.sorted((a, b) => a.distance < b.distance)
    and (if has_distinct_links(region) { witnesses.all_distinct(witness => witness.id) })
    and every other in region {
      if corroborates(other, link, fade, radius) {
        any witness in witnesses { witness.id == other.link.id }
      }
    }
}

fn witnesses_of(link: Link, fade: Fade, region: [Observed], radius: Radius) -> List<Witness> {
  proved require fade.start <= fade.end
  claim every witness in result { is_true_witness(witness, link, fade, region, radius) }
  claim names_every_sharer(result, link, fade, region, radius)

  var witnesses = List<Witness>()
  for done, other in region {
    invariant every witness in witnesses {
      any seen in region[..done] { seen.link.id == witness.id }
    }

    invariant every seen in region[..done] {
      if corroborates(seen, link, fade, radius) {
        any witness in witnesses { witness.id == seen.link.id }
      }
    }

    if not are_neighbours(link, other.link, radius) { continue }
    rain = other.fades_during(fade).filter(shared => other.can_be_rain(shared))
    deepest = rain.max_by(shared => shared.depth) else continue
    distance = places.distance(link.hop.place, other.link.hop.place)
    witnesses.push(Witness { id: other.link.id, distance, fade: deepest })
  }

  witnesses.sort_by(witness => (witness.distance, witness.id[..]))
  witnesses
}

// Whether the finding shows at least one fade, and only ones that break the rule, each with at
// least one neighbour that really shared it.
spec fn is_justified(finding: Finding, own: Observed, region: [Observed], radius: Radius) -> Bool {
  finding.link == own.link and finding.worst.size > 0 and every event in finding.worst {
    own.fades.has(event.fade)
      and event.fade.depth > own.link.margin
      and event.witnesses.size > 0
      and every witness in event.witnesses {
        is_true_witness(witness, own.link, event.fade, region, radius)
      }
  }
}

// Whether `a` is listed before `b`, as it's deeper, or as deep and earlier.
spec fn is_worse(a: Fade, b: Fade) -> Bool {
  a.depth > b.depth or (a.depth == b.depth and a.start < b.start)
}

// Whether `shown` has the worst of `flagged`, in order.
spec fn are_worst_of(shown: [Fade], flagged: [Fade]) -> Bool {
  (every fade in shown { flagged.has(fade) })
    and (every j in 0..shown.size {
      every i in 0..j { is_worse(shown[i], shown[j]) }
    })
    and every fade in flagged {
      shown.has(fade) or every listed in shown { is_worse(listed, fade) }
    }
}

fn worst_of(flagged: [Fade], max_events: EventCount) -> List<Fade> {
  proved require flagged.all_distinct(fade => fade.start)
  claim result.size == min(flagged.size, max_events) and are_worst_of(result, flagged)

  var worst = copy flagged
  worst.sort_by(fade => (-fade.depth, fade.start))
  worst.truncate(max_events)
  worst
}

// Whether the finding counts all the link's offences, and shows as many of the worst as were asked
// for, each with all the neighbours that shared it.
spec fn is_complete(
  finding: Finding,
  own: Observed,
  region: [Observed],
  radius: Radius,
  max_events: EventCount,
) -> Bool {
  offences = own.fades.filter(fade => is_offence(own.link, fade, region, radius))
  finding.baseline == own.baseline
    and finding.flagged_count == offences.size
    and finding.worst.size == min(offences.size, max_events)
    and are_worst_of(finding.worst.map(event => event.fade), offences)
    and every event in finding.worst {
      names_every_sharer(event.witnesses, own.link, event.fade, region, radius)
    }
}

fn Observed.finding(self, region: [Observed], radius: Radius, max_events: EventCount) -> Finding? {
  claim (result is not none) == any fade in @fades { is_offence(@link, fade, region, radius) }
  claim if result is some(finding) { is_justified(finding, self, region, radius) }
  claim if result is some(finding) { is_complete(finding, self, region, radius, max_events) }

  flagged = @flagged_fades(region, radius)
  if flagged.is_empty() { return none }
  shown = worst_of(flagged, max_events)

  var worst = List<Event>()
  for fade in shown {
    worst.push(Event { fade, witnesses: witnesses_of(@link, fade, region, radius) })
  }

  Finding { link: @link, baseline: @baseline, flagged_count: flagged.size, worst }
}

// How far the link's deepest flagged fade went past its margin.
pub fn Finding.excess(self) -> Decibels { @worst[0].fade.depth - @link.margin }

// Returns the chosen links that offend, beginning with the one that went furthest past its margin.
// Any link in `region` can corroborate them.
pub fn findings(
  region: [Observed],
  choice: Choice,
  radius: Radius,
  max_events: EventCount,
) -> List<Finding> {
  // **No link is flagged unless it was chosen.**
  claim every finding in result { choice.has(finding.link.id) }

  // **No link is blamed without evidence,** and none of the evidence is played down.
  claim every finding in result {
    any own in region {
      is_justified(finding, own, region, radius)
        and is_complete(finding, own, region, radius, max_events)
    }
  }

  // **No link is listed twice,** and the one that went furthest past its margin is first.
  claim if has_distinct_links(region) { result.all_distinct(finding => finding.link.id) }
  claim result.sorted((a, b) => a.excess() > b.excess())

  // **No chosen link that offends is left out.**
  claim every own in region {
    if choice.has(own.link.id)
        and any fade in own.fades { is_offence(own.link, fade, region, radius) } {
      any finding in result { finding.link == own.link }
    }
  }

  var found = List<Finding>()
  for done, own in region {
    invariant every finding in found {
      any seen in region[..done] { seen.link == finding.link }
    }

    if not choice.has(own.link.id) { continue }
    if own.finding(region, radius, max_events) is some(finding) { found.push(finding) }
  }

  found.sort_by(finding => (-finding.excess(), finding.link.id[..]))
  found
}
