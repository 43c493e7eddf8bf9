// Decides which fades to flag. Nothing here calls the API.
import ./fades { Decibels, Fade, History, Level }
import ./places { Kilometres, Place, Radius }

pub type Margin = Decibels where 0 <= it <= 200

// `place` is the midpoint of the link's path.
pub data Link { id: Text, place: Place, margin: Margin }

// What the audit keeps of a link's history. A season's samples for thousands of links would be
// gigabytes, and their fades are a small part of that.
pub type Observed {
  pub readonly link: Link,
  pub readonly baseline: Level,
  pub readonly fades: List<Fade>,
}
  claim fades.are_in_order(@fades)

// A sample is faded if it's more than `threshold` below the baseline, or more than the link's
// margin, since a margin can be the smaller of the two.
pub fn observe(link: Link, history: History, threshold: Decibels, max_gap: Duration) -> Observed {
  claim result.link == link

  // **No breach of the margin is overlooked,** whatever the threshold.
  claim every sample in history.samples {
    if result.baseline - sample.level > link.margin {
      any fade in result.fades { fade.covers(sample.at) and fade.depth > link.margin }
    }
  }

  // **No link is blamed for a level that it never received.**
  claim every fade in result.fades {
    any sample in history.samples {
      fade.covers(sample.at) and result.baseline - sample.level == fade.depth
    }
  }

  baseline = history.baseline()
  Observed { link, baseline, fades: history.fades(baseline, min(threshold, link.margin), max_gap) }
}

// ## The rule, as the spec gives it

spec fn overlap(a: Fade, b: Fade) -> Bool { max(a.start, b.start) <= min(a.end, b.end) }

spec fn corroborates(other: Observed, link: Link, fade: Fade, radius: Radius) -> Bool {
  other.link.id != link.id
    and places.are_within(link.place, other.link.place, radius)
    and any shared in other.fades { overlap(fade, shared) }
}

spec fn is_offence(link: Link, fade: Fade, region: [Observed], radius: Radius) -> Bool {
  fade.depth > link.margin and any other in region { corroborates(other, link, fade, radius) }
}

// ## Applying it

fn are_neighbours(a: Link, b: Link, radius: Radius) -> Bool {
  places.are_within(a.place, b.place, radius) and a.id != b.id
}

// Returns the neighbours' positions in `region`.
fn neighbours_of(link: Link, region: [Observed], radius: Radius) -> List<Size> {
  claim every index in result {
    index < region.size and are_neighbours(link, region[index].link, radius)
  }

  claim every index, other in region {
    if are_neighbours(link, other.link, radius) { result.has(index) }
  }

  var neighbours = List<Size>()
  for index, other in region {
    if are_neighbours(link, other.link, radius) { neighbours.push(index) }
  }

  neighbours
}

// Returns this link's fades that overlap `fade`.
fn Observed.fades_during(self, fade: Fade) -> [Fade] {
  proved require fade.start <= fade.end
  claim every shared in result { @fades.has(shared) and overlap(fade, shared) }
  claim every shared in @fades {
    if overlap(fade, shared) { result.has(shared) }
  }

  first = @fades.partition_point(own => own.end < fade.start)
  after = @fades.partition_point(own => own.start <= fade.end)
  @fades[first..after]
}

fn Observed.has_fade_during(self, fade: Fade) -> Bool {
  proved require fade.start <= fade.end
  claim result == any shared in @fades { overlap(fade, shared) }

  not @fades_during(fade).is_empty()
}

// Returns the fades to flag, in order of time.
pub fn Observed.flagged_fades(self, region: [Observed], radius: Radius) -> List<Fade> {
  // **A fade is flagged if, and only if, it's too deep and a neighbour shared it.**
  claim result == @fades.filter(fade => is_offence(@link, fade, region, radius))

  // **A link never vouches for itself,** even if the region lists it twice.
  claim if region.all(other => other.link.id == @link.id) { result.is_empty() }

  neighbours = neighbours_of(@link, region, radius)
  var flagged = List<Fade>()
  for done, fade in @fades {
    invariant flagged == @fades[..done].filter(each => is_offence(@link, each, region, radius))

    is_flagged =
      fade.depth > @link.margin and neighbours.any(index => region[index].has_fade_during(fade))
    prove is_flagged == is_offence(@link, fade, region, radius)
    if is_flagged { flagged.push(fade) }
  }

  flagged
}
