// A simple model of the whole report, which shares nothing with the program's own code.
import server/scenarios { Peers }
import ../fades { Decibels }
import ../main { with_api }
import ./fake_api { FakeApi }
import ./fake_links { FakeLink, FakeReading, november }
import ./runs { days_of_november, run_audit }

with scenarios, Peers = FakeApi {}

// There are few places, margins and levels, so that ties, overlaps and silences are common.
pub table Poll | drop: Int? {
  clear        | 0
  fine         | 0
  haze         | 3
  drizzle      | 5
  rain         | 30
  storm        | 35
  null         | none
  missed       | none  // It has no reading at all.
}

pub fn Poll.reading(self, at: Moment) -> FakeReading? {
  if self is :missed { return none }
  FakeReading { at, drop: @drop.map(drop => Decibels(drop)) }
}

pub table Design | margin: Int {
  thin           | 2
  usual          | 30
}

// Sites are a hundredth of a degree apart. Their distances were worked out separately, with each
// place in whole metres, and rounded up.
pub type Site = Int where 0 <= it <= 2

const site_distances: [Str] = ["0.000", "1.113", "2.226"]

// A clear level or a null, in the first or the last second of a day of November.
data DayEdge { day: Int, is_late: Bool, is_null: Bool } where 1 <= day <= 7

fn DayEdge.reading(self) -> FakeReading {
  at = november(@day, if @is_late { "23:59:59" } else { "00:00:00" })
  FakeReading { at, drop: if @is_null { none } else { 0 } }
}

table Pace    | interval: Duration | extra_days: Int {
  often       | 15m                | 0
  twice_daily | 12h                | 10
}

// How long after the others a link is polled.
type Stagger = in_step | slightly | nearly_whole

fn Stagger.lag(self, interval: Duration) -> Duration {
  match self {
    :in_step => 0s
    :slightly => 1s
    :nearly_whole => interval - 1s
  }
}

// The last is a hair's breadth from the others, so only its entry tells it apart.
pub table Route | lons: (Str, Str)        | path: Int {
  eastward      | ("8", "8.02")           | 1
  westward      | ("8.020", "8.0")        | 1
  beside        | ("8", "8.020000000001") | 2
}

data Drawn {
  site: Site,
  route: Route,
  design: Design,
  stagger: Stagger,
  polls: [Poll; 8],
  edges: List<DayEdge>,
}

type Region = List<Drawn> where 1 <= it.size <= 5

type Pick = Int where 0 <= it <= 4

type Days = Int where 2 <= it <= 6

type Intervals = Int where 0 <= it <= 2

type Listed = Int where 1 <= it <= 3

// A null that's listed out of order. It's at one of the polls, or a second before or after it.
data StrayNull { poll: Int, seconds: Int } where -2 <= poll <= 10 and -1 <= seconds <= 1

// The times of a fade's first and last samples.
data ModelFade { first: Moment, last: Moment, depth: Decibels }

// Whether the link's fade is still going at `at`, as far as sharing it goes.
fn ModelFade.is_on(self, at: Moment, link: FakeLink, max_gap: Duration) -> Bool {
  if at <= @last { return @first <= at }
  at - @last < max_gap
    and not link.readings.any(reading => reading.drop is not none and @last < reading.at <= at)
}

// The links that were drawn, with their fades and the options that decide what's shared.
data Model {
  region: Region,
  links: List<FakeLink>,
  fades: List<List<ModelFade>>,
  chosen: List<Int>,  // Positions, in order.
  reach: Site,
  threshold: Decibels,
  max_gap: Duration,
}

// A fraction of a second has no zeros at its end.
fn printed(at: Moment) -> Text {
  "{at}".replace("0Z", "Z").replace("0Z", "Z").replace(".0Z", "Z")
}

fn ModelFade.line(self) -> Text { "{@depth} dB, {printed(@first)} to {printed(@last)}" }

// The link has to be clear for most of the time, so that its median is -40 dBm, and its levels have
// to be in order of time.
pub fn model_fades(link: FakeLink, threshold: Int, max_gap: Duration) -> List<ModelFade> {
  var fades = List<ModelFade>()
  for reading in link.readings {
    drop = reading.drop else continue
    if drop <= Decibels(threshold) and drop <= Decibels(link.margin) { continue }
    if edit fades.last() is some(fade)
        and reading.at - fade.last <= max_gap
        and not link.readings.any(
          other => other.drop is not none and fade.last < other.at < reading.at
        ) {
      fade = ModelFade { first: fade.first, last: reading.at, depth: max(fade.depth, drop) }
    } else {
      fades.push(ModelFade { first: reading.at, last: reading.at, depth: drop })
    }
  }

  fades
}

fn Model.are_neighbours(self, own: Int, other: Int) -> Bool {
  apart = (@region[other].site - @region[own].site).abs()
  apart <= @reach and (apart > 0 or @region[other].route.path != @region[own].route.path)
}

// Whether the report can depend on the levels of the link at `other`.
fn Model.needs(self, other: Int) -> Bool {
  @chosen.has(other) or @chosen.any(own => {
    @are_neighbours(own, other)
      and @fades[own].any(fade => fade.depth > Decibels(@links[own].margin))
  })
}

// The lines that name the neighbours that shared a fade of the link at `own`.
fn Model.witnesses(self, own: Int, fade: ModelFade) -> List<Text> {
  var lines = List<Text>()
  for apart in 0..=@reach {
    for other in 0..@region.size {
      if (@region[other].site - @region[own].site).abs() != apart { continue }
      if not @are_neighbours(own, other) { continue }
      rain = @fades[other].filter(
        theirs => theirs.depth > @threshold and theirs.last <= theirs.first + 24h
      )
      shared = rain.filter(theirs => {
        [fade.first, theirs.first].any(at => {
          fade.is_on(at, @links[own], @max_gap) and theirs.is_on(at, @links[other], @max_gap)
        })
      })

      deepest = shared.sorted_by(theirs => -theirs.depth).first() else continue
      lines.push("    shared by link{other}, {site_distances[apart]} km away: {deepest.line()}\n")
    }
  }

  lines
}

// When each silence in or beside a fade began, in the first `days` of November.
fn model_silences(link: FakeLink, fades: [ModelFade], days: Int) -> List<Moment> {
  (start, end) = (november(1, "00:00:00"), november(days + 1, "00:00:00"))
  times = Set.of(link.readings.map(reading => reading.at)).keys().filter(at => start <= at < end)
  steps = times.filter_map(at => (try times.filter(later => later > at).min()) - at)
  interval =
    steps.filter(step => steps.count(other => other <= step) * 2 >= steps.size).min() else return []
  faded = times.filter(at => {
    link.readings.any(reading => reading.at == at and reading.drop is not none)
      and fades.any(fade => fade.first <= at <= fade.last)
  })

  Set.of(times + [start]).keys().filter(from => {
    to = times.filter(later => later > from).min() else end
    (to - from).float_seconds() > 1.5 * interval.float_seconds()
      and (faded.has(from) or faded.has(to))
  })
}

// The lines that ask for a link to be checked by hand.
pub fn model_doubts(link: FakeLink, fades: [ModelFade], max_gap: Duration, days: Int) -> Text {
  nulls = Set.of(link.readings.map(reading => reading.at)).keys().filter(at => {
    link.readings.all(reading => reading.at != at or reading.drop is none)
      and fades.any(fade => fade.first - max_gap <= at <= fade.last + max_gap)
  })

  var lines = "", heard = 0
  if nulls.min() is some(first) {
    noun = if nulls.size == 1 { "reading" } else { "readings" }
    lines += "  {link.name}: {nulls.size} null {noun} in or near a fade, the first at {printed(first)}\n"
  }

  silences = model_silences(link, fades, days)
  if silences.min() is some(first) {
    noun = if silences.size == 1 { "silence" } else { "silences" }
    lines += "  {link.name}: {silences.size} {noun} in or beside a fade, the first from {printed(first)}\n"
  }

  levels = link.readings.filter(reading => reading.drop is not none)
  for day in 1..=days {
    if levels.any(level => printed(level.at).starts_with("2026-11-{day.zero_pad(2)}")) {
      heard += 1
    }
  }

  if heard < days - heard {
    lines += "  {link.name}: levels on only {heard} of {days} days\n"
  }

  lines
}

// The totals and the flagged links.
fn Model.report(self, worst: Listed) -> Text {
  var sections = List<(Decibels, Text)>(), flagged_total = 0, lone_total = 0
  for own in @chosen {
    design = @region[own].design
    too_deep = @fades[own]
      .filter(fade => fade.depth > Decibels(design.margin))
      .sorted_by(fade => -fade.depth)
    flagged = too_deep.filter(fade => @witnesses(own, fade).size > 0)
    flagged_total += flagged.size
    lone_total += too_deep.size - flagged.size
    if flagged.is_empty() { continue }

    excess = flagged[0].depth - Decibels(design.margin)
    var section = "\nlink{own}: {excess} dB past its margin of {design.margin}.00 dB\n"
      + "  clear sky -40.00 dBm, {flagged.size.with_noun("fade", "fades")} flagged\n"
    for fade in flagged.first_items(worst) {
      section += "  {fade.line()}\n" + @witnesses(own, fade).join("")
    }

    sections.push((excess, section))
  }

  "Links: {@chosen.size} audited, {sections.size} flagged, 0 not audited\n"
    + "Fades past the margin: {flagged_total} flagged, "
    + "{lone_total} left out as no neighbour shared them\n"
    + sections.sorted_by(section => -section.0).map(section => section.1).join("")
}

test "the whole report matches a simple model, whatever the options" (
  region: Region,
  reach: Site,
  threshold: Poll,
  gap_intervals: Intervals,
  worst: Listed,
  strays: List<StrayNull>,
  least_days: Days,
  pace: Pace,
  picks: List<Pick>,
) {
  (first, interval) = (november(2, "00:00:00"), pace.interval)
  nulls = strays.map(stray => FakeReading {
    at: first + interval * stray.poll + 1s * stray.seconds,
    drop: none,
  })

  links = List.filled_by(region.size, i => {
    drawn = region[i]
    polls = (copy drawn.polls[..]) + List.filled(9, Poll.clear)
    began = first + drawn.stagger.lag(interval)
    FakeLink {
      name: "link{i}",
      lat: "50.0{drawn.site}",
      lons: (drawn.route.lons.0, drawn.route.lons.1),
      margin: drawn.design.margin,
      readings: List
          .filled_by(polls.size, n => polls[n].reading(began + interval * n))
          .filter_map(reading => reading)
        + nulls
        + drawn.edges.map(edge => edge.reading()),
    }
  })

  decibels = threshold.drop else 1
  max_gap = interval * gap_intervals
  days = least_days + pace.extra_days
  fades = links.map(link => model_fades(link, decibels, max_gap))
  options = "--radius {reach}.5 --threshold {decibels} --max-gap {max_gap} --worst {worst}"

  // The whole region is audited, and then the links that were picked, in any order and with
  // repeats.
  positions = List.filled_by(links.size, i => Int(i))
  for given in [List<Int>(), picks.map(pick => pick % links.size)] {
    chosen = positions.filter(i => given.is_empty() or given.has(i))
    model = Model { region, links, fades, chosen, reach, threshold: Decibels(decibels), max_gap }
    var expected = model.report(worst)
    doubts = chosen.map(i => model_doubts(links[i], fades[i], max_gap, days)).join("")
    if not doubts.is_empty() {
      expected += "\nCheck by hand, as these may have faded deeper than they show:\n{doubts}"
    }

    named = given.map(i => " --link link{i}").join("")
    with Peers = FakeApi { links } {
      with_api(() => {
        run = run_audit("{days_of_november(1, days)} {options}{named}")
        expect run.exit_code == 0 and run.after_title() == expected
        expect run.queried_links().sorted()
          == positions.filter(i => model.needs(i)).map(i => "link{i}")
      })
    }
  }
}
