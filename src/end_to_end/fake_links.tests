// The links that the fake API serves.
import time
import ../fades { Decibels }

// `drop` is how far the level is below -40 dBm, or none for a null.
pub data FakeReading { at: Moment, drop: Decibels? }

// What's wrong with a link's entry.
pub type Flaw = null_margin | no_margin | worded_margin | no_a

// The path runs along `lat`, from one of `lons` to the other. A hundredth of a degree of latitude
// is about 1.1 km. `status` is what a request for its levels gets, unless it ends by `fails_after`.
pub data FakeLink {
  name: Text,
  lat: Text,
  lons: (Text, Text) = ("8", "8.02"),
  margin: Int = 30,
  flaw: Flaw? = none,
  readings: List<FakeReading>,
  status: Int = 200,
  fails_after: Moment? = none,
}

// ## Building a link

pub fn november(day: Int, clock: Str) -> Moment {
  time.parse("2026-11-{day.zero_pad(2)}T{clock}Z") else panic("that's a time")
}

// Readings from `first` on. Each is a drop in decibels, or none for a null.
pub fn polled(first: Moment, drops: [Int?], interval: Duration = 15m) -> List<FakeReading> {
  List.filled_by(drops.size, n => {
    FakeReading { at: first + interval * n, drop: drops[n].map(drop => Decibels(drop)) }
  })
}

// A link that's only polled in the first twelve quarter hours of a day, and is low at one of them.
pub fn with_dip(name: Str, lat: Str, at: Moment, drop: Int) -> FakeLink {
  midnight = at.round_down(24h)
  drops = List.filled_by(12, n => some(if midnight + 15m * n == at { drop } else { 0 }))
  FakeLink { name, lat, readings: polled(midnight, drops) }
}

// A link that reads -40 dBm at every quarter hour of the first `days` of November.
pub fn steady(name: Str, lat: Str, days: Int = 1) -> FakeLink {
  first = november(1, "00:00:00")
  readings = List.filled_by(96 * days, n => FakeReading { at: first + 15m * n, drop: 0 })
  FakeLink { name, lat, readings }
}

pub fn hill(days: Int = 1) -> FakeLink { steady("hill", "50", days) }

pub fn vale(days: Int = 1) -> FakeLink { steady("vale", "50.01", days) }

pub fn numbered(n: Int) -> Text { "L{n.zero_pad(2)}" }

// Replaces the reading at a time.
pub fn FakeLink.reads(take self, at: Moment, dbm: Decibels?) -> FakeLink {
  for edit reading in @readings {
    if reading.at == at { reading.drop = dbm.map(level => -40 - level) }
  }

  self
}

// Drops the readings from one time to another, including both.
pub fn FakeLink.misses(take self, first: Moment, last: Moment) -> FakeLink {
  @readings.retain(reading => not (first <= reading.at <= last))
  self
}

pub fn FakeLink.polled_later(take self, lag: Duration) -> FakeLink {
  for edit reading in @readings { reading.at += lag }
  self
}

// ## Regions that many tests use

// On the 2nd, hill and vale share a fade. Faulty has a lone dip, and remote is too far away to
// share.
pub const north_links: List<FakeLink> = [
  with_dip("hill", "50.00", november(2, "01:15:00"), drop: 36),
  with_dip("vale", "50.01", november(2, "01:15:00"), drop: 8),
  with_dip("faulty", "50.02", november(2, "02:15:00"), drop: 50),
  with_dip("remote", "50.50", november(2, "01:15:00"), drop: 45),
]

// Hill and vale are 1.1 km apart, and are polled for the first eight days of November. They share
// one fade, on the 3rd, in which only hill goes past its margin.
pub fn rainy_pair() -> List<FakeLink> {
  [
    hill(days: 8).reads(november(3, "01:15:00"), -76),
    vale(days: 8).reads(november(3, "01:15:00"), -48),
  ]
}

// Moor fades with the rainy pair, but is far from both.
pub fn three_hops() -> List<FakeLink> {
  rainy_pair() + [steady("moor", "51", days: 8).reads(november(3, "01:15:00"), -75)]
}

// Hill, vale and moor, with no fades.
pub fn dry_hops() -> List<FakeLink> {
  [hill(days: 3), vale(days: 3), steady("moor", "51", days: 3)]
}

// Polled every three hours, with a shared fade on each odd day, a null beside one, and no readings
// on the 4th.
pub fn patchy_pair() -> List<FakeLink> {
  [("hill", "50", 36), ("vale", "50.01", 8)].map(((name, lat, depth)) => {
    drops = List.filled_by(48, n => {
      if n == 17 { none } else if n % 16 == 0 or n == 15 { some(depth + n / 16) } else { some(0) }
    })

    readings = polled(november(1, "00:00:00"), drops, interval: 3h)
    FakeLink { name, lat, readings: readings.filter(reading => time.date(reading.at).day != 4) }
  })
}
