import ./regions { minute, observed }

// The depths of the first link's flagged fades, with a radius of 5 km.
fn flagged_depths(region: [Observed]) -> List<Decibels> {
  region[0].flagged_fades(region, 5).map(fade => fade.depth)
}

test "a deep fade is flagged if a neighbour faded too, however little" {
  expect flagged_depths([observed("a", 0, 30, [35]), observed("b", 100, 30, [3.01])]) == [35]
}

test "a lone dip isn't flagged" {
  link = observed("a", 0, 30, [0, 35, 0])
  expect flagged_depths([link]).is_empty()
  expect flagged_depths([link, link]).is_empty()
  expect flagged_depths([link, observed("b", 100, 30, [40, 0, 40])]).is_empty()
}

test "a fade has to exceed the margin, and not just reach it" {
  neighbour = observed("b", 100, 30, [9, 9, 9])
  expect flagged_depths([observed("a", 0, 30, [30, 0, 30.01]), neighbour]) == [30.01]
}

test "a neighbour may be exactly at the radius" {
  link = observed("a", 0, 30, [35])
  expect flagged_depths([link, observed("b", 5_000, 30, [9])]) == [35]
  expect flagged_depths([link, observed("b", 5_001, 30, [9])]).is_empty()
}

test "fades that share only their first or last instant overlap" {
  link = observed("a", 0, 30, [0, 35, 35, 0])
  expect flagged_depths([link, observed("b", 100, 30, each([9, 9, 0, 0], [0, 0, 9, 9]))]) == [35]
}

test "a margin that's below the threshold is still enforced" {
  expect flagged_depths([observed("a", 0, 2, [2.5]), observed("b", 100, 30, [9])]) == [2.5]
}

type Position = Int where 0 <= it <= 3

table Weather | drop: Decibels {
  clear       | 0
  drizzle     | 5
  storm       | 35
}

test "matches a simple model" (links: List<(Position, [Weather; 6])>) {
  var region = List<Observed>()
  for i, (position, weather) in links {
    region.push(observed("{i}", u16(position * 2_500), 30, weather.map(now => now.drop)))
  }

  for i, own in region {
    var shared_minutes = List<Moment>()
    for j, (position, weather) in links {
      if j == i or (position - links[i].0).abs() > 2 { continue }
      for n, now in weather {
        if now is not :clear { shared_minutes.push(minute(n)) }
      }
    }

    expect own.flagged_fades(region, 5) == own.fades.filter(fade => {
      fade.depth == 35 and shared_minutes.any(at => fade.start <= at <= fade.end)
    })
  }
}
