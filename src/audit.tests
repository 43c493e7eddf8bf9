import ./regions { minute, observed }

// The depths of the first link's flagged fades, with a radius of 5 km.
fn flagged_depths(region: [Observed]) -> List<Decibels> {
  region[0].flagged_fades(region, 5).map(fade => fade.depth)
}

test "a deep fade is flagged if a neighbour faded too, however little" {
  expect flagged_depths([observed("a", 0, 30, [35]), observed("b", 100, 30, [3.01])]) == [35]
}

test "a lone dip isn't flagged" {
  link = observed("a", 0, 30, [0, 35, 0])
  expect flagged_depths([link]).is_empty()
  expect flagged_depths([link, link]).is_empty()
  expect flagged_depths([link, observed("a", 100, 30, [0, 35, 0])]).is_empty()
  expect flagged_depths([link, observed("b", 100, 30, [40, 0, 40])]).is_empty()
}

test "a fade has to exceed the margin, and not just reach it" {
  neighbour = observed("b", 100, 30, [9, 9, 9])
  expect flagged_depths([observed("a", 0, 30, [30, 0, 30.01]), neighbour]) == [30.01]
}

test "a neighbour may be exactly at the radius" {
  link = observed("a", 0, 30, [35])
  expect flagged_depths([link, observed("b", 5_000, 30, [9])]) == [35]
  expect flagged_depths([link, observed("b", 5_001, 30, [9])]).is_empty()
}

test "fades that share only their first or last instant overlap" {
  link = observed("a", 0, 30, [0, 35, 35, 0])
  expect flagged_depths([link, observed("b", 100, 30, each([9, 9, 0, 0], [0, 0, 9, 9]))]) == [35]
}

test "a margin that's below the threshold is still enforced" {
  expect flagged_depths([observed("a", 0, 2, [2.5]), observed("b", 100, 30, [9])]) == [2.5]
}

type Position = Int where 0 <= it <= 3

table Weather | drop: Decibels {
  clear       | 0
  drizzle     | 5
  storm       | 35
}

test "matches a simple model" (links: List<(Position, [Weather; 6])>) {
  var region = List<Observed>()
  for i, (position, weather) in links {
    region.push(observed("{i}", u16(position * 2_500), 30, weather.map(now => now.drop)))
  }

  for i, own in region {
    var shared_minutes = List<Moment>()
    for (position, weather) in links {
      if position == links[i].0 or (position - links[i].0).abs() > 2 { continue }
      for n, now in weather {
        if now is not :clear { shared_minutes.push(minute(n)) }
      }
    }

    expect own.flagged_fades(region, 5) == own.fades.filter(fade => {
      fade.depth == 35 and shared_minutes.any(at => fade.start <= at <= fade.end)
    })
  }
}

test "links are ranked by how far they went past their margin, and then by id" {
  region = [
    observed("sound", 0, 30, [29]),
    observed("deepest", 1, 45, [46]),
    observed("tied-b", 2, 30, [32]),
    observed("tied-a", 3, 20, [22]),
    observed("furthest", 4, 10, [20]),
  ]
  expect findings(region, :every_link, 5, 3).map(finding => finding.link.id)
    == ["furthest", "tied-a", "tied-b", "deepest"]
}

test "the worst events are the deepest flagged fades, and the earlier wins a tie" {
  link = observed("a", 0, 30, [31, 0, 35, 0, 40, 0, 35, 0, 60])
  [finding] = findings([link, observed("b", 100, 30, [9, 9, 9, 9, 9, 9, 9])], :every_link, 5, 2)
    else panic("only a offends")
  expect finding.flagged_count == 4
  expect finding.worst.map(event => event.fade.start) == [minute(4), minute(2)]
}

test "an event names each neighbour that shared it, nearest first, with its deepest fade then" {
  region = [
    observed("a", 0, 30, [35, 35, 35]),
    observed("far", 4_000, 30, [5, 0, 8, 0, 20]),
    observed("dry", 10, 30, [0, 0, 0, 9]),
    observed("near", 250, 30, [0, 6]),
    observed("outside", 6_000, 30, [9]),
  ]
  expect findings(region, :every_link, 5, 3)[0].worst[0].witnesses == [
    Witness {
      id: "near",
      distance: 0.25,
      fade: Fade { start: minute(1), end: minute(1), depth: 6, until: minute(2) },
    },
    Witness {
      id: "far",
      distance: 4,
      fade: Fade { start: minute(2), end: minute(2), depth: 8, until: minute(3) },
    },
  ]
}
