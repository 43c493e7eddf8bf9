fn is_near(found: Kilometres, expected: Kilometres) -> Bool { (found - expected).abs() <= 0.002 }

// Published lengths of a degree: 110.574 km of latitude and 111.320 km of longitude at the equator,
// and 111.412 km and 55.800 km at 60 degrees.
test "a tenth of a degree is as long as the tables say" {
  expect is_near(distance(Place.at(0.0, 10.0), Place.at(0.1, 10.0)), 11.057)
  expect is_near(distance(Place.at(0.0, 10.0), Place.at(0.0, 10.1)), 11.132)
  expect is_near(distance(Place.at(-59.95, -70.0), Place.at(-60.05, -70.0)), 11.141)
  expect is_near(distance(Place.at(60.0, -70.0), Place.at(60.0, -70.1)), 5.580)
}

test "a path across the 180th meridian has its midpoint there" {
  middle = midpoint(Place.at(-16.8, 179.99), Place.at(-16.8, -179.99))
  expect is_near(distance(middle, Place.at(-16.8, 180.0)), 0)
}

test "a place exactly at the radius is within it" {
  (a, b) = (Place { x: 0, y: 0, z: 0 }, Place { x: 3_000, y: 0, z: 4_000 })
  expect are_within(a, b, 5) and not are_within(a, b, 4.999)
}

test "the largest radius reaches from any position to any other" (
  a: (Latitude, Longitude),
  b: (Latitude, Longitude),
) {
  expect are_within(Place.at(a.0, a.1), Place.at(b.0, b.1), 13_000)
}
