// Where links are, and how far apart.
import json { Json }

pub type Latitude = F64 where -90.0 <= it <= 90.0
pub type Longitude = F64 where -180.0 <= it <= 180.0

// One end of a link's path, as it was entered.
pub data End is Json { lat: Latitude, lon: Longitude }

// One unit of this is a metre.
pub type Kilometres = Decimal(3)

// Nothing on the earth is further from anything else than this.
pub type Radius = Kilometres where 0 <= it <= 13_000

// The WGS 84 ellipsoid, which GPS positions refer to.
const equator_radius_metres = 6_378_137.0
const eccentricity_squared = 0.00669437999014

const max_metres = 6_400_000
type Metres = Int where -max_metres <= it <= max_metres

// A point, in whole metres from the earth's centre. Unlike degrees, these have no special cases at
// the poles or at the 180th meridian, and they make "within the radius" an exact comparison.
pub data Place { x: Metres, y: Metres, z: Metres }

fn whole_metres(metres: F64) -> Metres {
  metres.round().to_int(-max_metres, max_metres) else panic("the point is on the earth")
}

pub fn Place.at(latitude: Latitude, longitude: Longitude) -> Place {
  north = latitude.to_radians()
  east = longitude.to_radians()
  normal = equator_radius_metres / (1.0 - eccentricity_squared * north.sin().powi(2)).sqrt()
  Place {
    x: whole_metres(normal * north.cos() * east.cos()),
    y: whole_metres(normal * north.cos() * east.sin()),
    z: whole_metres(normal * (1.0 - eccentricity_squared) * north.sin()),
  }
}

fn midpoint(a: Place, b: Place) -> Place {
  Place { x: (a.x + b.x) / 2, y: (a.y + b.y) / 2, z: (a.z + b.z) / 2 }
}

// Where a link is. `place` is the midpoint of its path.
pub data Hop { ends: (End, End), place: Place }

pub fn Hop.between(a: End, b: End) -> Hop {
  Hop { ends: (a, b), place: midpoint(Place.at(a.lat, a.lon), Place.at(b.lat, b.lon)) }
}

fn squared_metres(a: Place, b: Place) -> Int {
  (x, y, z) = (a.x - b.x, a.y - b.y, a.z - b.z)
  x * x + y * y + z * z
}

// The distance in a straight line, rounded up to a metre. At 100 km that's a metre shorter than the
// distance over the ground.
pub fn distance(a: Place, b: Place) -> Kilometres {
  squared = squared_metres(a, b)
  Kilometres.units(if squared == 0 { 0 } else { (squared - 1).isqrt() + 1 })
}

pub fn are_within(a: Place, b: Place, radius: Radius) -> Bool {
  squared_metres(a, b) <= radius.units * radius.units
}

// The distance that the report shows agrees with the test that picks the neighbours.
claim every a: Place, b: Place, radius: Radius {
  are_within(a, b, radius) == (distance(a, b) <= radius)
}

// A link is its neighbour's neighbour.
claim every a: Place, b: Place, radius: Radius {
  are_within(a, b, radius) == are_within(b, a, radius)
}
