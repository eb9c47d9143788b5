fn at(north: F64, east: F64) -> Position { Position { east, north } }

test "a grid's distances are straight lines" {
  expect meters_between(at(100.0, -100.0), at(500.0, 200.0), :meters) == 500
}

test "a degree of longitude shrinks away from the equator" {
  expect meters_between(at(0.0, 0.0), at(1.0, 0.0), :degrees) == 111_195
  expect meters_between(at(0.0, 0.0), at(0.0, 1.0), :degrees) == 111_195
  expect meters_between(at(60.0, 0.0), at(60.0, 1.0), :degrees) == 55_597
}

test "distances cross the date line, and reach the far side of the Earth" {
  expect meters_between(at(0.0, 179.5), at(0.0, -179.5), :degrees) == 111_195
  expect meters_between(at(90.0, 0.0), at(-90.0, 0.0), :degrees) == 20_015_114
}

// These were worked out apart from this program, from the angle between two vectors.
test "distances run on a slant, in either direction and either hemisphere" {
  (a, b, meters) = each(
    (at(52.40, -1.53), at(52.42, -1.50), 3_014),
    (at(51.5074, -0.1278), at(48.8566, 2.3522), 343_557),
    (at(-33.8688, 151.2093), at(35.6762, 139.6503), 7_825_829),
    (at(-16.5, 179.9), at(-16.8, -179.8), 46_198),
    (at(89.9, 0.0), at(89.8, 120.0), 29_419),
  )
  expect meters_between(a, b, :degrees) == meters and meters_between(b, a, :degrees) == meters
}

type Latitude = F64 where -90.0 <= it <= 90.0
type Longitude = F64 where -180.0 <= it <= 180.0

// The point on a sphere of radius 1.
fn in_space(position: Position) -> (F64, F64, F64) {
  (north, east) = (position.north.to_radians(), position.east.to_radians())
  (north.cos() * east.cos(), north.cos() * east.sin(), north.sin())
}

fn meters_by_vectors(a: Position, b: Position) -> F64 {
  (u, v) = (in_space(a), in_space(b))
  cross = (u.1 * v.2 - u.2 * v.1).hypot(u.2 * v.0 - u.0 * v.2).hypot(u.0 * v.1 - u.1 * v.0)
  6_371_008.8 * cross.atan2(u.0 * v.0 + u.1 * v.1 + u.2 * v.2)
}

test "any two places are as far apart as another formula says, to the meter" (
  a: (Latitude, Longitude),
  b: (Latitude, Longitude),
  north: i8,
  east: i8,
) {
  start = at(a.0, a.1)
  nearby = at((a.0 + F64(north) / 1000.0).clamp(-90.0, 90.0), a.1 + F64(east) / 1000.0)
  for end in [at(b.0, b.1), nearby] {
    expect F64(meters_between(start, end, :degrees)).is_near(meters_by_vectors(start, end), 1.0)
  }
}

expect write_distance(999) == "999 m" and write_distance(2015) == "2.02 km"
