fn at(north: F64, east: F64) -> Position { Position { east, north } }

test "a grid's distances are straight lines" {
  expect meters_between(at(100.0, -100.0), at(500.0, 200.0), :meters) == 500
}

test "a degree of longitude shrinks away from the equator" {
  expect meters_between(at(0.0, 0.0), at(1.0, 0.0), :degrees) == 111_195
  expect meters_between(at(0.0, 0.0), at(0.0, 1.0), :degrees) == 111_195
  expect meters_between(at(60.0, 0.0), at(60.0, 1.0), :degrees) == 55_597
}

test "distances cross the date line, and reach the far side of the Earth" {
  expect meters_between(at(0.0, 179.5), at(0.0, -179.5), :degrees) == 111_195
  expect meters_between(at(90.0, 0.0), at(-90.0, 0.0), :degrees) == 20_015_114
}

expect write_distance(999) == "999 m" and write_distance(2015) == "2.02 km"
