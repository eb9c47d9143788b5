// Where antennas stand, and how far apart they are.
import json { Json }

const earth_radius_meters = 6_371_008.8

// No flat grid on Earth has coordinates that are anywhere near this.
pub const max_grid_meters = 1.0e9

// Positions are either longitude and latitude, or meters on a flat grid.
pub type Units = degrees | meters
pub data Position { east: F64, north: F64 }

Units is Json
Position is Json

// An exact position, in a form that can be a Map's key.
pub type Spot = (u64, u64)

pub fn Position.spot(self) -> Spot { (key_of(@east), key_of(@north)) }

// 0.0 and -0.0 are one number, though their bits differ.
fn key_of(coordinate: F64) -> u64 {
  if coordinate == 0.0 { 0 } else { coordinate.bits() }
}

// The distance along the ground, to the nearest meter.
pub fn meters_between(a: Position, b: Position, units: Units) -> Int {
  meters = match units {
    :degrees => great_circle_meters(a, b)
    :meters => (b.east - a.east).hypot(b.north - a.north)
  }

  meters.round().to_int() else panic("positions are checked as they're read")
}

// This is the haversine formula, which stays accurate over short distances.
fn great_circle_meters(a: Position, b: Position) -> F64 {
  north = ((b.north - a.north).to_radians() / 2.0).sin()
  east = ((b.east - a.east).to_radians() / 2.0).sin()
  narrowing = a.north.to_radians().cos() * b.north.to_radians().cos()
  half_chord = (north * north + narrowing * east * east).sqrt()
  2.0 * earth_radius_meters * min(half_chord, 1.0).asin()
}

pub fn write_distance(meters: Int) -> Text {
  if meters < 1000 { return "{meters} m" }
  hundredths = (meters + 5) / 10
  "{hundredths / 100}.{(hundredths % 100).zero_pad(2)} km"
}
