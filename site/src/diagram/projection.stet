// Flattens positions for the diagram. Reuse distances never come from here.
import ../rules/position { Position, Units }
import ./geometry { Point }

const meters_per_degree = 111_195.0

// A point is in meters from the origin, which should be within the network.
pub data Projection { origin: Position, units: Units }

pub fn Projection.point_of(self, position: Position) -> Point {
  (east, south) = (position.east - @origin.east, @origin.north - position.north)
  match @units {
    :meters => Point { x: east, y: south }
    :degrees => Point { x: wrapped(east) * @meters_per_degree_east(), y: south * meters_per_degree }
  }
}

// The position is rounded to about a meter, so that it reads well in the table.
pub fn Projection.position_of(self, point: Point) -> Position {
  match @units {
    :meters => Position {
      east: (@origin.east + point.x).round(),
      north: (@origin.north - point.y).round(),
    }
    :degrees => Position {
      east: wrapped(@origin.east + point.x / @meters_per_degree_east()).round_to(5),
      north: (@origin.north - point.y / meters_per_degree).round_to(5),
    }
  }
}

fn Projection.meters_per_degree_east(self) -> F64 {
  meters_per_degree * max(@origin.north.to_radians().cos(), 0.01)
}

// Keeps a network that straddles the date line in one piece.
fn wrapped(longitude: F64) -> F64 { (longitude + 180.0).floor_mod(360.0) - 180.0 }
