// Points and polygons on the diagram, where y grows downward, as it does on a screen.

pub data Point { x: F64, y: F64 }

pub fn Point.distance_to(self, other: Point) -> F64 {
  (across, down) = (other.x - @x, other.y - @y)
  (across * across + down * down).sqrt()
}

// `bearing` is in degrees, clockwise from straight up.
pub fn Point.moved(self, bearing: F64, distance: F64) -> Point {
  angle = bearing.to_radians()
  Point { x: @x + distance * angle.sin(), y: @y - distance * angle.cos() }
}

pub fn Point.toward(self, other: Point, share: F64) -> Point {
  Point { x: @x + (other.x - @x) * share, y: @y + (other.y - @y) * share }
}

// The point as SVG writes it.
pub fn Point.written(self) -> Text { "{@x.to_fixed(2)} {@y.to_fixed(2)}" }

pub fn circle(center: Point, radius: F64) -> List<Point> {
  List.filled_by(36, step => center.moved(F64(step) * 10.0, radius))
}

// Cuts a convex polygon down to the part that's nearer to `own` than to `rival`.
pub fn nearer_part(polygon: [Point], own: Point, rival: Point) -> List<Point> {
  middle = own.toward(rival, 0.5)
  pasts = polygon.map(
    corner => (corner.x - middle.x) * (rival.x - own.x) + (corner.y - middle.y) * (rival.y - own.y)
  )
  var kept = List<Point>()
  for i, corner in polygon {
    next = (i + 1) % polygon.size
    if pasts[i] <= 0.0 { kept.push(corner) }
    if (pasts[i] <= 0.0) != (pasts[next] <= 0.0) {
      kept.push(corner.toward(polygon[next], pasts[i] / (pasts[i] - pasts[next])))
    }
  }

  kept
}

// The polygon has to be convex, and to run clockwise as `circle` does.
pub fn encloses(polygon: [Point], point: Point) -> Bool {
  for i, from in polygon {
    to = polygon[(i + 1) % polygon.size]
    if (to.x - from.x) * (point.y - from.y) < (to.y - from.y) * (point.x - from.x) { return false }
  }

  polygon.size >= 3
}

// The SVG path of a polygon.
pub fn outline(polygon: [Point]) -> Text {
  if polygon.is_empty() { "" } else { "M{polygon.map(corner => corner.written()).join("L")}Z" }
}
