// What part of the diagram is on the screen.
import extra/gestures { Placement }
import ../rules/network { LayerKey }
import ./geometry { Point }
import ./layout { Layout, Mast, most_reach }
import ./sign { reach_with_name }

// How far apart masts are drawn when one is brought into view, and at the closest zoom.
const comfortable_gap_pixels = 110.0
const closest_gap_pixels = 400.0

// A mast is still drawn when it's this many pixels outside the frame.
pub const edge_margin = 50.0

// This many pixels from the frame's edge, a tower's badges and name are clear of the legend and the
// caption.
const clear_margin = 115.0

pub data Camera { place: Placement, width: F64, height: F64, layer: LayerKey }

// The placement that shows the whole network in a frame of this size. It takes in every layer, so
// that a switch doesn't move it, but not all of a sparse layer's wide patches. It leaves room
// round the masts in `kept_clear`.
pub fn fitted(layout: Layout, width: F64, height: F64, kept_clear: [Mast]) -> Placement {
  reach = most_reach * layout.spacing
  var low = layout.masts[0].at, high = layout.masts[0].at
  for patch in layout.patches {
    at = layout.masts[patch.mast].at
    for corner in patch.corners {
      x = corner.x.clamp(at.x - reach, at.x + reach)
      y = corner.y.clamp(at.y - reach, at.y + reach)
      low = Point { x: min(low.x, x), y: min(low.y, y) }
      high = Point { x: max(high.x, x), y: max(high.y, y) }
    }
  }

  var scale = 0.98 * min(width / (high.x - low.x), height / (high.y - low.y))
  var margin = clear_margin
  for mast in kept_clear { margin = max(margin, reach_with_name(mast.radius_pixels)) }
  margin = min(margin, min(width, height) / 2.0)
  points = kept_clear.map(mast => mast.at)
  for at in points {
    scale = min(scale, (width - margin) / max(at.x - low.x, high.x - at.x))
    scale = min(scale, (height - margin) / max(at.y - low.y, high.y - at.y))
  }

  room = margin / scale
  for at in points {
    low = Point { x: min(low.x, at.x - room), y: min(low.y, at.y - room) }
    high = Point { x: max(high.x, at.x + room), y: max(high.y, at.y + room) }
  }

  centered(low.toward(high, 0.5), scale, width, height)
}

fn centered(middle: Point, scale: F64, width: F64, height: F64) -> Placement {
  Placement { x: width / 2.0 - middle.x * scale, y: height / 2.0 - middle.y * scale, scale }
}

// The scale at which even the two closest masts are well apart, and every mast has its badges.
pub fn closest_scale(layout: Layout) -> F64 {
  var scale = 0.0
  for mast in layout.masts {
    scale = max(scale, max(mast.scale_for_gap(closest_gap_pixels), mast.readable_scale()))
  }

  scale
}

pub fn Camera.on_screen(self, point: Point) -> Point {
  Point { x: @place.x + point.x * @place.scale, y: @place.y + point.y * @place.scale }
}

pub fn Camera.under(self, pixel: Point) -> Point {
  (x, y) = @place.point_under(pixel.x, pixel.y)
  Point { x, y }
}

// Whether the point is in the frame, by at least `inset` pixels.
pub fn Camera.shows(self, point: Point, inset: F64) -> Bool {
  pixel = @on_screen(point)
  inset <= pixel.x <= @width - inset and inset <= pixel.y <= @height - inset
}

// This is false if both ends of a line are off the same side of the frame.
pub fn Camera.may_show_line(self, start: Point, end: Point) -> Bool {
  max(start.x, end.x) >= 0.0
    and min(start.x, end.x) <= @width
    and max(start.y, end.y) >= 0.0
    and min(start.y, end.y) <= @height
}

// A mast gets its badges when it's in view and has room for them. That also limits how many shapes
// are drawn, however large the network is.
pub fn Camera.shows_badges(self, mast: Mast) -> Bool {
  mast.has_room_at(@place.scale) and @shows(mast.at, -edge_margin) and mast.layer == @layer
}

// Returns a placement in which the mast's badges can be read, or none if they already can. A mast
// that's unusually close to another gets the least zoom that will do, to keep its surroundings.
pub fn Camera.reveal(self, mast: Mast, spacing: F64) -> Placement? {
  if @shows_badges(mast) and @shows(mast.at, reach_with_name(mast.radius_pixels)) { return none }
  scale = max(comfortable_gap_pixels / max(mast.gap_meters, spacing), mast.readable_scale())
  centered(mast.at, max(@place.scale, scale), @width, @height)
}
