// How a mast is drawn, with a badge for each antenna and a name under them, and how much room that
// takes. A sign is the same size at any zoom, so every length here is in pixels.
import ../rules/network { AntennaId }
import ./geometry { Point }

// A badge needs a little more room than its radius, for its outline.
pub const badge_radius = 12.0
const badge_room = badge_radius + 1.0

// A stem runs from the mast to the middle of a badge.
const least_stem = 22.0
pub const least_radius = least_stem + badge_room

// Badges that are fewer degrees apart than this are fanned out.
const least_angle = 40.0

// Signs that are nearer than this crowd each other, however small they are.
const least_distance = 90.0

// A name's baseline is `name_drop` under the lowest badge, and its letters reach `name_ascent`
// above that and `name_descent` below. These and the letters' widths are for the selected tower's
// name, as views/masts.css draws it.
const name_drop = 13.0
const name_ascent = 8.0
const name_descent = 4.0
const narrow_letter = 8.0
const wide_letter = 13.0

// `offset` is from the mast.
pub data Badge { key antenna: AntennaId, offset: Point }

// A mast with its name and its badges. `at` is on the screen, and the badges are within `radius`.
pub data Sign { key mast: Size, name: Text, at: Point, radius: F64, badges: List<Badge> }

// `facings` has a direction for each of the antennas.
pub fn Sign.new(mast: Size, name: Str, at: Point, antennas: [AntennaId], facings: [F64]) -> Sign {
  stem = stem_for(facings)
  badges = List.filled_by(antennas.size, i => Badge {
    antenna: antennas[i],
    offset: Point { x: 0.0, y: 0.0 }.moved(facings[i], stem),
  })

  Sign { mast, name, at, radius: radius_for(facings), badges }
}

// Antennas face their bearings, unless some would cover others, as when they have no bearings. Then
// they're spread evenly, in the same order, and turned to stay as near their bearings as they can.
pub fn facings_for(bearings: [F64]) -> List<F64> {
  if least_angle_between(bearings) >= least_angle { return bearings }
  order = List.filled_by(bearings.size, i => i).sorted_by(i => bearings[i].ordered_bits())
  step = 360.0 / F64(bearings.size)
  turn = (bearings.sum() - step * F64(order.sum())) / F64(bearings.size)
  var facings = List.filled(bearings.size, 0.0)
  for place, i in order { facings[i] = (turn + step * F64(place)).floor_mod(360.0) }
  facings
}

// How far badges stand from their mast. Crowded ones stand farther out.
fn stem_for(facings: [F64]) -> F64 {
  half_gap = min(least_angle_between(facings), 180.0).to_radians() / 2.0
  max(least_stem, badge_room / half_gap.sin())
}

// The radius of the circle round a mast's badges.
pub fn radius_for(facings: [F64]) -> F64 { stem_for(facings) + badge_room }

// How far a sign of this radius can reach from its mast, down to the bottom of its name.
pub fn reach_with_name(radius: F64) -> F64 { radius + (name_drop + name_descent) }

fn least_angle_between(bearings: [F64]) -> F64 {
  in_order = bearings.sorted_by(bearing => bearing.ordered_bits())
  var gap = 360.0 + in_order[0] - in_order[in_order.size - 1]
  for i in 1..in_order.size { gap = min(gap, in_order[i] - in_order[i - 1]) }
  gap
}

pub fn Sign.antennas(self) -> List<AntennaId> { @badges.map(badge => badge.antenna) }

pub fn Sign.center_of(self, badge: Badge) -> Point {
  Point { x: @at.x + badge.offset.x, y: @at.y + badge.offset.y }
}

// Where on the screen the name's baseline is.
pub fn Sign.baseline(self) -> F64 {
  var lowest = 0.0
  for badge in @badges { lowest = max(lowest, badge.offset.y) }
  @at.y + (lowest + badge_radius + name_drop)
}

pub fn Sign.crowds(self, other: Sign) -> Bool {
  @at.distance_to(other.at) < least_distance or @covers(other) or other.covers(self)
}

// Whether its badges or its name could lie on the other's badges.
pub fn Sign.covers(self, other: Sign) -> Bool {
  if @at.distance_to(other.at) < @radius + other.radius { return true }
  (half_width, baseline) = (most_width(@name) / 2.0, @baseline())
  other.badges.any(badge => {
    center = other.center_of(badge)
    nearest = Point {
      x: center.x.clamp(@at.x - half_width, @at.x + half_width),
      y: center.y.clamp(baseline - name_ascent, baseline + name_descent),
    }

    nearest.distance_to(center) < badge_radius
  })
}

// The font is the browser's, so this guesses on the wide side, where the worst is that a tower
// nearby is a dot.
fn most_width(name: Str) -> F64 {
  name.char_list().sum(c => if is_narrow(c) { narrow_letter } else { wide_letter })
}

// The first range has the space, the digits and the usual punctuation. The other two have the small
// letters, but skip m and stop at w, which are as wide as capitals. So x, y and z count as wide
// too, with the capitals and every other script.
fn is_narrow(c: Char) -> Bool { c is ' '..='9' | 'a'..='l' | 'n'..='v' }
