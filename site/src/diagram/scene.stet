// The masts that have their badges on the screen, and what's under the pointer there.
import ../rules/network { AntennaId }
import ./camera { Camera, edge_margin }
import ./geometry { Point }
import ./layout { Layout, Mast, badge_radius, facings_for, radius_for, stem_for }

// These are in pixels.
const room_for_a_sign = 90.0

// Where a selected tower's letters begin and end, down from its `name_height`.
const name_top = -8.0
const name_bottom = 4.0

// `offset` is in pixels from the mast.
pub data Badge { key antenna: AntennaId, offset: Point }

// A mast with its name and its badges. `at` is on the screen, and the badges are within `radius`.
pub data Sign { key mast: Size, name: Text, at: Point, radius: F64, badges: List<Badge> }

// `selected` has the selected tower's signs, which are drawn whether or not there's room. `others`
// leaves out any that those would cover.
pub data Scene {
  camera: Camera,
  selected: List<Sign>,
  others: List<Sign>,
  badge_centers: Map<AntennaId, Point>,
}

// `own` has the selected tower's antennas on the shown layer, and `name` is that tower's.
pub fn Scene.new(camera: Camera, layout: Layout, own: [AntennaId], name: Str) -> Scene {
  own_masts = Set.of(own.map(antenna => layout.patches[antenna].mast))
  selected = joined(own_masts.keys().map(id => Mast { ..layout.masts[id], name }), camera, layout)
  others = layout.masts
    .filter(mast => camera.shows_badges(mast) and not own_masts.has(mast.id))
    .map(mast => sign_for(mast, camera, layout))
    .filter(sign => not selected.any(chosen => chosen.covers(sign)))

  var badge_centers = Map<AntennaId, Point>()
  for sign in selected + others {
    for badge in sign.badges { badge_centers[badge.antenna] = sign.center_of(badge) }
  }

  Scene { camera, selected, others, badge_centers }
}

// Signs for those of a tower's masts that are in view. Any that would cover each other are drawn as
// one, which is larger, and so may take in more.
fn joined(masts: [Mast], camera: Camera, layout: Layout) -> List<Sign> {
  var kept = List<Sign>()
  for mast in masts {
    if not camera.shows(mast.at, -edge_margin) { continue }
    var sign = sign_for(mast, camera, layout)
    while kept.find_where(other => other.crowds(sign)) is some(at) {
      first = kept.remove(at)
      antennas = (first.badges + sign.badges).map(badge => badge.antenna)
      sign =
        sign_for(Mast { ..layout.masts[first.mast], name: mast.name, antennas }, camera, layout)
    }

    kept.push(sign)
  }

  kept
}

fn sign_for(mast: Mast, camera: Camera, layout: Layout) -> Sign {
  var facings = mast.antennas.map(antenna => layout.patches[antenna].facing)
  is_joined = mast.antennas.size > layout.masts[mast.id].antennas.size
  if is_joined { facings = facings_for(facings) }
  stem = stem_for(facings)
  badges = List.filled_by(facings.size, i => Badge {
    antenna: mast.antennas[i],
    offset: Point { x: 0.0, y: 0.0 }.moved(facings[i], stem),
  })

  at = camera.on_screen(mast.at)
  Sign { mast: mast.id, name: mast.name, at, radius: radius_for(facings), badges }
}

fn Sign.center_of(self, badge: Badge) -> Point {
  Point { x: @at.x + badge.offset.x, y: @at.y + badge.offset.y }
}

fn Sign.crowds(self, other: Sign) -> Bool {
  @at.distance_to(other.at) < room_for_a_sign or @covers(other) or other.covers(self)
}

// Whether its badges or its name could lie on the other's badges.
fn Sign.covers(self, other: Sign) -> Bool {
  if @at.distance_to(other.at) < @radius + other.radius { return true }
  (half_width, baseline) = (most_width(@name) / 2.0, @at.y + @name_height())
  other.badges.any(badge => {
    center = other.center_of(badge)
    nearest = Point {
      x: center.x.clamp(@at.x - half_width, @at.x + half_width),
      y: center.y.clamp(baseline + name_top, baseline + name_bottom),
    }

    nearest.distance_to(center) < badge_radius
  })
}

// The name goes under the lowest badge.
pub fn Sign.name_height(self) -> F64 {
  var lowest = 0.0
  for badge in @badges { lowest = max(lowest, badge.offset.y) }
  lowest + badge_radius + 13.0
}

// The font is the browser's, so this allows for a wide one.
fn most_width(name: Str) -> F64 {
  name.char_list().sum(c => if c is ' '..='9' | 'a'..='l' | 'n'..='v' { 8.0 } else { 13.0 })
}

// Where lines to an antenna end: at its badge if that's drawn, and otherwise at its mast.
pub fn Scene.anchor(self, layout: Layout, antenna: AntennaId) -> Point {
  @badge_centers.get(antenna) else @camera.on_screen(layout.mast_of(antenna).at)
}

// A badge comes first, since it may reach over another antenna's ground.
pub fn Scene.antenna_at(self, layout: Layout, pixel: Point) -> AntennaId? {
  for antenna, center in @badge_centers {
    if center.distance_to(pixel) <= badge_radius { return antenna }
  }

  layout.antenna_at(@camera.under(pixel), @camera.layer)
}
