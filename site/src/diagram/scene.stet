// The masts that have their badges on the screen, and what's under the pointer there.
import ../rules/network { AntennaId }
import ./camera { Camera, edge_margin }
import ./geometry { Point }
import ./layout { Layout, Mast, facings_for, least_gap }

// These are in pixels.
pub const badge_radius = 12.0
const room_for_a_sign = 90.0

// `offset` is in pixels from the mast.
pub data Badge { key antenna: AntennaId, offset: Point }

// A mast with its name and its badges. `at` is on the screen.
pub data Sign { key mast: Size, name: Text, at: Point, badges: List<Badge> }

// `selected` has the selected tower's signs, which are drawn whether or not there's room.
pub data Scene {
  camera: Camera,
  selected: List<Sign>,
  others: List<Sign>,
  badge_centers: Map<AntennaId, Point>,
}

// `own` has the selected tower's antennas on the shown layer, and `name` is that tower's.
pub fn Scene.new(camera: Camera, layout: Layout, own: [AntennaId], name: Str) -> Scene {
  own_masts = Set.of(own.map(antenna => layout.sectors[antenna].mast))
  selected = joined(own_masts.keys().map(id => Mast { ..layout.masts[id], name }), camera)
    .map(mast => sign_for(mast, camera, layout))
  others = layout.masts
    .filter(mast => camera.shows_badges(mast) and not own_masts.has(mast.id))
    .map(mast => sign_for(mast, camera, layout))

  var badge_centers = Map<AntennaId, Point>()
  for sign in selected + others {
    for badge in sign.badges {
      badge_centers[badge.antenna] = Point {
        x: sign.at.x + badge.offset.x,
        y: sign.at.y + badge.offset.y,
      }
    }
  }

  Scene { camera, selected, others, badge_centers }
}

// Those of a tower's masts that are in view. Any that would cover each other are drawn as one.
fn joined(masts: [Mast], camera: Camera) -> List<Mast> {
  var kept = List<Mast>()
  for mast in masts {
    if not camera.shows(mast.at, -edge_margin) { continue }
    near =
      kept.find_where(other => other.at.distance_to(mast.at) * camera.place.scale < room_for_a_sign)
    if near is some(at) { kept[at].antennas.extend(mast.antennas) } else { kept.push(mast) }
  }

  kept
}

// Crowded badges stand farther out.
fn sign_for(mast: Mast, camera: Camera, layout: Layout) -> Sign {
  var facings = mast.antennas.map(antenna => layout.sectors[antenna].facing)
  is_joined = mast.antennas.size > layout.masts[mast.id].antennas.size
  if is_joined { facings = facings_for(facings) }
  half_gap = min(least_gap(facings), 180.0).to_radians() / 2.0
  stem = max(22.0, (badge_radius + 1.0) / half_gap.sin())
  badges = List.filled_by(facings.size, i => Badge {
    antenna: mast.antennas[i],
    offset: Point { x: 0.0, y: 0.0 }.moved(facings[i], stem),
  })

  Sign { mast: mast.id, name: mast.name, at: camera.on_screen(mast.at), badges }
}

// Where lines to an antenna end: at its badge if that's drawn, and otherwise at its mast.
pub fn Scene.anchor(self, layout: Layout, antenna: AntennaId) -> Point {
  @badge_centers.get(antenna) else @camera.on_screen(layout.mast_of(antenna).at)
}

// A badge comes first, since it may reach over another antenna's ground.
pub fn Scene.antenna_at(self, layout: Layout, pixel: Point) -> AntennaId? {
  for antenna, center in @badge_centers {
    if center.distance_to(pixel) <= badge_radius { return antenna }
  }

  layout.antenna_at(@camera.under(pixel), @camera.layer)
}
