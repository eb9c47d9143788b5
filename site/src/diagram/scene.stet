// The masts that have their badges on the screen, and what's under the pointer there.
import ../rules/network { AntennaId }
import ./camera { Camera, edge_margin }
import ./geometry { Point }
import ./layout { Layout, Mast }
import ./sign { Sign, badge_radius, facings_for }

// `selected` has the selected tower's signs, which are drawn whether or not there's room. `others`
// leaves out any that those would cover.
pub data Scene {
  camera: Camera,
  selected: List<Sign>,
  others: List<Sign>,
  badge_centers: Map<AntennaId, Point>,
}

// `own` has the selected tower's antennas on the shown layer, and `name` is that tower's.
pub fn Scene.new(camera: Camera, layout: Layout, own: [AntennaId], name: Str) -> Scene {
  own_masts = Set.of(own.map(antenna => layout.patches[antenna].mast))
  own_signs = own_masts.keys()
    .filter(id => camera.shows(layout.masts[id].at, -edge_margin))
    .map(id => Sign { ..sign_for(layout.masts[id], camera, layout), name })
  selected = join_crowded(own_signs, layout)
  others = layout.masts
    .filter(mast => camera.shows_badges(mast) and not own_masts.has(mast.id))
    .map(mast => sign_for(mast, camera, layout))
    .filter(sign => not selected.any(chosen => chosen.covers(sign)))

  var badge_centers = Map<AntennaId, Point>()
  for sign in selected + others {
    for badge in sign.badges { badge_centers[badge.antenna] = sign.center_of(badge) }
  }

  Scene { camera, selected, others, badge_centers }
}

fn sign_for(mast: Mast, camera: Camera, layout: Layout) -> Sign {
  facings = layout.facings(mast.antennas)
  Sign(mast.id, mast.name, camera.on_screen(mast.at), mast.antennas, facings)
}

// Any of one tower's signs that would cover each other are drawn as one, which is larger, and so
// may take in more.
fn join_crowded(take signs: List<Sign>, layout: Layout) -> List<Sign> {
  var kept = List<Sign>()
  for next in take signs {
    var grown = next
    while kept.find_where(other => other.crowds(grown)) is some(at) {
      grown = joined(kept.remove(at), grown, layout)
    }

    kept.push(grown)
  }

  kept
}

// It stands where the first does. Two masts' antennas may face one way, so they're fanned out anew.
fn joined(first: Sign, second: Sign, layout: Layout) -> Sign {
  antennas = first.antennas() + second.antennas()
  Sign(first.mast, first.name, first.at, antennas, facings_for(layout.facings(antennas)))
}

// Where lines to an antenna end: at its badge if that's drawn, and otherwise at its mast.
pub fn Scene.anchor(self, layout: Layout, antenna: AntennaId) -> Point {
  @badge_centers.get(antenna) else @camera.on_screen(layout.mast_of(antenna).at)
}

// A badge comes first, since it may reach over another antenna's ground.
pub fn Scene.antenna_at(self, layout: Layout, pixel: Point) -> AntennaId? {
  for antenna, center in @badge_centers {
    if center.distance_to(pixel) <= badge_radius { return antenna }
  }

  layout.antenna_at(@camera.under(pixel), @camera.layer)
}
