// Generated towers of every size and shape, at any zoom.
import extra/gestures { Placement }
import ../formats/draft
import ../rules/network { Network }
import ./camera { closest_scale }

type Few = Size where it < 4
type Heading = Int where 0 <= it < 36
type Count = Size where 1 <= it <= 10

// Some antennas of one tower, at one position. `heading` is the first one's bearing and `spread` is
// the step to the next, both in tens of degrees.
data Group { tower: Few, x: Few, y: Few, count: Count, heading: Heading, spread: Heading }
type Groups = List<Group> where 1 <= it.size <= 6

fn network_of(groups: [Group]) -> Network {
  var table = "antenna,x,y,bearing,tower\n"
  for at, group in groups {
    for i in 0..group.count {
      bearing = (group.heading + i * group.spread) % 36 * 10
      table.add("A{at}-{i},{group.x * 150},{group.y * 150},{bearing},T{group.tower}\n")
    }
  }

  draft.read(table, "").network
}

// The frame is large enough to have every mast in it.
fn wide_camera(scale: F64) -> Camera {
  Camera {
    place: Placement { x: 5000.0, y: 5000.0, scale },
    width: 1.0e4,
    height: 1.0e4,
    layer: "",
  }
}

// Each badge that's drawn, and where.
fn drawn(scene: Scene) -> List<(AntennaId, Point)> {
  (scene.selected + scene.others).flat_map(
    sign => sign.badges.map(
      badge => (
        badge.antenna,
        Point { x: sign.at.x + badge.offset.x, y: sign.at.y + badge.offset.y },
      )
    )
  )
}

test "no badge covers another, each takes its own clicks, and the selected tower has them all" (
  groups: Groups,
  zoom: u8,
  selection: u8?,
) {
  network = network_of(groups)
  layout = Layout(network)
  own = selection.map(id => network.tower_of(Int(id) % network.antennas.size))
    else List<AntennaId>()
  scene = Scene(wide_camera((F64(zoom) + 1.0) / 100.0), layout, own, "T")
  badges = drawn(scene)
  expect own.all(id => badges.count(badge => badge.0 == id) == 1)
  for (antenna, center) in badges {
    expect badges.count(other => other.1.distance_to(center) < 2.0 * badge_radius) == 1
    for pixel in [center, center.moved(F64(zoom) * 7.0, badge_radius - 0.1)] {
      expect scene.antenna_at(layout, pixel) == antenna
    }
  }
}

test "zoomed in far enough, every antenna has its badge" (groups: Groups) {
  network = network_of(groups)
  layout = Layout(network)
  expect drawn(Scene(wide_camera(closest_scale(layout)), layout, [], "")).size
    == network.antennas.size
}
