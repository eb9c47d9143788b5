// Where the diagram puts each antenna, and the patch of ground that it draws for it. The patches
// only show which antenna is nearest. Who is a neighbor comes from the lists and the towers.
// Each layer has its own masts and patches, on the same ground as the others'.
import ../rules/network { AntennaId, LayerKey, Network }
import ../rules/towers { TowerKey }
import ./geometry { Point, circle, encloses, nearer_part }
import ./projection { Projection }
import ./sign { facings_for, least_radius, radius_for }

// Antennas of one tower that are this near are drawn from one mast, as on a roof's corners.
const same_mast_meters = 100.0

// The gap that a mast is given if it's the only one.
const lone_gap_meters = 1000.0

// No patch reaches farther than this many times the usual distance between masts.
pub const most_reach = 5.0

pub data Mast {
  key id: Size,
  name: Text,
  at: Point,
  antennas: List<AntennaId>,
  layer: LayerKey = "",
  // Its badges are within this of it.
  radius_pixels: F64 = least_radius,
  // The gap is the distance to the nearest other mast on its layer.
  gap_meters: F64 = lone_gap_meters,
  // Once the gap is drawn this long, its badges are clear of every other mast's.
  least_gap_pixels: F64 = 2.0 * least_radius,
}

// One antenna's ground. `facing` is the direction that the antenna is drawn in.
pub data Patch { mast: Size = 0, facing: F64 = 0.0, corners: List<Point> = [] }

// `patches` has one for each antenna, and `spacing` is the usual distance between masts.
pub data Layout { projection: Projection, masts: List<Mast>, patches: List<Patch>, spacing: F64 }

pub fn Layout.new(network: Network) -> Layout {
  require not network.antennas.is_empty()

  projection = Projection { origin: network.antennas[0].position, units: network.units }
  var masts = List<Mast>(), patches = List.filled(network.antennas.size, Patch {})
  for on_layer in split_by_layer(find_masts(network, projection), network) {
    spacing = spacing_of(on_layer)
    for mast in on_layer {
      facings = facings_of(mast.antennas, network)
      ground = ground_of(mast, on_layer, spacing)
      for i, antenna in mast.antennas {
        patches[antenna] = Patch {
          mast: masts.size,
          facing: facings[i],
          corners: slice_of(ground, mast, facings, i),
        }
      }

      masts.push(Mast { ..mast, id: masts.size })
    }
  }

  Layout { projection, masts, patches, spacing: spacing_of(masts) }
}

fn spacing_of(masts: [Mast]) -> F64 {
  masts.map(mast => mast.gap_meters).sorted_by(gap => gap.ordered_bits())[masts.size / 2]
}

// Masts are found before they're split, so that a tower stands at one point on all of its layers.
fn split_by_layer(masts: [Mast], network: Network) -> List<List<Mast>> {
  var by_layer = Map<LayerKey, List<Mast>>()
  for mast in masts {
    for layer, antennas in network.by_layer(mast.antennas) {
      name = network.tower_names[antennas[0]]
      radius_pixels = radius_for(facings_of(antennas, network))
      edit on_layer = by_layer.get_or_insert(layer, [])
      on_layer.push(Mast { id: on_layer.size, name, at: mast.at, antennas, layer, radius_pixels })
    }
  }

  var layers = by_layer.values()
  for edit on_layer in layers { measure_gaps(edit on_layer) }
  layers
}

fn find_masts(network: Network, projection: Projection) -> List<Mast> {
  var masts = List<Mast>(), by_tower = Map<TowerKey, Size>(), by_spot = Map<(Int, Int), Size>()
  for id, antenna in network.antennas {
    at = projection.point_of(antenna.position)
    spot = ((at.x * 10.0).round().to_int_clamped(), (at.y * 10.0).round().to_int_clamped())
    own = by_tower.get(network.towers[id])
    is_near_own = own is some(known) and masts[known].at.distance_to(at) <= same_mast_meters
    mast = copy ((if is_near_own { own } else { by_spot.get(spot) }) else masts.size)
    if mast == masts.size {
      masts.push(Mast { id: mast, name: network.tower_names[id], at, antennas: [] })
      by_spot[spot] = mast
    }

    masts[mast].antennas.push(id)
    by_tower[network.towers[id]] = mast
  }

  masts
}

fn measure_gaps(edit masts: List<Mast>) {
  if masts.size == 1 { return }
  discs = masts.map(mast => (mast.at, mast.radius_pixels))
  for edit mast in masts {
    // The nearest mast needn't be the first that it runs into, since a farther one may be larger.
    var gap = F64.infinity(), needed_scale = 0.0
    for other, (point, radius) in discs {
      if other == mast.id { continue }
      distance = mast.at.distance_to(point)
      gap = min(gap, distance)
      needed_scale = max(needed_scale, (mast.radius_pixels + radius) / distance)
    }

    (mast.gap_meters, mast.least_gap_pixels) = (gap, gap * needed_scale)
  }
}

fn facings_of(antennas: [AntennaId], network: Network) -> List<F64> {
  facings_for(antennas.map(antenna => network.antennas[antenna].bearing else 0.0))
}

// The ground that's nearer to this mast than to any other, out to a plausible reach.
fn ground_of(mast: Mast, masts: [Mast], spacing: F64) -> List<Point> {
  reach = reach_of(mast, masts, spacing)
  var ground = circle(mast.at, reach)
  for other in masts {
    if other.id != mast.id and mast.at.distance_to(other.at) < 2.0 * reach {
      ground = nearer_part(ground, mast.at, other.at)
    }
  }

  ground
}

// A mast reaches most of the way to the third nearest other, so that an uneven network has few
// holes.
fn reach_of(mast: Mast, masts: [Mast], spacing: F64) -> F64 {
  var nearest = List<F64>()
  for other in masts {
    distance = mast.at.distance_to(other.at)
    if other.id == mast.id or (nearest.size == 3 and distance >= nearest[2]) { continue }
    nearest.insert(nearest.count(known => known < distance), distance)
    nearest.truncate(3)
  }

  (0.68 * (nearest.last() else spacing)).clamp(0.85 * spacing, most_reach * spacing)
}

// The part of a mast's ground that the antenna at `own` faces more squarely than the others do.
fn slice_of(take ground: List<Point>, mast: Mast, facings: [F64], own: Size) -> List<Point> {
  for other, facing in facings {
    if other == own { continue }
    ground = nearer_part(ground, mast.at.moved(facings[own], 1.0), mast.at.moved(facing, 1.0))
  }

  ground
}

// Whether its badges are clear of every other mast's, at this many pixels to the meter.
pub fn Mast.has_room_at(self, scale: F64) -> Bool { @gap_meters * scale >= @least_gap_pixels }

// The scale at which the nearest other mast is this many pixels away.
pub fn Mast.scale_for_gap(self, pixels: F64) -> F64 { pixels / max(@gap_meters, 0.1) }

// Just over the least scale at which it has room.
pub fn Mast.readable_scale(self) -> F64 { @scale_for_gap(1.05 * @least_gap_pixels) }

pub fn Layout.mast_of(self, antenna: AntennaId) -> read Mast { @masts[@patches[antenna].mast] }

pub fn Layout.facings(self, antennas: [AntennaId]) -> List<F64> {
  antennas.map(antenna => @patches[antenna].facing)
}

// The antenna on this layer whose patch has the point.
pub fn Layout.antenna_at(self, point: Point, layer: Str) -> AntennaId? {
  @patches.find_where(patch => encloses(patch.corners, point) and @masts[patch.mast].layer == layer)
}
