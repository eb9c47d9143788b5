// Sketches a new tower, and guesses its neighbors from the diagram.
import ../rules/network { Antenna, AntennaId, Bearing, Network, OutsideAntenna, name_key }
import ../rules/position { Position }
import ./layout { Layout }

const bearings: List<Bearing> = [0.0, 120.0, 240.0]

// The tower's antennas go first, where they'll be seen, and list those whose ground they touch on
// their layer. They don't list each other, or they'd stay linked if one moved to another tower.
pub fn added_to(network: Network, wanted: Position, layer: Str) -> Network {
  (tower, position) = (unused_name(network), unclaimed_position(network, wanted))
  var antennas = List<Antenna>()
  for i, bearing in bearings {
    antennas.push(Antenna { name: "{tower}-{i + 1}", tower, layer, position, bearing })
  }

  for antenna in network.antennas {
    antennas.push(Antenna { ..antenna, listed: renumbered(antenna.listed) })
  }

  outside =
    network.outside.map(antenna => OutsideAntenna { ..antenna, listed: renumbered(antenna.listed) })
  layout = Layout(Network(network.units, antennas, outside))
  for id in 0..bearings.size { antennas[id].listed = touching(layout, id) }

  // Going first mustn't take their layer to the front of the switch.
  Network(network.units, antennas, outside, layer_order: network.layer_names().keys())
}

// At the exact position of an antenna that names no tower, the new one would take that antenna from
// the tower that it's on. So it stands about a centimeter to the east.
fn unclaimed_position(network: Network, wanted: Position) -> Position {
  step = if network.units == :degrees { 1.0e-7 } else { 0.01 }
  var position = wanted
  while network.antennas.any(
    antenna => not antenna.names_a_tower() and antenna.position == position
  ) {
    position.east = (position.east + step).round_to(7)
  }

  position
}

fn renumbered(listed: [AntennaId]) -> List<AntennaId> { listed.map(id => id + bearings.size) }

// An outside antenna's name is in use too, since a row of that name would take over its links.
fn unused_name(network: Network) -> Text {
  keys = List.filled_by(network.neighbors.size, id => name_key(network.name_of(id)))
  var name = "New", number = 1
  while network.tower_names.any(tower => name_key(tower) == name_key(name))
      or keys.any(key => key.starts_with(name_key("{name}-"))) {
    number += 1
    name = "New{number}"
  }

  name
}

// Looks just beyond the edge of the antenna's patch, at several points along each side.
fn touching(layout: Layout, antenna: AntennaId) -> List<AntennaId> {
  (mast, corners) = (layout.mast_of(antenna), layout.patches[antenna].corners)
  var found = Set.of(mast.antennas)
  for i, corner in corners {
    for share in [0.05, 0.25, 0.5, 0.75, 0.95] {
      edge = corner.toward(corners[(i + 1) % corners.size], share)
      if layout.antenna_at(mast.at.toward(edge, 1.01), mast.layer) is some(other) {
        found.add(other)
      }
    }
  }

  found.keys().filter(id => id >= bearings.size).sorted()
}
