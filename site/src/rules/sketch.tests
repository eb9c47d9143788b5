// Small networks for the rules' tests.
import ./network { Antenna, AntennaId, Network, OutsideAntenna }
import ./pool { Code }
import ./position { Position }

// Antennas that stand in a row, a kilometer apart. Each link is listed only by its first end. The
// outside antennas are numbered after those in the row.
pub fn row_of(codes: [Code?], links: [(AntennaId, AntennaId)], outside_count: Size = 0) -> Network {
  var antennas = List<Antenna>()
  for id, code in codes {
    position = Position { east: F64(id) * 1000.0, north: 0.0 }
    listed = list_of(id, links)
    antennas.push(Antenna { name: "A{id}", tower: "T{id}", position, code, listed })
  }

  outside = List.filled_by(outside_count, i => OutsideAntenna {
    name: "Far{i}",
    listed: list_of(codes.size + i, links),
  })

  Network(:meters, antennas, outside)
}

fn list_of(id: AntennaId, links: [(AntennaId, AntennaId)]) -> List<AntennaId> {
  links.filter(link => link.0 == id).map(link => link.1)
}

// The same network, with a layer for each antenna.
pub fn on_layers(network: Network, layers: [Str]) -> Network {
  antennas =
    List.filled_by(layers.size, id => Antenna { ..network.antennas[id], layer: layers[id] })
  Network(:meters, antennas, network.outside)
}
