// Small networks for the rules' tests.
import ./network { Antenna, AntennaId, Network }
import ./pool { Code }
import ./position { Position }

// Antennas that stand in a row, a kilometer apart. Each link is listed only by its first end.
pub fn row_of(codes: [Code?], links: [(AntennaId, AntennaId)]) -> Network {
  var antennas = List<Antenna>()
  for id, code in codes {
    position = Position { east: F64(id) * 1000.0, north: 0.0 }
    listed = links.filter(link => link.0 == id).map(link => link.1)
    antennas.push(Antenna { name: "A{id}", tower: "T{id}", position, code, listed })
  }

  Network(:meters, antennas)
}
