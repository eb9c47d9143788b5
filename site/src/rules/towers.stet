// Which tower each antenna is on. This is worked out from the rows whenever a network is made, and
// never written back to them, so it follows a position that's corrected.
import ./network { Antenna, AntennaId, name_key }
import ./position { Spot }

// A tower is known by the `name_key` of its name, or by where it stands if no row names it.
pub type TowerKey = named(Text) | unnamed(Spot)

// Each antenna's tower.
pub fn find_towers(antennas: [Antenna]) -> List<TowerKey> {
  claim result.size == antennas.size

  deciding_rows(antennas).map(row => tower_in(antennas[row]))
}

fn tower_in(row: Antenna) -> TowerKey {
  if row.names_a_tower() { :named(name_key(row.tower)) } else { :unnamed(row.position.spot()) }
}

// What to call each antenna's tower. One with no name goes by its first antenna's, which is marked
// if it would pass for another tower's.
pub fn name_towers(antennas: [Antenna]) -> List<Text> {
  claim result.size == antennas.size

  given = Set.of(antennas.map(antenna => name_key(antenna.tower)))
  deciding_rows(antennas).map(row => {
    antenna = antennas[row]
    if antenna.names_a_tower() { return antenna.tower }
    if given.has(name_key(antenna.name)) { "{antenna.name} (unnamed)" } else { antenna.name }
  })
}

// For each antenna, the row that gives its tower. That's its own if it names one, or else the first
// at its position that does, or else the first at its position.
fn deciding_rows(antennas: [Antenna]) -> List<AntennaId> {
  claim result.size == antennas.size

  var first_at = Map<Spot, AntennaId>()
  for id, antenna in antennas {
    if antenna.names_a_tower() { _ = first_at.get_or_insert(antenna.position.spot(), id) }
  }

  var rows = List<AntennaId>()
  for id, antenna in antennas {
    first = first_at.get_or_insert(antenna.position.spot(), id)
    rows.push(if antenna.names_a_tower() { id } else { first })
  }

  rows
}
