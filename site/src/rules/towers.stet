// Which tower each antenna is on. This is worked out from the rows whenever a network is made, and
// never written back to them, so it follows a position that's corrected.
import ./network { Antenna }

// An antenna with no tower joins the one at its spot. If none is named there, the spot's first
// antenna lends its name.
pub fn name_towers(antennas: [Antenna]) -> List<Text> {
  claim result.size == antennas.size

  var tower_at = Map<(u64, u64), Text>()
  for antenna in antennas {
    if antenna.names_a_tower() { _ = tower_at.get_or_insert(spot_of(antenna), antenna.tower) }
  }

  var names = List<Text>()
  for antenna in antennas {
    if antenna.names_a_tower() {
      names.push(antenna.tower)
    } else {
      names.push(tower_at.get_or_insert(spot_of(antenna), antenna.name))
    }
  }

  names
}

fn spot_of(antenna: Antenna) -> (u64, u64) {
  (antenna.position.east.bits(), antenna.position.north.bits())
}
