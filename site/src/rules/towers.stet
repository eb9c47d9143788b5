// Which tower each antenna is on. This is worked out from the rows whenever a network is made, and
// never written back to them, so it follows a position that's corrected.
import ./network { Antenna, AntennaId, Network, name_key }
import ./position { Spot }

// A tower is known by the `name_key` of its name, or by where it stands if no row names it.
pub type TowerKey = named(Text) | unnamed(Spot)

// An antenna is on the tower that its row names, or else on the first that's named at its position,
// or else on one that's known by that position.
pub spec fn is_on(antennas: [Antenna], antenna: Antenna, tower: TowerKey) -> Bool {
  here = antenna.position.spot()
  match tower {
    :named(key) if not antenna.tower.is_empty() => key == name_key(antenna.tower)
    :named(key) => any first in 0..antennas.size {
      names_a_tower_at(antennas[first], here)
        and key == name_key(antennas[first].tower)
        and every earlier in 0..first { not names_a_tower_at(antennas[earlier], here) }
    }
    :unnamed(spot) => spot == here and every other in antennas { not names_a_tower_at(other, here) }
  }
}

spec fn names_a_tower_at(antenna: Antenna, spot: Spot) -> Bool {
  not antenna.tower.is_empty() and antenna.position.spot() == spot
}

// Each antenna's tower.
pub fn find_towers(antennas: [Antenna]) -> List<TowerKey> {
  claim result.size == antennas.size
  claim every id, antenna in antennas { is_on(antennas, antenna, result[id]) }

  deciding_rows(antennas).map(row => tower_in(antennas[row]))
}

fn tower_in(row: Antenna) -> TowerKey {
  if row.names_a_tower() { :named(name_key(row.tower)) } else { :unnamed(row.position.spot()) }
}

// What to call each antenna's tower. One with no name goes by its first antenna's, which is marked
// if it would pass for another tower's.
pub fn name_towers(antennas: [Antenna]) -> List<Text> {
  claim result.size == antennas.size

  given = Set.of(antennas.map(antenna => name_key(antenna.tower)))
  deciding_rows(antennas).map(row => {
    antenna = antennas[row]
    if antenna.names_a_tower() { return antenna.tower }
    if given.has(name_key(antenna.name)) { "{antenna.name} (unnamed)" } else { antenna.name }
  })
}

// For each antenna, the row that gives its tower. That's its own if it names one, or else the first
// at its position that does, or else the first at its position.
fn deciding_rows(antennas: [Antenna]) -> List<AntennaId> {
  claim result.size == antennas.size
  claim every id, antenna in antennas {
    if antenna.tower.is_empty() {
      leads(antennas, result[id], antenna.position.spot())
    } else {
      result[id] == id
    }
  }

  var first_at = Map<Spot, AntennaId>()
  for id, antenna in antennas {
    invariant every done in antennas[..id] {
      done.tower.is_empty() or first_at.has(done.position.spot())
    }

    if antenna.names_a_tower() { _ = first_at.get_or_insert(antenna.position.spot(), id) }
  }

  var rows = List<AntennaId>()
  for id, antenna in antennas {
    invariant every spot, row in first_at { leads(antennas, row, spot) }
    invariant every other in antennas {
      other.tower.is_empty() or first_at.has(other.position.spot())
    }

    first = first_at.get_or_insert(antenna.position.spot(), id)
    rows.push(if antenna.names_a_tower() { id } else { first })
  }

  rows
}

// The row is at this spot, and it's the first to name a tower there unless none does.
spec fn leads(antennas: [Antenna], row: AntennaId, spot: Spot) -> Bool {
  row < antennas.size
    and antennas[row].position.spot() == spot
    and every other in 0..antennas.size {
      not names_a_tower_at(antennas[other], spot)
        or (row <= other and not antennas[row].tower.is_empty())
    }
}

// One harm is a false neighbor. An antenna that names no tower shares one only with those at its
// position, and with those on a tower that a row names there. No antenna's name comes into it.
pub proof fn no_name_joins_a_distant_tower(network: Network, a: AntennaId, b: AntennaId) {
  require a < network.antennas.size and b < network.antennas.size
  require network.antennas[a].tower.is_empty() and network.share_a_tower(a, b)

  spec here = network.antennas[a].position.spot()
  claim network.antennas[b].position.spot() == here or any row in 0..network.antennas.size {
    names_a_tower_at(network.antennas[row], here) and network.towers[row] == network.towers[b]
  }
}

// The other is a missed one. Two antennas at one position that name no tower are neighbors.
pub proof fn one_position_is_one_tower(network: Network, a: AntennaId, b: AntennaId) {
  require a < b < network.antennas.size
  require network.antennas[a].tower.is_empty() and network.antennas[b].tower.is_empty()
  require network.antennas[a].position.spot() == network.antennas[b].position.spot()
  claim network.neighbors[a].has(b)
}
