// A sector is the antennas of one tower that have the same bearing. Engineers give it one code on
// all its layers.
import ./conflicts { Codes }
import ./network { AntennaId, Bearing, Network }
import ./pool { Code, Pool }
import ./suggestions { best_code, codes_nearby, is_best, is_free }

// An antenna's partners are those in its sector on other layers.
pub spec fn are_partners(network: Network, a: AntennaId, b: AntennaId) -> Bool {
  a < network.antennas.size
    and b < network.antennas.size
    and network.towers[a] == network.towers[b]
    and network.layers[a] != network.layers[b]
    and network.antennas[a].bearing is some(first)
    and network.antennas[b].bearing is some(second)
    and (first == second
      or (first == 0.0 and second == 360.0)
      or (first == 360.0 and second == 0.0))
}

fn is_partner(network: Network, antenna: AntennaId, other: AntennaId) -> Bool {
  require antenna < network.antennas.size and other < network.antennas.size
  claim result == are_partners(network, antenna, other)

  own = network.antennas[antenna].bearing else return false
  theirs = network.antennas[other].bearing else return false
  network.share_a_tower(antenna, other)
    and network.layers[antenna] != network.layers[other]
    and direction(own) == direction(theirs)
}

fn direction(bearing: Bearing) -> F64 {
  if bearing == 360.0 { 0.0 } else { bearing }
}

// Whether this is the code of the antenna's first partner that has one.
spec fn is_sector_code(network: Network, codes: [Code?], antenna: AntennaId, code: Code) -> Bool {
  any first in 0..codes.size {
    are_partners(network, antenna, first) and codes[first] == code and every earlier in 0..first {
      not are_partners(network, antenna, earlier) or codes[earlier] is none
    }
  }
}

fn sector_code(network: Network, codes: Codes, antenna: AntennaId) -> Code? {
  require antenna < codes.size and codes.size == network.antennas.size
  claim every code: Code {
    (result == code) == is_sector_code(network, codes, antenna, code)
  }

  for other, code in codes {
    if code is not none and is_partner(network, antenna, other) { return code }
  }

  none
}

// What a fill should give a blank: its sector's code if that's allowed and free, or else the best.
pub spec fn is_right_fill(
  choice: Code?,
  network: Network,
  codes: [Code?],
  pool: Pool,
  antenna: AntennaId,
) -> Bool {
  if any code: Code { can_join_sector(network, codes, pool, antenna, code) } {
    choice is some(code) and can_join_sector(network, codes, pool, antenna, code)
  } else {
    is_best(choice, network, codes, pool, antenna)
  }
}

spec fn can_join_sector(
  network: Network,
  codes: [Code?],
  pool: Pool,
  antenna: AntennaId,
  code: Code,
) -> Bool {
  is_sector_code(network, codes, antenna, code)
    and pool.allows(code)
    and is_free(network, codes, antenna, code)
}

// A code that's fine on the sector's other layers may be in use nearby on this one. And one that
// was pasted may be reserved.
pub fn fill_code(network: Network, codes: Codes, pool: Pool, antenna: AntennaId) -> Code? {
  require antenna < codes.size and codes.size == network.antennas.size
  claim is_right_fill(result, network, codes, pool, antenna)

  if sector_code(network, codes, antenna) is some(code)
      and pool.allows(code)
      and not codes_nearby(network, codes, antenna).has(code) {
    return code
  }

  best_code(network, codes, pool, antenna)
}

// With no layers, or no bearings, a fill goes by the ranking alone.
pub proof fn plain_network_gets_the_best(
  choice: Code?,
  network: Network,
  codes: Codes,
  pool: Pool,
  antenna: AntennaId,
) {
  require (every it in network.antennas { it.layer == "" })
    or every it in network.antennas { it.bearing is none }
  claim is_right_fill(choice, network, codes, pool, antenna)
    == is_best(choice, network, codes, pool, antenna)
}

// Those of these antennas that have one code, while a partner has another.
pub fn mismatched(network: Network, codes: Codes, antennas: [AntennaId]) -> List<AntennaId> {
  require codes.size == network.antennas.size and every id in antennas { id < codes.size }
  claim every id: AntennaId {
    result.has(id)
      == (antennas.has(id) and codes[id] is some(own) and any other in 0..codes.size {
        are_partners(network, id, other) and codes[other] is some(theirs) and theirs != own
      })
  }

  antennas.filter(id => differs_from_a_partner(network, codes, id))
}

fn differs_from_a_partner(network: Network, codes: Codes, antenna: AntennaId) -> Bool {
  own = codes[antenna] else return false
  for other, code in codes {
    if code is some(theirs) and theirs != own and is_partner(network, antenna, other) {
      return true
    }
  }

  false
}
