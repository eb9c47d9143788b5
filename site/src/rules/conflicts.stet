// Finds the two ways in which a reused code goes wrong.
import ./network { Antenna, AntennaId, Network, are_neighbors }
import ./pool { Code }

// The code of each antenna, by its id. A new antenna has none.
pub type Codes = List<Code?>

pub type Conflict =
  // Two neighbors have the same code. The lower id comes first.
  | collision(a: AntennaId, b: AntennaId, code: Code)
  // Several neighbors of `via` have this code, so it can't tell which one to hand a call to.
  | confusion(via: AntennaId, code: Code)

// What it means for a conflict to exist, in terms of the lists as they were pasted.
pub spec fn exists(conflict: Conflict, antennas: [Antenna], codes: Codes) -> Bool {
  match conflict {
    :collision(a, b, code) => a < b
      and has_neighbor_on(antennas, codes, a, b, code)
      and has_neighbor_on(antennas, codes, b, a, code)
    :confusion(via, code) => any a in 0..antennas.size {
      any b in 0..antennas.size {
        a != b
          and has_neighbor_on(antennas, codes, via, a, code)
          and has_neighbor_on(antennas, codes, via, b, code)
      }
    }
  }
}

pub spec fn has_neighbor_on(
  antennas: [Antenna],
  codes: Codes,
  antenna: AntennaId,
  neighbor: AntennaId,
  code: Code,
) -> Bool {
  are_neighbors(antennas, antenna, neighbor) and neighbor < codes.size and codes[neighbor] == code
}

pub fn find_all(network: Network, codes: Codes) -> Set<Conflict> {
  require codes.size == network.antennas.size
  claim every conflict: Conflict {
    result.has(conflict) == exists(conflict, network.antennas, codes)
  }

  var found = Set<Conflict>()
  for antenna in 0..codes.size {
    invariant every conflict: Conflict {
      found.has(conflict)
        == (conflict.place() < antenna and exists(conflict, network.antennas, codes))
    }

    found.add_all(find_at(network, codes, antenna))
  }

  found
}

// The conflicts whose `place` is this antenna.
fn find_at(network: Network, codes: Codes, antenna: AntennaId) -> Set<Conflict> {
  require antenna < codes.size and codes.size == network.antennas.size
  claim every conflict: Conflict {
    result.has(conflict)
      == (conflict.place() == antenna and exists(conflict, network.antennas, codes))
  }

  var found = Set<Conflict>(), seen = Set<Code>()
  around = network.neighbors[antenna].keys()
  for at, neighbor in around {
    // `found` has only real conflicts, and has all of those among the neighbors so far.
    invariant every code: Code {
      seen.has(code) == any i in 0..at { codes[around[i]] == code }
    }

    invariant every conflict in found {
      conflict.place() == antenna and exists(conflict, network.antennas, codes)
    }

    invariant every i in 0..at {
      if codes[around[i]] is some(code) {
        (if antenna < around[i] and codes[antenna] == code {
          found.has(:collision(antenna, around[i], code))
        })
          and every j in 0..i {
            if codes[around[j]] == code { found.has(:confusion(antenna, code)) }
          }
      }
    }

    code = codes[neighbor] else continue
    if antenna < neighbor and codes[antenna] == code {
      found.add(:collision(antenna, neighbor, code))
    }

    if not seen.add(code) { found.add(:confusion(antenna, code)) }
  }

  found
}

// The antenna whose neighbors have to be looked at to find this conflict.
pub fn Conflict.place(self) -> AntennaId {
  match self {
    :collision(a, _, _) => a
    :confusion(via, _) => via
  }
}

pub fn Conflict.code(self) -> Code {
  match self {
    :collision(_, _, code) | :confusion(_, code) => code
  }
}

// The antennas that share the code. To end the conflict, all but one of them need another.
pub fn Conflict.sharers(self, network: Network, codes: Codes) -> List<AntennaId> {
  require @place() < codes.size and codes.size == network.antennas.size
  claim every id: AntennaId {
    result.has(id) == is_sharer(self, network.antennas, codes, id)
  }

  match self {
    :collision(a, b, _) => [a, b]
    :confusion(via, code) => network.neighbors[via].keys().filter(id => codes[id] == code).sorted()
  }
}

pub spec fn is_sharer(
  conflict: Conflict,
  antennas: [Antenna],
  codes: Codes,
  antenna: AntennaId,
) -> Bool {
  match conflict {
    :collision(a, b, _) => antenna == a or antenna == b
    :confusion(via, code) => has_neighbor_on(antennas, codes, via, antenna, code)
  }
}
