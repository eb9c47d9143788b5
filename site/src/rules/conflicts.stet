// Finds the two ways in which a reused code goes wrong.
import ./network { AntennaId, LayerKey, Network, are_neighbors }
import ./pool { Code }

// The code of each antenna, by its id. A new antenna has none.
pub type Codes = List<Code?>

// An outside antenna has no place among the codes, since its own isn't known.
pub fn known_code(codes: [Code?], antenna: AntennaId) -> Code? {
  if antenna < codes.size { codes[antenna] } else { none }
}

// A code on another layer counts for nothing.
pub fn code_on_layer(network: Network, codes: [Code?], antenna: AntennaId, layer: Str) -> Code? {
  if network.is_on_layer(antenna, layer) { known_code(codes, antenna) } else { none }
}

pub type Conflict =
  // Two neighbors have the same code and layer. The lower id comes first.
  | collision(a: AntennaId, b: AntennaId, code: Code)
  // Several neighbors of `via` have this code and layer, so it can't tell which one to hand a call
  // to. Its own layer doesn't matter.
  | confusion(via: AntennaId, code: Code, layer: LayerKey)

// What it means for a conflict to exist, in terms of the neighbors that the lists and the towers
// make.
pub spec fn exists(conflict: Conflict, network: Network, codes: Codes) -> Bool {
  match conflict {
    :collision(a, b, code) => a < b
      and b < network.layers.size
      and has_neighbor_on(network, codes, a, b, code, network.layers[a])
      and has_neighbor_on(network, codes, b, a, code, network.layers[b])
    :confusion(via, code, layer) => any a in 0..codes.size {
      any b in 0..codes.size {
        a != b
          and has_neighbor_on(network, codes, via, a, code, layer)
          and has_neighbor_on(network, codes, via, b, code, layer)
      }
    }
  }
}

pub spec fn has_neighbor_on(
  network: Network,
  codes: Codes,
  antenna: AntennaId,
  neighbor: AntennaId,
  code: Code,
  layer: LayerKey,
) -> Bool {
  are_neighbors(network, antenna, neighbor)
    and neighbor < codes.size
    and codes[neighbor] == code
    and neighbor < network.layers.size
    and network.layers[neighbor] == layer
}

pub fn find_all(network: Network, codes: Codes) -> Set<Conflict> {
  require codes.size == network.antennas.size
  claim every conflict: Conflict { result.has(conflict) == exists(conflict, network, codes) }

  var found = Set<Conflict>()
  for antenna in 0..network.neighbors.size {
    invariant every conflict: Conflict {
      found.has(conflict) == (conflict.place() < antenna and exists(conflict, network, codes))
    }

    found.add_all(find_at(network, codes, antenna))
  }

  found
}

// The conflicts whose `place` is this antenna.
fn find_at(network: Network, codes: Codes, antenna: AntennaId) -> Set<Conflict> {
  require antenna < network.neighbors.size and codes.size == network.antennas.size
  claim every conflict: Conflict {
    result.has(conflict) == (conflict.place() == antenna and exists(conflict, network, codes))
  }

  var found = Set<Conflict>(), seen = Set<(Code, LayerKey)>()
  around = network.neighbors[antenna].keys()
  for at, neighbor in around {
    // `found` has only real conflicts, and has all of those among the neighbors so far.
    invariant every code: Code {
      every layer: LayerKey {
        seen.has((code, layer))
          == any i in 0..at { code_on_layer(network, codes, around[i], layer) == code }
      }
    }

    invariant every conflict in found {
      conflict.place() == antenna and exists(conflict, network, codes)
    }

    invariant every i in 0..at {
      if known_code(codes, around[i]) is some(code) {
        layer = network.layers[around[i]]
        (if antenna < around[i] and code_on_layer(network, codes, antenna, layer) == code {
          found.has(:collision(antenna, around[i], code))
        })
          and every j in 0..i {
            if code_on_layer(network, codes, around[j], layer) == code {
              found.has(:confusion(antenna, code, layer))
            }
          }
      }
    }

    code = known_code(codes, neighbor) else continue
    layer = network.layers[neighbor]
    if antenna < neighbor and code_on_layer(network, codes, antenna, layer) == code {
      found.add(:collision(antenna, neighbor, code))
    }

    if not seen.add((code, layer)) { found.add(:confusion(antenna, code, layer)) }
  }

  found
}

// The antenna whose neighbors have to be looked at to find this conflict.
pub fn Conflict.place(self) -> AntennaId {
  match self {
    :collision(a, _, _) => a
    :confusion(via, _, _) => via
  }
}

// The antennas that share the code. To end the conflict, all but one of them need another.
pub fn Conflict.sharers(self, network: Network, codes: Codes) -> List<AntennaId> {
  require @place() < network.neighbors.size and codes.size == network.antennas.size
  claim every id: AntennaId { result.has(id) == is_sharer(self, network, codes, id) }

  match self {
    :collision(a, b, _) => [a, b]
    :confusion(via, code, layer) => network.neighbors[via].keys()
      .filter(id => code_on_layer(network, codes, id, layer) == code)
      .sorted()
  }
}

pub spec fn is_sharer(
  conflict: Conflict,
  network: Network,
  codes: Codes,
  antenna: AntennaId,
) -> Bool {
  match conflict {
    :collision(a, b, _) => antenna == a or antenna == b
    :confusion(via, code, layer) => has_neighbor_on(network, codes, via, antenna, code, layer)
  }
}
