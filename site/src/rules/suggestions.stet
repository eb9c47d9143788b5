// Works out which codes an antenna could take, and ranks them by reuse distance. Only the codes on
// its own layer count, though the hops to them may be through any.
import ./conflicts { Codes, Conflict, code_on_layer, exists }
import ./network { AntennaId, Network, is_within_two_hops, name_key }
import ./pool { Code, Pool, highest_code }

// The nearest other antenna on the layer that has some code.
pub data Reuse { antenna: AntennaId, meters: Int }

// `reuse` is none if no other antenna on the layer has the code.
pub data Suggestion { key code: Code, reuse: Reuse? }

// Whether `other` is another antenna on this one's layer, and has the code.
spec fn is_other_user(
  network: Network,
  codes: [Code?],
  antenna: AntennaId,
  other: AntennaId,
  code: Code,
) -> Bool {
  other != antenna
    and other < codes.size
    and codes[other] == code
    and antenna < network.layers.size
    and other < network.layers.size
    and network.layers[other] == network.layers[antenna]
}

pub spec fn is_free(network: Network, codes: [Code?], antenna: AntennaId, code: Code) -> Bool {
  every other in 0..codes.size {
    not (is_within_two_hops(network, antenna, other)
      and is_other_user(network, codes, antenna, other, code))
  }
}

pub spec fn is_nearest(
  reuse: Reuse?,
  network: Network,
  codes: Codes,
  antenna: AntennaId,
  code: Code,
) -> Bool {
  (if reuse is some(found) {
    is_other_user(network, codes, antenna, found.antenna, code)
      and found.meters == network.meters_apart(antenna, found.antenna)
  })
    and every other in 0..codes.size {
      if is_other_user(network, codes, antenna, other, code) {
        reuse is some(found) and found.meters <= network.meters_apart(antenna, other)
      }
    }
}

// A code that nobody else has is the best of all. Of two that tie, the lower comes first.
pub spec fn comes_before(a: Suggestion, b: Suggestion) -> Bool {
  match (a.reuse, b.reuse) {
    (none, none) => a.code < b.code
    (none, some(_)) => true
    (some(_), none) => false
    (some(first), some(second)) =>
      first.meters > second.meters or (first.meters == second.meters and a.code < b.code)
  }
}

// Every code that the antenna could take, once each and best first, with its nearest other user.
pub spec fn is_ranking(
  offers: [Suggestion],
  network: Network,
  codes: Codes,
  pool: Pool,
  antenna: AntennaId,
) -> Bool {
  (every offer in offers {
    pool.allows(offer.code)
      and is_free(network, codes, antenna, offer.code)
      and is_nearest(offer.reuse, network, codes, antenna, offer.code)
  })
    and (every code: Code {
      if pool.allows(code) and is_free(network, codes, antenna, code) {
        any offer in offers { offer.code == code }
      }
    })
    and every later in 0..offers.size {
      every earlier in 0..later {
        comes_before(offers[earlier], offers[later]) and offers[earlier].code != offers[later].code
      }
    }
}

pub fn suggest(network: Network, codes: Codes, pool: Pool, antenna: AntennaId) -> List<Suggestion> {
  require antenna < codes.size and codes.size == network.antennas.size
  claim is_ranking(result, network, codes, pool, antenna)

  taken = codes_nearby(network, codes, antenna)
  nearest = nearest_reuses(network, codes, antenna)
  var offers = List<Suggestion>()
  for code in 0..=highest_code {
    invariant every lower in 0..code {
      if pool.allows(lower) and not taken.has(lower) {
        offers.has(Suggestion { code: lower, reuse: nearest[lower] })
      }
    }

    // The sort keeps codes that tie in this order.
    invariant every later in 0..offers.size {
      offers[later].code < code
        and every earlier in 0..later { offers[earlier].code < offers[later].code }
    }

    if pool.allows(code) and not taken.has(code) {
      offers.push(Suggestion { code, reuse: nearest[code] })
    }
  }

  offers.sort_by(rank)
  offers
}

fn rank(offer: Suggestion) -> (Bool, Int) {
  reuse = offer.reuse else return (false, 0)
  (true, -reuse.meters)
}

// The codes of the antenna's neighbors, and of theirs, on its layer.
pub fn codes_nearby(network: Network, codes: Codes, antenna: AntennaId) -> Set<Code> {
  require antenna < codes.size and codes.size == network.antennas.size
  claim every code: Code {
    result.has(code) == not is_free(network, codes, antenna, code)
  }

  layer = network.layers[antenna]
  nearby = network.within_two_hops(antenna).keys()
  var taken = Set<Code>()
  for at, other in nearby {
    invariant every code: Code {
      taken.has(code) == any id in nearby[..at] { code_on_layer(network, codes, id, layer) == code }
    }

    if code_on_layer(network, codes, other, layer) is some(code) { taken.add(code) }
  }

  taken
}

// For each code from 0 up, the nearest other antenna on the layer that has it.
pub fn nearest_reuses(network: Network, codes: Codes, antenna: AntennaId) -> List<Reuse?> {
  require antenna < codes.size and codes.size == network.antennas.size
  claim result.size == highest_code + 1
  claim every code: Code { is_nearest(result[code], network, codes, antenna, code) }

  var nearest: List<Reuse?> = List.filled(highest_code + 1, none)
  for other in 0..codes.size {
    code = codes[other] else continue
    if other == antenna or network.layers[other] != network.layers[antenna] { continue }
    meters = network.meters_apart(antenna, other)
    if nearest[code] is some(best) and best.meters <= meters { continue }
    nearest[code] = Reuse { antenna: other, meters }
  }

  nearest
}

// The code that an antenna should get: the free one that beats every other, or none if none is
// free.
pub spec fn is_best(
  choice: Code?,
  network: Network,
  codes: [Code?],
  pool: Pool,
  antenna: AntennaId,
) -> Bool {
  (if choice is some(code) { pool.allows(code) and is_free(network, codes, antenna, code) })
    and every rival: Code {
      if pool.allows(rival) and is_free(network, codes, antenna, rival) {
        choice is some(code)
          and is_reused_as_far(network, codes, antenna, code, rival)
          and (code <= rival or not is_reused_as_far(network, codes, antenna, rival, code))
      }
    }
}

// Whether each other user of `code` is at least as far from the antenna as some user of `rival`.
spec fn is_reused_as_far(
  network: Network,
  codes: [Code?],
  antenna: AntennaId,
  code: Code,
  rival: Code,
) -> Bool {
  every user in 0..codes.size {
    if is_other_user(network, codes, antenna, user, code) {
      any other in 0..codes.size {
        is_other_user(network, codes, antenna, other, rival)
          and network.meters_apart(antenna, other) <= network.meters_apart(antenna, user)
      }
    }
  }
}

pub fn best_code(network: Network, codes: Codes, pool: Pool, antenna: AntennaId) -> Code? {
  require antenna < codes.size and codes.size == network.antennas.size
  claim is_best(result, network, codes, pool, antenna)

  suggest(network, codes, pool, antenna).first()?.code
}

// This is the harm that a suggestion must never do. Whichever one is taken, any conflict that there
// is afterward was there before.
pub proof fn suggestion_adds_no_conflict(
  network: Network,
  before: Codes,
  after: Codes,
  pool: Pool,
  antenna: AntennaId,
  offer: Suggestion,
) {
  require before.size == network.antennas.size
    and after.size == before.size
    and antenna < before.size
  require suggest(network, before, pool, antenna).has(offer)
  require after[antenna] == offer.code
  require every id in 0..after.size { id == antenna or after[id] == before[id] }
  claim every conflict: Conflict {
    if exists(conflict, network, after) { exists(conflict, network, before) }
  }
}

// However the codes on other layers change, an antenna's ranking stays right.
pub proof fn other_layers_change_no_ranking(
  network: Network,
  before: Codes,
  after: Codes,
  pool: Pool,
  antenna: AntennaId,
) {
  require before.size == network.antennas.size
    and after.size == before.size
    and antenna < before.size
  require every id, other in network.antennas {
    after[id] == before[id] or name_key(other.layer) != name_key(network.antennas[antenna].layer)
  }

  claim if suggest(network, before, pool, antenna) returns offers {
    is_ranking(offers, network, after, pool, antenna)
  }
}
