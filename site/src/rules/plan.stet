// A network, and the code that each of its antennas is planned to have.
import ./conflicts { Codes, Conflict, exists }
import ./network { Antenna, AntennaId, Network, has_unique_names, ids_by_name, name_key }
import ./pool { Code, Pool }
import ./sectors { is_right_fill }
import ./suggestions { Suggestion, is_free, is_ranking }

// The network is frozen so that every step of Undo can share it.
pub type Plan {
  pub readonly network: Frozen<Network>,
  pub readonly pool: Pool,
  pub readonly codes: Codes,
}
  claim @codes.size == @network.antennas.size

// An antenna whose planned code isn't the one that it was pasted with.
pub data Change { key antenna: AntennaId, before: Code?, after: Code? }

pub fn Plan.new(take network: Network, take pool: Pool) -> Plan {
  claim identical(result.network.antennas, network.antennas)
    and identical(result.network.outside, network.outside)
    and result.network.layer_order == network.layer_order
    and result.network.units == network.units
  claim result.pool == pool
  claim every id, code in result.codes { code == result.network.antennas[id].code }

  codes = network.antennas.map(antenna => antenna.code)
  Plan { network: Frozen.of(network), pool, codes }
}

// A plan that was begun earlier, with the codes that it had reached.
pub fn Plan.resume(take network: Network, take pool: Pool, take codes: Codes) -> Plan {
  require codes.size == network.antennas.size
  claim identical(result.network.antennas, network.antennas)
    and identical(result.network.outside, network.outside)
    and result.network.layer_order == network.layer_order
    and result.network.units == network.units
  claim result.pool == pool and result.codes == codes

  Plan { network: Frozen.of(network), pool, codes }
}

pub fn Plan.conflicts(self) -> Set<Conflict> {
  claim every conflict: Conflict { result.has(conflict) == exists(conflict, @network, @codes) }

  conflicts.find_all(@network, @codes)
}

// The antennas that have no code.
pub fn Plan.blanks(self) -> List<AntennaId> {
  claim every id: AntennaId { result.has(id) == (id < @codes.size and @codes[id] is none) }

  var blanks = List<AntennaId>()
  for id, code in @codes {
    if code is none { blanks.push(id) }
  }

  blanks
}

pub fn Plan.suggest(self, antenna: AntennaId) -> List<Suggestion> {
  require antenna < @codes.size
  claim is_ranking(result, @network, @codes, @pool, antenna)

  suggestions.suggest(@network, @codes, @pool, antenna)
}

// Returns false if the code is reserved or outside the pool. One that conflicts is accepted, since
// it may be half of a swap.
pub fn Plan.assign(edit self, antenna: AntennaId, code: Code) -> ignorable Bool {
  require antenna < @codes.size
  claim identical(self, Plan { ..old self, codes: @codes })
  claim result == @pool.allows(code)
  claim @codes[antenna] == if result { some(code) } else { (old @codes)[antenna] }
  claim every id in 0..@codes.size { id == antenna or @codes[id] == (old @codes)[id] }

  if not @pool.allows(code) { return false }
  @codes[antenna] = code
  true
}

// Gives the antenna back the code that it was pasted with, or none if it had none.
pub fn Plan.revert(edit self, antenna: AntennaId) {
  require antenna < @codes.size
  claim identical(self, Plan { ..old self, codes: @codes })
  claim @codes[antenna] == @network.antennas[antenna].code
  claim every id in 0..@codes.size { id == antenna or @codes[id] == (old @codes)[id] }

  @codes[antenna] = @network.antennas[antenna].code
}

// Gives each of these antennas that has no code its sector's, or else its best suggestion, if it
// has any. They're done one at a time, so that each counts the codes that the others have just
// taken.
pub fn Plan.fill_blanks(edit self, antennas: [AntennaId]) {
  require every id in antennas { id < @codes.size }
  claim identical(self, Plan { ..old self, codes: @codes })
  claim only_fills(old @codes, @codes, @pool, antennas)
  claim every conflict: Conflict {
    if exists(conflict, @network, @codes) { exists(conflict, @network, old @codes) }
  }

  // Each blank gets the code that's right for it when its turn comes.
  claim every turn, id in antennas {
    if (old @codes)[id] is none and not antennas[..turn].has(id) {
      is_right_fill(@codes[id], @network, midway(old @codes, @codes, antennas[..turn]), @pool, id)
    }
  }

  // No antenna is left blank while there's a code that it could have.
  claim every id in antennas {
    if @codes[id] is none {
      every code: Code {
        not (@pool.allows(code) and is_free(@network, @codes, id, code))
      }
    }
  }

  for at, antenna in antennas {
    invariant only_fills(old @codes, @codes, @pool, antennas[..at])
    invariant every id in antennas[..at] {
      if @codes[id] is none {
        every code: Code {
          not (@pool.allows(code) and is_free(@network, @codes, id, code))
        }
      }
    }

    invariant every turn in 0..at {
      if (old @codes)[antennas[turn]] is none and not antennas[..turn].has(antennas[turn]) {
        is_right_fill(
          @codes[antennas[turn]],
          @network,
          midway(old @codes, @codes, antennas[..turn]),
          @pool,
          antennas[turn],
        )
      }
    }

    // This turn sees the codes as they are now, and changes nothing that an earlier one saw.
    prove identical(midway(old @codes, @codes, antennas[..at]), @codes[..])
    if @codes[antenna] is not none { continue }
    code = sectors.fill_code(@network, @codes, @pool, antenna) else continue
    spec before = @codes
    prove not antennas[..at].has(antenna)
    @assign(antenna, code)
    prove every turn in 0..=at {
      identical(
        midway(old @codes, @codes, antennas[..turn]),
        midway(old @codes, before, antennas[..turn]),
      )
    }
  }
}

// The codes partway through a fill, when only these antennas have had their turns.
spec fn midway(before: Codes, after: Codes, done: [AntennaId]) -> [Code?] {
  require after.size == before.size
  claim result.size == before.size
  claim every id in 0..before.size {
    result[id] == if done.has(id) { after[id] } else { before[id] }
  }

  range_list(0, before.size).map(id => if done.has(id) { after[id] } else { before[id] })
}

// Whatever changed was one of these antennas, had no code, and now has one that the pool allows.
spec fn only_fills(before: Codes, after: Codes, pool: Pool, antennas: [AntennaId]) -> Bool {
  before.size == after.size and every id in 0..after.size {
    after[id] == before[id]
      or (antennas.has(id) and before[id] is none and after[id] is some(code) and pool.allows(code))
  }
}

// Exactly the antennas whose codes changed, once each, in the order that they were pasted.
pub fn Plan.changes(self) -> List<Change> {
  claim every id in 0..@codes.size {
    (any change in result { change.antenna == id }) == (@codes[id] != @network.antennas[id].code)
  }

  claim every change in result {
    change.antenna < @codes.size
      and change.before == @network.antennas[change.antenna].code
      and change.after == @codes[change.antenna]
  }

  claim every i in 1..result.size { result[i - 1].antenna < result[i].antenna }

  var changes = List<Change>()
  for id, after in @codes {
    before = @network.antennas[id].code
    if after != before { changes.push(Change { antenna: id, before, after }) }
  }

  changes
}

// Takes over the changes of an earlier plan, matching antennas by name. A change is dropped if its
// antenna has gone, has moved to another layer, or has a different code in the new data, since
// somebody has then recoded it.
pub fn Plan.carry_over(edit self, earlier: Plan) {
  claim identical(self, Plan { ..old self, codes: @codes })

  // Nothing is invented: a code only changes to the one that was planned for that antenna.
  claim every id in 0..@codes.size {
    @codes[id] == (old @codes)[id] or any was in 0..earlier.codes.size {
      still_applies(earlier, was, @network.antennas[id]) and @codes[id] == earlier.codes[was]
    }
  }

  // Nothing is lost.
  claim if has_unique_names(@network.antennas) and has_unique_names(earlier.network.antennas) {
    every id in 0..@codes.size {
      every was in 0..earlier.codes.size {
        if still_applies(earlier, was, @network.antennas[id]) { @codes[id] == earlier.codes[was] }
      }
    }
  }

  ids = ids_by_name(@network.antennas)
  changes = earlier.changes()
  for at, change in changes {
    invariant if has_unique_names(@network.antennas)
        and has_unique_names(earlier.network.antennas) {
      every done in changes[..at] {
        every id in 0..@codes.size {
          if still_applies(earlier, done.antenna, @network.antennas[id]) {
            @codes[id] == earlier.codes[done.antenna]
          }
        }
      }
    }

    was = earlier.network.antennas[change.antenna]
    id = ids.get(name_key(was.name)) else continue
    has_moved = was.has_layer()
      and @network.antennas[id].has_layer()
      and @network.layers[id] != earlier.network.layers[change.antenna]
    if @network.antennas[id].code == change.before and not has_moved { @codes[id] = change.after }
  }
}

// Whether the earlier plan changes its antenna `was`, and this is that antenna, with the same code
// on the air. If it had a layer and still has one, that's the same too.
spec fn still_applies(earlier: Plan, was: AntennaId, antenna: Antenna) -> Bool {
  was < earlier.codes.size
    and earlier.codes[was] != earlier.network.antennas[was].code
    and name_key(antenna.name) == name_key(earlier.network.antennas[was].name)
    and antenna.code == earlier.network.antennas[was].code
    and (antenna.layer.is_empty()
      or earlier.network.antennas[was].layer.is_empty()
      or name_key(antenna.layer) == name_key(earlier.network.antennas[was].layer))
}
