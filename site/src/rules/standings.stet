// Why each code in the pool is or isn't free for an antenna.
import ./conflicts { code_on_layer }
import ./network { AntennaId }
import ./plan { Plan }
import ./pool { Code }
import ./suggestions { is_free }

pub table Standing | label: Str {
  free             | "Free"
  on_neighbor      | "On a neighbor"
  two_hops_away    | "Two hops away"
  reserved         | "Reserved"
}

// Has every code in the pool's range, in order. Those that it calls free are just the suggested
// ones.
pub fn standings(plan: Plan, antenna: AntennaId) -> Map<Code, Standing> {
  require antenna < plan.codes.size
  claim every code: Code {
    (result.get(code) == some(:free))
      == (plan.pool.allows(code) and is_free(plan.network, plan.codes, antenna, code))
  }

  var found = Map<Code, Standing>()
  for code in plan.pool.range.first..plan.pool.range.last + 1 {
    invariant every lower: Code {
      (found.get(lower) == some(:free)) == (lower < code and plan.pool.allows(lower))
    }

    found[code] = if plan.pool.is_reserved(code) { :reserved } else { :free }
  }

  layer = plan.network.layers[antenna]
  nearby = plan.network.within_two_hops(antenna).keys()
  for at, other in nearby {
    invariant every code: Code {
      (found.get(code) == some(:free))
        == (plan.pool.allows(code) and every id in nearby[..at] {
          code_on_layer(plan.network, plan.codes, id, layer) != code
        })
    }

    code = code_on_layer(plan.network, plan.codes, other, layer) else continue
    if found.get(code) is some(:free | :two_hops_away) {
      found[code] = if plan.network.neighbors[antenna].has(other) {
        :on_neighbor
      } else {
        :two_hops_away
      }
    }
  }

  found
}
