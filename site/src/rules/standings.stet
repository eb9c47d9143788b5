// Why each code in the pool is or isn't free for an antenna.
import ./network { AntennaId }
import ./plan { Plan }
import ./pool { Code }

pub table Standing | label: Str {
  free             | "Free"
  on_neighbor      | "On a neighbor"
  two_hops_away    | "Two hops away"
  reserved         | "Reserved"
}

// Has every code in the pool's range, in order.
pub fn standings(plan: Plan, antenna: AntennaId) -> Map<Code, Standing> {
  var found = Map<Code, Standing>()
  for code in plan.pool.range.first..=plan.pool.range.last {
    found[code] = if plan.pool.is_reserved(code) { :reserved } else { :free }
  }

  for other in plan.network.within_two_hops(antenna) {
    code = plan.codes[other] else continue
    if found.get(code) is some(:free | :two_hops_away) {
      found[code] = if plan.network.neighbors[antenna].has(other) {
        :on_neighbor
      } else {
        :two_hops_away
      }
    }
  }

  found
}
