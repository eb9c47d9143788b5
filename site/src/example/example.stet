// A made-up town, which the first visit shows. Market is its new tower, and two of its older codes
// were badly chosen. The pool is small, so that every code is in use somewhere.
import ../formats/draft { Draft }
import ../rules/plan { Plan }

const antennas: Str = embed "antennas.csv"
const neighbors: Str = embed "neighbors.txt"

pub fn example_draft() -> Draft {
  Draft { antennas, neighbors, range: "0-35", reserved: "0-2, 33-35" }
}

pub fn example_plan() -> Plan {
  pool = example_draft().pool() else panic("the example's pool can be read")
  Plan(draft.read(antennas, neighbors).network, pool)
}
