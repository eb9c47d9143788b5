// A plan's conflicts, in the form that the page shows them.
import ./conflicts { Conflict }
import ./network { AntennaId }
import ./plan { Plan }

// `sharers` are the antennas that have the conflict's code.
pub data Flag { key conflict: Conflict, sharers: List<AntennaId> }

// The worst that an antenna's own code does.
pub type Status = clear | confusion | collision

// `all` has the collisions first.
pub type Flags { pub readonly all: List<Flag>, statuses: Map<AntennaId, Status> }

pub fn Flags.of(plan: Plan) -> Flags {
  var all = plan.conflicts()
    .map(conflict => Flag { conflict, sharers: conflict.sharers(plan.network, plan.codes) })
  all.sort_by(
    flag => (flag.conflict is not :collision(_, _, _), flag.conflict.place(), flag.sharers[1])
  )

  var statuses = Map<AntennaId, Status>()
  for flag in all {
    status: Status = if flag.conflict is :collision(_, _, _) { :collision } else { :confusion }
    for antenna in flag.sharers {
      if not statuses.has(antenna) { statuses[antenna] = status }
    }
  }

  Flags { all, statuses }
}

pub fn Flags.status_of(self, antenna: AntennaId) -> Status { @statuses.get(antenna) else :clear }

// Whether the antenna shares the code, or is the one that's confused by it.
pub fn Flag.involves(self, antenna: AntennaId) -> Bool {
  @conflict.place() == antenna or @sharers.has(antenna)
}

// The pairs of neighbors that the conflict runs through.
pub fn Flag.links(self) -> List<(AntennaId, AntennaId)> {
  match @conflict {
    :collision(a, b, _) => [(a, b)]
    :confusion(via, _) => @sharers.map(sharer => (via, sharer))
  }
}
