// A plan's conflicts, in the form that the page shows them.
import ./conflicts { Conflict, exists, is_sharer }
import ./network { AntennaId, LayerKey, Network, are_neighbors, name_key }
import ./plan { Plan }

// `sharers` are the antennas that have the conflict's code and layer.
pub data Flag { key conflict: Conflict, sharers: List<AntennaId> }

// The worst that an antenna's own code does.
pub type Status = clear | confusion | collision

// `all` has the collisions first.
pub type Flags {
  pub readonly all: List<Flag>,
  colliding: Set<AntennaId>,
  confusing: Set<AntennaId>,
  confused: Set<AntennaId>,
}

// A neighbor has the antenna's code.
spec fn collides(plan: Plan, antenna: AntennaId) -> Bool {
  any other in 0..plan.codes.size {
    are_neighbors(plan.network, antenna, other) and share_a_code(plan, antenna, other)
  }
}

// One of the antenna's neighbors has another neighbor with its code.
spec fn confuses(plan: Plan, antenna: AntennaId) -> Bool {
  any via in 0..plan.network.neighbors.size {
    any other in 0..plan.codes.size { cannot_tell_apart(plan, via, antenna, other) }
  }
}

// Two of the antenna's neighbors share a code.
spec fn has_twin_neighbors(plan: Plan, antenna: AntennaId) -> Bool {
  any a in 0..plan.codes.size {
    any b in 0..plan.codes.size { cannot_tell_apart(plan, antenna, a, b) }
  }
}

spec fn cannot_tell_apart(plan: Plan, via: AntennaId, a: AntennaId, b: AntennaId) -> Bool {
  are_neighbors(plan.network, via, a)
    and are_neighbors(plan.network, via, b)
    and share_a_code(plan, a, b)
}

// Wherever this file speaks of sharing a code, it means on one layer.
spec fn share_a_code(plan: Plan, a: AntennaId, b: AntennaId) -> Bool {
  a != b
    and a < plan.codes.size
    and b < plan.codes.size
    and plan.codes[a] is not none
    and plan.codes[a] == plan.codes[b]
    and plan.network.layers[a] == plan.network.layers[b]
}

pub fn Flags.of(plan: Plan) -> Flags {
  claim lists_conflicts(result.all, plan)
  claim every id in 0..plan.codes.size {
    result.status_of(id)
      == if collides(plan, id) {
        :collision
      } else if confuses(plan, id) {
        :confusion
      } else {
        :clear
      }
  }

  claim every id in 0..plan.codes.size { result.is_confused(id) == has_twin_neighbors(plan, id) }

  all = list_conflicts(plan)
  var colliding = Set<AntennaId>(), confusing = Set<AntennaId>(), confused = Set<AntennaId>()
  for at, flag in all {
    invariant every id: AntennaId {
      colliding.has(id) == any done in all[..at] {
        done.conflict is :collision(_, _, _) and done.sharers.has(id)
      }
    }

    invariant every id: AntennaId {
      confusing.has(id) == any done in all[..at] {
        done.conflict is :confusion(_, _, _) and done.sharers.has(id)
      }
    }

    invariant every id: AntennaId {
      confused.has(id)
        == any done in all[..at] { done.conflict is :confusion(via, _, _) and via == id }
    }

    match flag.conflict {
      :collision(_, _, _) => colliding.add_all(Set.of(flag.sharers))
      :confusion(via, _, _) => {
        confusing.add_all(Set.of(flag.sharers))
        confused.add(via)
      }
    }
  }

  prove every id in 0..plan.codes.size { colliding.has(id) == collides(plan, id) } by {
    collisions_are_listed(all, plan, id)
  }

  prove every id in 0..plan.codes.size { confusing.has(id) == confuses(plan, id) } by {
    confusions_are_listed(all, plan, id)
  }

  prove every id in 0..plan.codes.size { confused.has(id) == has_twin_neighbors(plan, id) } by {
    confused_are_listed(all, plan, id)
  }

  Flags { all, colliding, confusing, confused }
}

// Every conflict is there once, with just the antennas that share its code, and nothing else is.
spec fn lists_conflicts(flags: [Flag], plan: Plan) -> Bool {
  (every conflict: Conflict {
    (any flag in flags { flag.conflict == conflict }) == exists(conflict, plan.network, plan.codes)
  })
    and (every later in 0..flags.size {
      every earlier in 0..later { flags[earlier].conflict != flags[later].conflict }
    })
    and every flag in flags {
      every id: AntennaId {
        flag.sharers.has(id) == is_sharer(flag.conflict, plan.network, plan.codes, id)
      }
    }
}

fn list_conflicts(plan: Plan) -> List<Flag> {
  claim lists_conflicts(result, plan)

  var all = plan.conflicts()
    .keys()
    .map(conflict => Flag { conflict, sharers: conflict.sharers(plan.network, plan.codes) })
  all.sort_by(
    flag => (flag.conflict is not :collision(_, _, _), flag.conflict.place(), flag.sharers[1])
  )

  all
}

pub fn Flags.status_of(self, antenna: AntennaId) -> Status {
  if @colliding.has(antenna) { return :collision }
  if @confusing.has(antenna) { :confusion } else { :clear }
}

// Whether two of its neighbors share a code. Its own code has no part in that, and may be blank.
pub fn Flags.is_confused(self, antenna: AntennaId) -> Bool { @confused.has(antenna) }

// What there is to say of an antenna. The first of these that's true is the one that's shown.
pub table State | label: Str {
  collision     | "Collision"
  confusion     | "Confusion"
  confused      | "Can't hand over"
  blank         | "Needs a code"
  changed       | "Changed"
  fine          | "Fine"
}

pub fn Flags.state_of(self, plan: Plan, antenna: AntennaId) -> State {
  require antenna < plan.codes.size

  match @status_of(antenna) {
    :collision => :collision
    :confusion => :confusion
    :clear if @is_confused(antenna) => :confused
    :clear if plan.codes[antenna] is none => :blank
    :clear if plan.codes[antenna] != plan.network.antennas[antenna].code => :changed
    :clear => :fine
  }
}

// This is the harm that the marks must never do: to pass over an antenna that a conflict names.
pub proof fn no_conflict_goes_unmarked(plan: Plan, conflict: Conflict, antenna: AntennaId) {
  require antenna < plan.codes.size and exists(conflict, plan.network, plan.codes)
  require antenna == conflict.place() or is_sharer(conflict, plan.network, plan.codes, antenna)
  claim if Flags.of(plan) returns flags {
    flags.state_of(plan, antenna) is :collision | :confusion | :confused
  }
}

// Nor may they pass over a tower that has one code twice, whatever the lists say.
pub proof fn no_tower_repeats_a_code_unmarked(plan: Plan, a: AntennaId, b: AntennaId) {
  require share_a_code(plan, a, b)
  require plan.network.towers[a] == plan.network.towers[b]
  claim if Flags.of(plan) returns flags { flags.state_of(plan, a) == :collision }
}

// Nor over one code on two neighbors of an outside antenna, whichever end lists each link.
pub proof fn no_border_hides_a_confusion(plan: Plan, at: Size, a: AntennaId, b: AntennaId) {
  require share_a_code(plan, a, b) and at < plan.network.outside.size
  require every id in [a, b] {
    plan.network.outside[at].listed.has(id)
      or plan.network.antennas[id].listed.has(plan.codes.size + at)
  }

  claim if Flags.of(plan) returns flags { flags.state_of(plan, a) is :collision | :confusion }
}

// The opposite harm is a false alarm. Those that a flag says share a code are all on the layer that
// it names.
pub proof fn layers_never_conflict(plan: Plan, at: Size, antenna: AntennaId) {
  claim if Flags.of(plan) returns flags {
    if at < flags.all.size and flags.all[at].sharers.has(antenna) {
      antenna < plan.codes.size
        and if flags.all[at].layer(plan.network) returns layer {
          name_key(plan.network.antennas[antenna].layer) == layer
        }
    }
  }
}

// Whether the antenna shares the code, or is the one that's confused by it.
pub fn Flag.involves(self, antenna: AntennaId) -> Bool {
  @conflict.place() == antenna or @sharers.has(antenna)
}

// The layer of those that share the code. The antenna that they confuse may be on another.
pub fn Flag.layer(self, network: Network) -> LayerKey { network.layers[@sharers[0]] }

// The pairs of neighbors that the conflict runs through. The first may be an outside antenna.
pub fn Flag.links(self) -> List<(AntennaId, AntennaId)> {
  match @conflict {
    :collision(a, b, _) => [(a, b)]
    :confusion(via, _, _) => @sharers.map(sharer => (via, sharer))
  }
}

// These three tie each mark's meaning to the list of flags, by naming the conflict that it implies.
proof fn collisions_are_listed(flags: [Flag], plan: Plan, id: AntennaId) {
  require lists_conflicts(flags, plan) and id < plan.codes.size
  claim collides(plan, id) == any flag in flags {
    flag.conflict is :collision(_, _, _) and flag.sharers.has(id)
  }

  prove every other in 0..plan.codes.size {
    if are_neighbors(plan.network, id, other)
        and share_a_code(plan, id, other)
        and plan.codes[id] is some(code) {
      exists(:collision(min(id, other), max(id, other), code), plan.network, plan.codes)
    }
  }
}

proof fn confusions_are_listed(flags: [Flag], plan: Plan, id: AntennaId) {
  require lists_conflicts(flags, plan) and id < plan.codes.size
  claim confuses(plan, id) == any flag in flags {
    flag.conflict is :confusion(_, _, _) and flag.sharers.has(id)
  }

  prove every via in 0..plan.network.neighbors.size {
    every other in 0..plan.codes.size {
      if cannot_tell_apart(plan, via, id, other) and plan.codes[id] is some(code) {
        exists(:confusion(via, code, plan.network.layers[id]), plan.network, plan.codes)
      }
    }
  }
}

proof fn confused_are_listed(flags: [Flag], plan: Plan, id: AntennaId) {
  require lists_conflicts(flags, plan) and id < plan.codes.size
  claim has_twin_neighbors(plan, id)
    == any flag in flags { flag.conflict is :confusion(via, _, _) and via == id }

  prove every a in 0..plan.codes.size {
    every b in 0..plan.codes.size {
      if cannot_tell_apart(plan, id, a, b) and plan.codes[a] is some(code) {
        exists(:confusion(id, code, plan.network.layers[a]), plan.network, plan.codes)
      }
    }
  }
}
