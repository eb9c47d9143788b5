// The antennas as they were pasted, and which of them are neighbors.
import json { Json }
import unicode
import ./pool { Code }
import ./position { Position, Units, meters_between }

// An antenna is known by its place in the network's list. The outside ones are numbered after
// those.
pub type AntennaId = Size

// Degrees clockwise from north.
pub type Bearing = F64 where 0.0 <= it <= 360.0

// `code` is the one that it has on the air today, and `listed` is its own neighbor list.
pub data Antenna {
  name: Text,
  tower: Text,
  position: Position,
  bearing: Bearing? = none,
  code: Code? = none,
  listed: List<AntennaId> = [],
}

// One that the lists name, but that has no row. It counts as a hop, and its own code isn't known.
pub data OutsideAntenna { name: Text, listed: List<AntennaId> = [] }

Antenna is Json
OutsideAntenna is Json

pub spec fn are_neighbors(network: Network, a: AntennaId, b: AntennaId) -> Bool {
  are_linked(network.antennas, network.outside, a, b)
}

// Two antennas are neighbors if either one lists the other, or they're on one tower.
spec fn are_linked(
  antennas: [Antenna],
  outside: [OutsideAntenna],
  a: AntennaId,
  b: AntennaId,
) -> Bool {
  a < antennas.size + outside.size
    and b < antennas.size + outside.size
    and a != b
    and (lists(antennas, outside, a, b)
      or lists(antennas, outside, b, a)
      or share_a_tower(antennas, a, b))
}

// An outside antenna has no tower.
pub fn share_a_tower(antennas: [Antenna], a: AntennaId, b: AntennaId) -> Bool {
  a < antennas.size
    and b < antennas.size
    and name_key(antennas[a].tower) == name_key(antennas[b].tower)
}

spec fn lists(antennas: [Antenna], outside: [OutsideAntenna], a: AntennaId, b: AntennaId) -> Bool {
  if a < antennas.size {
    antennas[a].listed.has(b)
  } else {
    a - antennas.size < outside.size and outside[a - antennas.size].listed.has(b)
  }
}

// `neighbors` has a set for each id, including the outside antennas'.
pub type Network {
  pub readonly units: Units,
  pub readonly antennas: List<Antenna>,
  pub readonly outside: List<OutsideAntenna>,
  pub readonly neighbors: List<Set<AntennaId>>,
}
  claim @neighbors.size == @antennas.size + @outside.size
  claim every a in 0..@neighbors.size {
    every b: AntennaId {
      @neighbors[a].has(b) == are_linked(@antennas, @outside, a, b)
    }
  }

pub fn Network.new(
  units: Units,
  take antennas: List<Antenna>,
  take outside: List<OutsideAntenna>,
) -> Network {
  claim result.units == units
    and identical(result.antennas, antennas)
    and identical(result.outside, outside)

  neighbors = both_ways(lists_with_towers(antennas) + outside.map(antenna => antenna.listed))
  Network { units, antennas, outside, neighbors }
}

// Each antenna's own list, and then all that are on its tower.
fn lists_with_towers(antennas: [Antenna]) -> List<List<AntennaId>> {
  claim result.size == antennas.size
  claim every a in 0..antennas.size {
    every b: AntennaId {
      result[a].has(b) == (antennas[a].listed.has(b) or share_a_tower(antennas, a, b))
    }
  }

  var towers = Map<Text, List<AntennaId>>()
  for id, antenna in antennas { towers.get_or_insert(name_key(antenna.tower), []).push(id) }
  antennas.map(
    antenna => antenna.listed
      + (towers.get(name_key(antenna.tower)) else panic("every tower was added"))
  )
}

fn both_ways(listed: [List<AntennaId>]) -> List<Set<AntennaId>> {
  claim result.size == listed.size
  claim every x in 0..listed.size {
    every y: AntennaId {
      result[x].has(y) == (y < listed.size and x != y and (listed[x].has(y) or listed[y].has(x)))
    }
  }

  var neighbors = List.filled(listed.size, Set<AntennaId>())
  for a, list in listed {
    // The links so far are those in the lists before this antenna's.
    invariant every x in 0..listed.size {
      every y: AntennaId {
        neighbors[x].has(y)
          == (y < listed.size
            and x != y
            and (x < a and listed[x].has(y) or y < a and listed[y].has(x)))
      }
    }

    spec before = neighbors
    for at, b in list {
      // To those, this loop has added both ends of each link that it has passed.
      invariant every x in 0..listed.size {
        every y: AntennaId {
          neighbors[x].has(y)
            == (before[x].has(y)
              or y < listed.size
                and x != y
                and (x == a and list[..at].has(y) or y == a and list[..at].has(x)))
        }
      }

      if b == a or b >= listed.size { continue }
      neighbors[a].add(b)
      neighbors[b].add(a)
    }
  }

  neighbors
}

pub fn Network.is_outside(self, id: AntennaId) -> Bool { id >= @antennas.size }

pub fn Network.name_of(self, id: AntennaId) -> Text {
  if @is_outside(id) { @outside[id - @antennas.size].name } else { @antennas[id].name }
}

pub fn Network.listed_by(self, id: AntennaId) -> [AntennaId] {
  if @is_outside(id) { @outside[id - @antennas.size].listed } else { @antennas[id].listed }
}

// The antennas whose codes this one mustn't share: its neighbors, and theirs.
pub fn Network.within_two_hops(self, antenna: AntennaId) -> Set<AntennaId> {
  require antenna < @antennas.size
  claim every other: AntennaId {
    result.has(other) == is_within_two_hops(self, antenna, other)
  }

  var found = Set<AntennaId>()
  around = @neighbors[antenna].keys()
  for at, neighbor in around {
    invariant every other: AntennaId {
      found.has(other)
        == any via in around[..at] { other == via or are_neighbors(self, via, other) }
    }

    found.add(neighbor)
    found.add_all(@neighbors[neighbor])
  }

  found.swap_remove(antenna)
  found
}

pub spec fn is_within_two_hops(network: Network, a: AntennaId, b: AntennaId) -> Bool {
  a != b
    and (are_neighbors(network, a, b) or any via in 0..network.neighbors.size {
      are_neighbors(network, a, via) and are_neighbors(network, via, b)
    })
}

pub fn Network.meters_apart(self, a: AntennaId, b: AntennaId) -> Int {
  meters_between(@antennas[a].position, @antennas[b].position, @units)
}

// Degrees that were headed x and y make a network of next to no size, with every distance 0.
pub fn Network.may_be_misread_degrees(self) -> Bool {
  @units == :meters
    and not @antennas.is_empty()
    and @antennas.all(
      antenna => antenna.position.east.abs() <= 360.0 and antenna.position.north.abs() <= 360.0
    )
}

// Each link counts once, whether one of its ends lists it, both do or it's within a tower.
pub fn Network.link_count(self) -> Int { @neighbors.sum(around => around.size) / 2 }

// Names are compared by this, so that a list may write "mill-1" for "Mill-1".
pub fn name_key(name: Str) -> Text { unicode.name_key(name) }

pub spec fn has_unique_names(antennas: [Antenna]) -> Bool {
  every later in 0..antennas.size {
    every earlier in 0..later {
      name_key(antennas[earlier].name) != name_key(antennas[later].name)
    }
  }
}

// The keys are those of `name_key`.
pub fn Network.ids_by_name(self) -> Map<Text, AntennaId> {
  claim every key, id in result { id < @antennas.size and key == name_key(@antennas[id].name) }
  claim every antenna in @antennas { result.has(name_key(antenna.name)) }

  var ids = Map<Text, AntennaId>()
  for id, antenna in @antennas { ids[name_key(antenna.name)] = id }
  ids
}

// All the antennas on this one's tower, including itself.
pub fn Network.tower_of(self, antenna: AntennaId) -> List<AntennaId> {
  require antenna < @antennas.size
  claim every id: AntennaId {
    result.has(id)
      == (id < @antennas.size
        and name_key(@antennas[id].tower) == name_key(@antennas[antenna].tower))
  }

  tower = name_key(@antennas[antenna].tower)
  var found = List<AntennaId>()
  for id, other in @antennas {
    if name_key(other.tower) == tower { found.push(id) }
  }

  found
}

// A link within a tower needs no list, so it's never one-way.
pub fn Network.is_one_way(self, a: AntennaId, b: AntennaId) -> Bool {
  @listed_by(a).has(b) != @listed_by(b).has(a) and not share_a_tower(@antennas, a, b)
}
