// The antennas as they were pasted, and which of them are neighbors.
import json { Json }
import unicode
import ./pool { Code }
import ./position { Position, Units, meters_between }

// An antenna is known by its place in the network's list.
pub type AntennaId = Size

// Degrees clockwise from north.
pub type Bearing = F64 where 0.0 <= it <= 360.0

// `code` is the one that it has on the air today, and `listed` is its own neighbor list.
pub data Antenna {
  name: Text,
  tower: Text,
  position: Position,
  bearing: Bearing? = none,
  code: Code? = none,
  listed: List<AntennaId> = [],
}

Antenna is Json

// Two antennas are neighbors if either one lists the other.
pub spec fn are_neighbors(antennas: [Antenna], a: AntennaId, b: AntennaId) -> Bool {
  a < antennas.size
    and b < antennas.size
    and a != b
    and (antennas[a].listed.has(b) or antennas[b].listed.has(a))
}

pub type Network {
  pub readonly units: Units,
  pub readonly antennas: List<Antenna>,
  pub readonly neighbors: List<Set<AntennaId>>,
}
  claim @neighbors.size == @antennas.size
  claim every a in 0..@antennas.size {
    every b: AntennaId { @neighbors[a].has(b) == are_neighbors(@antennas, a, b) }
  }

pub fn Network.new(units: Units, take antennas: List<Antenna>) -> Network {
  claim result.units == units and identical(result.antennas, antennas)

  var neighbors = List.filled(antennas.size, Set<AntennaId>())
  for a, antenna in antennas {
    // The links so far are those in the lists before this antenna's.
    invariant every x in 0..antennas.size {
      every y: AntennaId {
        neighbors[x].has(y)
          == (y < antennas.size
            and x != y
            and (x < a and antennas[x].listed.has(y) or y < a and antennas[y].listed.has(x)))
      }
    }

    spec before = neighbors
    for at, b in antenna.listed {
      // To those, this loop has added both ends of each link that it has passed.
      invariant every x in 0..antennas.size {
        every y: AntennaId {
          neighbors[x].has(y)
            == (before[x].has(y)
              or y < antennas.size
                and x != y
                and (x == a and antenna.listed[..at].has(y)
                  or y == a and antenna.listed[..at].has(x)))
        }
      }

      if b == a or b >= antennas.size { continue }
      neighbors[a].add(b)
      neighbors[b].add(a)
    }
  }

  Network { units, antennas, neighbors }
}

// The antennas whose codes this one mustn't share: its neighbors, and theirs.
pub fn Network.within_two_hops(self, antenna: AntennaId) -> Set<AntennaId> {
  require antenna < @antennas.size
  claim every other: AntennaId {
    result.has(other) == is_within_two_hops(@antennas, antenna, other)
  }

  var found = Set<AntennaId>()
  around = @neighbors[antenna].keys()
  for at, neighbor in around {
    invariant every other: AntennaId {
      found.has(other)
        == any via in around[..at] { other == via or are_neighbors(@antennas, via, other) }
    }

    found.add(neighbor)
    found.add_all(@neighbors[neighbor])
  }

  found.swap_remove(antenna)
  found
}

pub spec fn is_within_two_hops(antennas: [Antenna], a: AntennaId, b: AntennaId) -> Bool {
  a != b
    and (are_neighbors(antennas, a, b) or any via in 0..antennas.size {
      are_neighbors(antennas, a, via) and are_neighbors(antennas, via, b)
    })
}

pub fn Network.meters_apart(self, a: AntennaId, b: AntennaId) -> Int {
  meters_between(@antennas[a].position, @antennas[b].position, @units)
}

// Degrees that were headed x and y make a network of next to no size, with every distance 0.
pub fn Network.may_be_misread_degrees(self) -> Bool {
  @units == :meters
    and not @antennas.is_empty()
    and @antennas.all(
      antenna => antenna.position.east.abs() <= 360.0 and antenna.position.north.abs() <= 360.0
    )
}

// Each link counts once, whether one of its ends lists it or both do.
pub fn Network.link_count(self) -> Int { @neighbors.sum(around => around.size) / 2 }

// Names are compared by this, so that a list may write "mill-1" for "Mill-1".
pub fn name_key(name: Str) -> Text { unicode.name_key(name) }

pub spec fn has_unique_names(antennas: [Antenna]) -> Bool {
  every later in 0..antennas.size {
    every earlier in 0..later {
      name_key(antennas[earlier].name) != name_key(antennas[later].name)
    }
  }
}

// The keys are those of `name_key`.
pub fn Network.ids_by_name(self) -> Map<Text, AntennaId> {
  claim every key, id in result { id < @antennas.size and key == name_key(@antennas[id].name) }
  claim every antenna in @antennas { result.has(name_key(antenna.name)) }

  var ids = Map<Text, AntennaId>()
  for id, antenna in @antennas { ids[name_key(antenna.name)] = id }
  ids
}

// All the antennas on this one's tower, including itself.
pub fn Network.tower_of(self, antenna: AntennaId) -> List<AntennaId> {
  require antenna < @antennas.size
  claim every id: AntennaId {
    result.has(id)
      == (id < @antennas.size
        and name_key(@antennas[id].tower) == name_key(@antennas[antenna].tower))
  }

  tower = name_key(@antennas[antenna].tower)
  var found = List<AntennaId>()
  for id, other in @antennas {
    if name_key(other.tower) == tower { found.push(id) }
  }

  found
}

pub fn Network.is_listed_both_ways(self, a: AntennaId, b: AntennaId) -> Bool {
  @antennas[a].listed.has(b) and @antennas[b].listed.has(a)
}
