// The antennas as they were pasted, and which of them are neighbors.
import json { Json }
import unicode
import ./pool { Code }
import ./position { Position, Units, meters_between }
import ./towers { TowerKey, find_towers, is_on, name_towers }

// An antenna is known by its place in the network's list. The outside ones come after the rest.
pub type AntennaId = Size

// A layer is known by the `name_key` of its name. A network with no layers has just the empty key.
pub type LayerKey = Text

// Degrees clockwise from north.
pub type Bearing = F64 where 0.0 <= it <= 360.0

// `code` is the one that it has on the air today, and `listed` is its own neighbor list. `layer` is
// its frequency layer, and is empty in a network that has none. `tower` is just what its row says,
// which may be nothing. The Network knows which tower it's on.
pub data Antenna {
  name: Text,
  tower: Text,
  layer: Text = "",
  position: Position,
  bearing: Bearing? = none,
  code: Code? = none,
  listed: List<AntennaId> = [],
}

// One that the lists name, but that has no row. It counts as a hop, and its own code isn't known.
pub data OutsideAntenna { name: Text, listed: List<AntennaId> = [] }

Antenna is Json
OutsideAntenna is Json

pub spec fn are_neighbors(network: Network, a: AntennaId, b: AntennaId) -> Bool {
  are_linked(network.antennas, network.outside, network.towers, a, b)
}

// Two antennas are neighbors if either one lists the other, or they're on one tower.
spec fn are_linked(
  antennas: [Antenna],
  outside: [OutsideAntenna],
  towers: [TowerKey],
  a: AntennaId,
  b: AntennaId,
) -> Bool {
  a < antennas.size + outside.size
    and b < antennas.size + outside.size
    and a != b
    and (lists(antennas, outside, a, b)
      or lists(antennas, outside, b, a)
      or (a < towers.size and b < towers.size and towers[a] == towers[b]))
}

spec fn lists(antennas: [Antenna], outside: [OutsideAntenna], a: AntennaId, b: AntennaId) -> Bool {
  if a < antennas.size {
    antennas[a].listed.has(b)
  } else {
    a - antennas.size < outside.size and outside[a - antennas.size].listed.has(b)
  }
}

// `towers` and `layers` have the keys of each antenna's tower and layer. `tower_names` is only for
// showing, and never says who shares a tower. `neighbors` has a set for each id, including the
// outside antennas'. `layer_order` is empty unless a tower has been added, after which the rows no
// longer give the order that the layers were pasted in.
pub type Network {
  pub readonly units: Units,
  pub readonly antennas: List<Antenna>,
  pub readonly outside: List<OutsideAntenna>,
  pub readonly layer_order: List<LayerKey>,
  pub readonly towers: List<TowerKey>,
  pub readonly tower_names: List<Text>,
  pub readonly layers: List<LayerKey>,
  pub readonly neighbors: List<Set<AntennaId>>,
}
  claim @towers.size == @antennas.size and @tower_names.size == @antennas.size
  claim every id, antenna in @antennas { is_on(@antennas, antenna, @towers[id]) }
  claim @layers.size == @antennas.size
  claim every id, antenna in @antennas { @layers[id] == name_key(antenna.layer) }
  claim @neighbors.size == @antennas.size + @outside.size
  claim every a in 0..@neighbors.size {
    every b: AntennaId {
      @neighbors[a].has(b) == are_linked(@antennas, @outside, @towers, a, b)
    }
  }

pub fn Network.new(
  units: Units,
  take antennas: List<Antenna>,
  take outside: List<OutsideAntenna>,
  take layer_order: List<LayerKey> = [],
) -> Network {
  claim result.units == units
    and identical(result.antennas, antennas)
    and identical(result.outside, outside)
    and result.layer_order == layer_order

  (towers, tower_names) = (find_towers(antennas), name_towers(antennas))
  layers = antennas.map(antenna => name_key(antenna.layer))
  neighbors =
    both_ways(lists_with_towers(antennas, towers) + outside.map(antenna => antenna.listed))
  Network { units, antennas, outside, layer_order, towers, tower_names, layers, neighbors }
}

// Each antenna's own list, and then those before it on its tower.
fn lists_with_towers(antennas: [Antenna], towers: [TowerKey]) -> List<List<AntennaId>> {
  require towers.size == antennas.size
  claim result.size == antennas.size
  claim every a in 0..antennas.size {
    every b: AntennaId {
      result[a].has(b) == (antennas[a].listed.has(b) or (b < a and towers[b] == towers[a]))
    }
  }

  var listed = List<List<AntennaId>>(), on_tower = Map<TowerKey, List<AntennaId>>()
  for id, antenna in antennas {
    invariant every tower: TowerKey {
      every b: AntennaId {
        (on_tower.get(tower) is some(ids) and ids.has(b)) == (b < id and towers[b] == tower)
      }
    }

    edit earlier = on_tower.get_or_insert(towers[id], [])
    listed.push(antenna.listed + earlier)
    earlier.push(id)
  }

  listed
}

fn both_ways(listed: [List<AntennaId>]) -> List<Set<AntennaId>> {
  claim result.size == listed.size
  claim every x in 0..listed.size {
    every y: AntennaId {
      result[x].has(y) == (y < listed.size and x != y and (listed[x].has(y) or listed[y].has(x)))
    }
  }

  var neighbors = List.filled(listed.size, Set<AntennaId>())
  for a, list in listed {
    // The links so far are those in the lists before this antenna's.
    invariant every x in 0..listed.size {
      every y: AntennaId {
        neighbors[x].has(y)
          == (y < listed.size
            and x != y
            and (x < a and listed[x].has(y) or y < a and listed[y].has(x)))
      }
    }

    spec before = neighbors
    for at, b in list {
      // To those, this loop has added both ends of each link that it has passed.
      invariant every x in 0..listed.size {
        every y: AntennaId {
          neighbors[x].has(y)
            == (before[x].has(y)
              or y < listed.size
                and x != y
                and (x == a and list[..at].has(y) or y == a and list[..at].has(x)))
        }
      }

      if b == a or b >= listed.size { continue }
      neighbors[a].add(b)
      neighbors[b].add(a)
    }
  }

  neighbors
}

pub fn Antenna.names_a_tower(self) -> Bool { not @tower.is_empty() }

pub fn Antenna.has_layer(self) -> Bool { not @layer.is_empty() }

pub fn has_layers(antennas: [Antenna]) -> Bool { antennas.any(antenna => antenna.has_layer()) }

// Either every antenna has a layer or none does. One that lacked it would have its conflicts
// hidden.
pub fn agree_on_layers(antennas: [Antenna]) -> Bool {
  claim result == every a in antennas {
    every b in antennas { a.layer.is_empty() == b.layer.is_empty() }
  }

  not has_layers(antennas) or antennas.all(antenna => antenna.has_layer())
}

// Each layer's name, in pasted order. It's empty if there are no layers.
pub fn Network.layer_names(self) -> Map<LayerKey, Text> {
  var names = Map<LayerKey, Text>()
  for id, antenna in @antennas {
    if antenna.has_layer() { names[@layers[id]] = antenna.layer }
  }

  // Since `layer_order` was noted, a layer may have gone, or a new one come.
  in_order = Set.of(@layer_order + names.keys()).keys()
  Map.of_pairs(in_order.filter_map(layer => (layer, try names.get(layer))))
}

pub fn Network.by_layer(self, antennas: [AntennaId]) -> Map<LayerKey, List<AntennaId>> {
  var groups = Map<LayerKey, List<AntennaId>>()
  for id in antennas { groups.get_or_insert(@layers[id], []).push(id) }
  groups
}

// An outside antenna isn't on any layer.
pub fn Network.is_on_layer(self, id: AntennaId, layer: Str) -> Bool {
  not @is_outside(id) and @layers[id] == layer
}

pub fn Network.is_outside(self, id: AntennaId) -> Bool { id >= @antennas.size }

pub fn Network.name_of(self, id: AntennaId) -> Text {
  if @is_outside(id) { @outside[id - @antennas.size].name } else { @antennas[id].name }
}

pub fn Network.listed_by(self, id: AntennaId) -> [AntennaId] {
  if @is_outside(id) { @outside[id - @antennas.size].listed } else { @antennas[id].listed }
}

// The antennas whose codes this one mustn't share: its neighbors, and theirs.
pub fn Network.within_two_hops(self, antenna: AntennaId) -> Set<AntennaId> {
  require antenna < @antennas.size
  claim every other: AntennaId {
    result.has(other) == is_within_two_hops(self, antenna, other)
  }

  var found = Set<AntennaId>()
  around = @neighbors[antenna].keys()
  for at, neighbor in around {
    invariant every other: AntennaId {
      found.has(other)
        == any via in around[..at] { other == via or are_neighbors(self, via, other) }
    }

    found.add(neighbor)
    found.add_all(@neighbors[neighbor])
  }

  found.swap_remove(antenna)
  found
}

pub spec fn is_within_two_hops(network: Network, a: AntennaId, b: AntennaId) -> Bool {
  a != b
    and (are_neighbors(network, a, b) or any via in 0..network.neighbors.size {
      are_neighbors(network, a, via) and are_neighbors(network, via, b)
    })
}

pub fn Network.meters_apart(self, a: AntennaId, b: AntennaId) -> Int {
  meters_between(@antennas[a].position, @antennas[b].position, @units)
}

// Degrees that were headed x and y make a network of next to no size, with every distance 0.
pub fn Network.may_be_misread_degrees(self) -> Bool {
  @units == :meters
    and not @antennas.is_empty()
    and @antennas.all(
      antenna => antenna.position.east.abs() <= 360.0 and antenna.position.north.abs() <= 360.0
    )
}

// Each link counts once, whether one of its ends lists it, both do or it's within a tower.
pub fn Network.link_count(self) -> Int { @neighbors.sum(around => around.size) / 2 }

// Names are compared by this, so that a list may write "mill-1" for "Mill-1".
pub fn name_key(name: Str) -> Text { unicode.name_key(name) }

pub spec fn has_unique_names(antennas: [Antenna]) -> Bool {
  every later in 0..antennas.size {
    every earlier in 0..later {
      name_key(antennas[earlier].name) != name_key(antennas[later].name)
    }
  }
}

// The keys are those of `name_key`.
pub fn ids_by_name(antennas: [Antenna]) -> Map<Text, AntennaId> {
  claim every key, id in result { id < antennas.size and key == name_key(antennas[id].name) }
  claim every antenna in antennas { result.has(name_key(antenna.name)) }

  var ids = Map<Text, AntennaId>()
  for id, antenna in antennas { ids[name_key(antenna.name)] = id }
  ids
}

// All the antennas on this one's tower, including itself.
pub fn Network.tower_of(self, antenna: AntennaId) -> List<AntennaId> {
  require antenna < @antennas.size
  claim every id: AntennaId {
    result.has(id) == (id < @antennas.size and @towers[id] == @towers[antenna])
  }

  var found = List<AntennaId>()
  for id, tower in @towers {
    if tower == @towers[antenna] { found.push(id) }
  }

  found
}

// An outside antenna has no tower.
pub fn Network.share_a_tower(self, a: AntennaId, b: AntennaId) -> Bool {
  not @is_outside(a) and not @is_outside(b) and @towers[a] == @towers[b]
}

// Whether no list links any antenna on this one's tower and layer to another tower, or to an
// outside antenna. The far end can be on any layer.
pub fn Network.is_unlinked(self, antenna: AntennaId) -> Bool {
  require antenna < @antennas.size
  claim result == every own in 0..@antennas.size {
    not (@towers[own] == @towers[antenna]
      and @layers[own] == @layers[antenna]
      and is_listed_off_tower(self, own))
  }

  for own, tower in @towers {
    if tower == @towers[antenna]
        and @layers[own] == @layers[antenna]
        and @has_neighbor_off_tower(own) {
      return false
    }
  }

  true
}

fn Network.has_neighbor_off_tower(self, antenna: AntennaId) -> Bool {
  require antenna < @antennas.size
  claim result == is_listed_off_tower(self, antenna)

  @neighbors[antenna].keys().any(other => not @share_a_tower(antenna, other))
}

spec fn is_listed_off_tower(network: Network, antenna: AntennaId) -> Bool {
  antenna < network.antennas.size and any other in 0..network.neighbors.size {
    (lists(network.antennas, network.outside, antenna, other)
        or lists(network.antennas, network.outside, other, antenna))
      and (other >= network.antennas.size or network.towers[other] != network.towers[antenna])
  }
}

// A link within a tower needs no list, so it's never one-way.
pub fn Network.is_one_way(self, a: AntennaId, b: AntennaId) -> Bool {
  @listed_by(a).has(b) != @listed_by(b).has(a) and not @share_a_tower(a, b)
}
