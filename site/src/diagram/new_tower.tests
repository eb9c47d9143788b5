import ../formats/draft
import ../formats/neighbor_lists

const middle = Position { east: 0.0, north: 0.0 }

test "each new antenna lists those that it faces but not its own tower, and old lists are kept" {
  table = "name,x,y\nN,0,1000\nSE,866,-500\nSW,-866,-500\nFar,0,2000"
  network = added_to(draft.read(table, "Far: N").network, middle, "")
  expect neighbor_lists.write(network).lines() == ["New-1: N", "New-2: SE", "New-3: SW", "Far: N"]
  expect network.neighbors[0].keys().sorted() == [1, 2, 3]
}

test "a new tower's name isn't one that's in use" {
  network = draft.read("name,x,y,tower\nnew-2,0,900,T\nB,900,0,New2", "").network
  expect added_to(network, middle, "").antennas[0].name == "New3-1"
}

test "a new tower leaves outside antennas their links, and their names" {
  network =
    added_to(draft.read("name,x,y\nA,0,900", "A: Far\nFar: new-3\nnew-3: A").network, middle, "")
  expect network.antennas[0].name == "New2-1"
  expect neighbor_lists.write(network).lines().filter(line => not line.starts_with("New2"))
    == ["A: Far", "Far: new-3", "new-3: A"]
}

test "a new tower's guesses pass over another layer, even one at its own spot" {
  table = "name,x,y,layer\nHere,0,0,b\nNear,0,300,b\nN,0,1000,a\nSE,866,-500,a\nSW,-866,-500,a"
  network = added_to(draft.read(table, "").network, middle, "a")
  expect neighbor_lists.write(network).lines() == ["New-1: N", "New-2: SE", "New-3: SW"]
}

test "a new tower takes no antenna from the tower at its position, and lists those there" {
  table = "name,{each("x,y", "lon,lat")},tower\nA,0,0,{each("T", "")}\nB,0,0,"
  before = draft.read(table, "").network
  network = added_to(before, middle, "")
  expect network.towers[3..] == before.towers[..] and network.tower_of(0) == [0, 1, 2]
  expect network.antennas[0].listed == [3, 4] and network.meters_apart(0, 3) == 0
}
