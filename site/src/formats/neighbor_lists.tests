import ../rules/network { Network }
import ../rules/position { Position }
import ./antenna_table { is_usable_name }

const ids: Map<Text, AntennaId> = Map.of_pairs([("a", 0), ("b", 1), ("old mill", 2), ("310:7", 3)])

test "a list is read however it's laid out" {
  text = each(
    "A: B, Old Mill, 310:7",
    "a\tb\told mill\t310:7\t\t",
    "Source,Target\r\nA,B\r\n\"A\",\"Old Mill\"\r\nA;310:7\r\nA,B\r\n",
    "A:B A\n# A: C\nA: Old Mill\nA,310:7\nB:",
    "A B\nA:\tOld Mill, 310:7",
  )
  expect read(text, ids) == NeighborLists { lists: [[1, 2, 3], [], [], []], strangers: [] }
}

test "an unknown name is reported once, and the rest of its line is kept" {
  found = read("A: New Mill, B\nB: new mill", ids)
  expect found.lists == [[1], [], [], []]
  expect found.strangers == [Problem { line: 1, message: "“New Mill” isn't among the antennas." }]
}

test "an unknown antenna's neighbors don't become each other's" {
  found = read("C: A, B", ids)
  expect found.lists == [[], [], [], []] and found.strangers.size == 1
}

test "written lists read back, for any names that the table accepts" (first: Text, second: Text) {
  names: List<Text> = [first.trim(), second.trim()]
  if name_key(first) == name_key(second) { return }
  if names.any(name => not is_usable_name(name) or numbered_lines(name) != [(1, name)]) { return }

  position = Position { east: 0.0, north: 0.0 }
  antennas: List<Antenna> = [
    Antenna { name: names[0], tower: "T", position, listed: [1] },
    Antenna { name: names[1], tower: "T", position, listed: [0] },
  ]
  found = read(write(antennas), Network(:meters, antennas).ids_by_name())
  expect found == NeighborLists { lists: [[1], [0]], strangers: [] }
}

test "a row whose first cell is empty is reported, and links nothing" {
  found = read("A\tB\n\tOld Mill\tB\n,,\n\tB: A", ids)
  expect found.lists == [[1], [0], [], []]
  expect found.strangers == [Problem { line: 2, message: "The first cell names no antenna." }]
}
