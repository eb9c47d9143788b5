import ./sketch { on_layers, row_of }

test "a link counts at both ends, however many times it's listed" {
  network = row_of([none, none, none], [(0, 1), (2, 1), (1, 2), (1, 2), (0, 0)])
  expect network.neighbors.map(around => around.keys().sorted()) == [[1], [0, 2], [1]]
  expect network.link_count() == 2
}

test "two hops are followed against the direction of the lists, and a third isn't" {
  network = row_of([none, none, none, none], [(1, 0), (2, 1), (3, 2)])
  expect network.within_two_hops(0).keys().sorted() == [1, 2]
}

test "a link to an outside antenna keeps its own layer of a tower from being unlinked" {
  row = on_layers(row_of([none, none], [each((0, 2), (2, 0))], outside_count: 1), ["a", "b"])
  network = Network(:meters, row.antennas.map(it => Antenna { ..it, tower: "T" }), row.outside)
  expect not network.is_unlinked(0) and network.is_unlinked(1)
}

test "the layers keep the order that was noted, without those that have gone, and new ones follow" {
  antennas = on_layers(row_of([none, none, none], []), ["New", "B", "A"]).antennas
  network = Network(:meters, antennas, [], layer_order: ["a", "gone", "b"])
  expect network.layer_names().values() == ["A", "B", "New"]
  expect row_of([none], []).layer_names().is_empty()
}
