import ./sketch { on_layers, row_of }

fn conflicts_in(codes: Codes, links: [(AntennaId, AntennaId)]) -> List<Conflict> {
  find_all(row_of(codes, links), codes).keys()
}

test "neighbors on one code collide, whichever of them lists the other" {
  links: List<(AntennaId, AntennaId)> = each([(0, 1)], [(1, 0)], [(0, 1), (1, 0)])
  expect conflicts_in([7, 7], links) == [:collision(0, 1, 7)]
}

test "two neighbors on one code confuse an antenna, whichever way the links are listed" {
  left: (AntennaId, AntennaId) = each((0, 1), (1, 0))
  right: (AntennaId, AntennaId) = each((1, 2), (2, 1))
  expect conflicts_in([7, 3, 7], [left, right]) == [:confusion(1, 7, "")]
}

test "an antenna with no code can be confused, but antennas with no code don't conflict" {
  expect conflicts_in([7, none, 7], [(0, 1), (1, 2)]) == [:confusion(1, 7, "")]
  expect conflicts_in([none, none, none], [(0, 1), (1, 2)]).is_empty()
}

test "a code can be reused three hops away" {
  expect conflicts_in([7, 1, 2, 7], [(0, 1), (1, 2), (2, 3)]).is_empty()
}

test "an antenna that lists itself, or a neighbor twice, has no conflict" {
  expect conflicts_in([7, 1], [(0, 0), (0, 1), (0, 1), (1, 0)]).is_empty()
}

test "three neighbors on one code are one confusion" {
  codes: Codes = [1, 7, 7, 2, 7]
  network = row_of(codes, [(0, 4), (0, 3), (0, 2), (1, 0)])
  expect find_all(network, codes).map(conflict => conflict.sharers(network, codes)) == [[1, 2, 4]]
}

test "an outside antenna is confused like any other, whichever way its links are listed" {
  left: (AntennaId, AntennaId) = each((0, 3), (3, 0))
  right: (AntennaId, AntennaId) = each((1, 3), (3, 1))
  codes: Codes = [7, 7, 7]
  network = row_of(codes, [left, right, (3, 4), (4, 2)], outside_count: 2)
  expect find_all(network, codes).keys() == [:confusion(3, 7, "")]
  expect Conflict.confusion(3, 7, "").sharers(network, codes) == [0, 1]
}

test "one code on several layers is no conflict" {
  codes: Codes = [7, 7, 7]
  network = row_of(codes, [(0, 1), (0, 2)])
  expect find_all(on_layers(network, ["a", "b", "c"]), codes).is_empty()
  expect find_all(on_layers(network, ["a", "b", "A"]), codes).keys() == [:collision(0, 2, 7)]
}

test "an antenna is confused once for each code and layer, whatever its own layer" {
  codes: Codes = [7, 7, 7, 7, 7]
  network = on_layers(row_of(codes, [(0, 1), (2, 0), (0, 3), (4, 0)]), ["v", "a", "a", "b", "b"])
  found = find_all(network, codes).keys()
  expect found == [:confusion(0, 7, "a"), :confusion(0, 7, "b")]
  expect found.map(conflict => conflict.sharers(network, codes)) == [[1, 2], [3, 4]]
}
