import ./pool { Span }
import ./sketch { on_layers, row_of }

const eight_codes = Pool {
  range: Span { first: 0, last: 7 },
  reserved: [Span { first: 6, last: 6 }],
}

test "unused codes come first, and then those whose nearest user is farthest" {
  codes: Codes = [none, 0, 1, 2, 3, 4, 2]
  network = row_of(codes, [(1, 0), (2, 1), (3, 2)])
  expect suggest(network, codes, eight_codes, 0) == [
    Suggestion { code: 5, reuse: none },
    Suggestion { code: 7, reuse: none },
    Suggestion { code: 4, reuse: Reuse { antenna: 5, meters: 5000 } },
    Suggestion { code: 3, reuse: Reuse { antenna: 4, meters: 4000 } },
    Suggestion { code: 2, reuse: Reuse { antenna: 3, meters: 3000 } },
  ]
}

test "an antenna isn't its own nearest reuse" {
  codes: Codes = [0, none, 0]
  offers = suggest(row_of(codes, []), codes, eight_codes, 0)
  expect offers.last() == Suggestion { code: 0, reuse: Reuse { antenna: 2, meters: 2000 } }
}

test "nothing is suggested once every code is reserved or nearby" {
  codes: Codes = [none, 5, 7]
  pool = Pool { ..eight_codes, range: Span { first: 5, last: 7 } }
  expect suggest(row_of(codes, [(1, 0), (1, 2)]), codes, pool, 0).is_empty()
}

test "of two codes whose nearest users are equally far, the lower comes first" {
  codes: Codes = each([3, 1, none, 0, 2], [2, 0, none, 1, 3])
  pool = Pool { range: Span { first: 0, last: 3 } }
  expect suggest(row_of(codes, []), codes, pool, 2).map(offer => offer.code) == [2, 3, 0, 1]
}

test "a code isn't suggested through one outside antenna, but is through two" {
  codes: Codes = [none, 0, 1]
  network = row_of(codes, [(3, 0), (3, 1), (3, 4), (4, 2)], outside_count: 2)
  pool = Pool { range: Span { first: 0, last: 1 } }
  expect suggest(network, codes, pool, 0).map(offer => offer.code) == [1]
}

test "only the layer's own codes count, though the hops to them are through another" {
  codes: Codes = [none, 0, 1, 2, 2]
  network = on_layers(row_of(codes, [(0, 1), (1, 2), (0, 3)]), ["a", "b", "a", "b", "a"])
  expect suggest(network, codes, Pool { range: Span { first: 0, last: 2 } }, 0) == [
    Suggestion { code: 0, reuse: none },
    Suggestion { code: 2, reuse: Reuse { antenna: 4, meters: 4000 } },
  ]
}
