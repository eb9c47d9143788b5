import ./pool { Pool, Span }
import ./sketch { row_of }

const five_codes = Pool {
  range: Span { first: 1, last: 5 },
  reserved: [Span { first: 4, last: 4 }],
}

test "each code gets its strongest reason" {
  plan = Plan(
    row_of([5, 1, 1, 2, 4, 3, 9], [(1, 0), (2, 1), (3, 1), (4, 0), (5, 3), (6, 0)]),
    five_codes,
  )
  expect standings(plan, 0).values() == [:on_neighbor, :two_hops_away, :free, :reserved, :free]
}

type Few = Int where 0 <= it <= 5

test "the free codes are the suggested ones" (
  codes: [Few?; 6],
  links: List<(Few, Few)>,
  antenna: Few,
) {
  plan = Plan(
    row_of(codes.map(code => Code.of(try code)), links.map(link => (Size(link.0), Size(link.1)))),
    five_codes,
  )
  free = standings(plan, antenna).filter((_, standing) => standing == :free).keys()
  expect free == plan.suggest(antenna).map(offer => offer.code).sorted()
}
