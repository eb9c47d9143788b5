import ./pool { lte_pool }
import ./sketch { row_of }

test "each antenna is given the worst that can be said of it" {
  var plan = Plan(
    row_of([1, 1, 1, 2, none, 2, none, 3, 4], [(0, 1), (2, 1), (3, 4), (5, 4), (7, 8)]),
    lte_pool,
  )
  plan.assign(7, 5)
  flags = Flags.of(plan)
  expect List.filled_by(9, id => flags.state_of(plan, id)) == [
    :collision, :collision, :collision, :confusion, :confused, :confusion, :blank, :changed, :fine,
  ]
  expect flags.is_confused(1) and not flags.is_confused(0)
}
