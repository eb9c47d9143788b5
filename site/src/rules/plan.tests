import ./pool { Span, lte_pool }
import ./sketch { on_layers, row_of }

test "an antenna that ends up with the code that it began with hasn't changed" {
  var plan = Plan(row_of([1, 2, 3, none, none], []), lte_pool)
  plan.assign(3, 0)
  plan.assign(0, 9)
  plan.assign(1, 9)
  plan.assign(1, 2)
  plan.assign(2, 9)
  plan.revert(2)
  expect plan.changes()
    == [Change { antenna: 0, before: 1, after: 9 }, Change { antenna: 3, before: none, after: 0 }]
}

test "blanks are filled in turn, until the free codes run out" {
  pool = Pool { range: Span { first: 0, last: 3 }, reserved: [Span { first: 0, last: 0 }] }
  var plan = Plan(row_of([2, none, none, none, none], [(1, 0), (2, 0), (3, 0)]), pool)
  plan.fill_blanks([0, 1, 2, 3])
  expect plan.codes == [2, 1, 3, none, none]
}

test "a fill takes the farthest code, and counts the one that it has just given out" {
  pool = Pool { range: Span { first: 0, last: 1 } }
  var plan = Plan(row_of([none, none, none, 0, 1], []), pool)
  plan.fill_blanks([0, 1, 0])
  expect plan.codes == [1, 0, none, 0, 1]
}

test "a change is carried over by name, unless its antenna has gone or been recoded" {
  var earlier = Plan(row_of([1, 2, 3], []), lte_pool)
  for id in 0..3 { earlier.assign(id, 10 + id) }
  var plan = Plan(Network(:meters, row_of([1, 5], []).antennas.reversed(), []), lte_pool)
  plan.carry_over(earlier)
  expect plan.codes == [5, 10]
}

test "a change is dropped if its antenna moves between layers, but not if layers come or go" {
  (before, after, is_kept) =
    each(("a", "b", false), ("a", "A", true), ("", "b", true), ("a", "", true))
  var earlier = Plan(on_layers(row_of([1], []), [before]), lte_pool)
  earlier.assign(0, 2)
  var plan = Plan(on_layers(row_of([1], []), [after]), lte_pool)
  plan.carry_over(earlier)
  expect plan.codes[0] == if is_kept { 2 } else { 1 }
}
