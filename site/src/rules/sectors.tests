import ./network { Antenna }
import ./plan { Plan }
import ./pool { Span }
import ./position { Position }

// One tower, from each antenna's layer, bearing and code. The pool is 0-9.
fn tower_with(rows: [(Str, Bearing?, Code?)]) -> Plan {
  antennas = List.filled_by(rows.size, id => Antenna {
    name: "A{id}",
    tower: "T",
    position: Position { east: 0.0, north: 0.0 },
    layer: rows[id].0,
    bearing: rows[id].1,
    code: rows[id].2,
  })

  Plan(Network(:meters, antennas, []), Pool { range: Span { first: 0, last: 9 } })
}

fn filled(rows: [(Str, Bearing?, Code?)]) -> Codes {
  var plan = tower_with(rows)
  plan.fill_blanks(plan.network.tower_of(0))
  plan.codes
}

test "north is one bearing, however it's written" {
  expect filled([("a", each(0.0, -0.0, 360.0), 7), ("b", each(0.0, -0.0, 360.0), none)]) == [7, 7]
}

test "the sector's rows that are blank, or on the blank's own layer, are passed over" {
  expect filled([("a", 0.0, 3), ("A", 0.0, none), ("b", 0.0, none), ("c", 0.0, 7)]) == [3, 7, 3, 7]
}

test "two blanks on one layer of a sector don't both get its code" {
  expect filled([("a", 0.0, 7), ("b", 0.0, none), ("b", 0.0, none)]) == [7, 7, 0]
}

test "if the sector's code is outside the pool, the best is given, and not a later row's" {
  expect filled([("a", 0.0, 10), ("b", 0.0, 7), ("c", 0.0, none)]) == [10, 7, 0]
}

test "an earlier blank can take the code that a later one's sector has" {
  expect filled([("a", 120.0, 0), ("b", 0.0, none), ("b", 120.0, none)]) == [0, 0, 1]
}
