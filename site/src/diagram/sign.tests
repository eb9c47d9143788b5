test "antennas that face the same way are fanned out around it" {
  expect facings_for([10.0, 250.0, 130.0]) == [10.0, 250.0, 130.0]
  expect facings_for([90.0, 270.0, 90.0, 270.0]) == [45.0, 225.0, 135.0, 315.0]
  expect facings_for([0.0, 0.0, 0.0]) == [240.0, 0.0, 120.0]
}

type Heading = Int where 0 <= it < 360
type Headings = List<Heading> where 1 <= it.size <= 60

test "a sign's badges are within its radius, and its name is within its reach" (
  headings: Headings,
) {
  facings = facings_for(headings.map(heading => F64(heading)))
  mast = Point { x: 0.0, y: 0.0 }
  drawn = Sign(0, "T", mast, List.filled_by(facings.size, id => id), facings)
  expect drawn.badges.all(badge => mast.distance_to(badge.offset) + badge_radius <= drawn.radius)
  expect drawn.baseline() + name_descent <= reach_with_name(drawn.radius)
}
