import ../formats/draft

fn layout_of(table: Str) -> Layout { Layout(draft.read(table, "").network) }

test "north is up, and the ground goes to the nearest mast's antenna that faces it" {
  layout = layout_of("name,x,y,bearing\nN,0,0,0\nE,0,0,120\nW,0,0,240\nFar,0,1000,")
  expect layout.mast_of(3).at == Point { x: 0.0, y: -1000.0 } and layout.spacing == 1000.0
  points = [(0.0, -490.0), (0.0, -510.0), (300.0, 0.0), (-10.0, 300.0), (0.0, 900.0)]
  expect points.map(((x, y)) => layout.antenna_at(Point { x, y }, "")) == [0, 3, 1, 2, none]
}

test "a tower's antennas share a mast, unless they're far apart" {
  layout = layout_of("name,x,y,tower\nA,0,0,T\nB,20,5,T\nC,900,0,T\nD,0,0,Other")
  expect layout.masts.map(mast => mast.antennas) == [[0, 1, 3], [2]]
}

test "a tower's name ignores case" {
  network = draft.read("name,x,y,tower\nA,0,0,Mill\nB,20,5,MILL\nC,40,0,Mills", "").network
  expect network.tower_of(1) == [0, 1]
  expect Layout(network).masts.map(mast => mast.antennas) == [[0, 1], [2]]
}

test "a network stays in one piece across the date line" {
  layout = layout_of("A,0,179.995\nB,0,-179.995")
  expect layout.mast_of(1).at.x.is_near(1112.0, 0.5)
}

test "there's no hole between two close pairs of masts" {
  layout = layout_of("name,x,y\nA,0,0\nB,0,400\nC,1500,0\nD,1500,400")
  expect layout.antenna_at(Point { x: 740.0, y: 0.0 }, "") == 0
}

test "each layer shares out the ground among its own masts" {
  layout = layout_of("name,x,y,layer\nA,0,0,a\nB,400,0,b\nC,1000,0,a")
  point = Point { x: 400.0, y: 0.0 }
  expect layout.antenna_at(point, "a") == 0 and layout.antenna_at(point, "b") == 1
  expect layout.mast_of(0).gap_meters == 1000.0
}

test "a tower stands at one point on every layer, and its layers don't crowd each other" {
  layout = layout_of("name,x,y,bearing,tower,layer\nA,0,0,90,T,a\nB,20,5,90,T,b\nC,0,0,90,U,c")
  expect layout.masts.map(mast => (mast.name, mast.at.x)) == [("T", 0.0), ("T", 0.0), ("U", 0.0)]
  expect layout.patches.all(patch => patch.facing == 90.0)
}
