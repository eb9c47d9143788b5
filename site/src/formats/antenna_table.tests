const mill = Antenna {
  name: "Mill-1",
  tower: "Mill",
  position: Position { east: -1.25, north: 52.5 },
  bearing: 120.0,
  code: 7,
}

fn complaints(text: Str) -> List<Text> {
  read(text).findings.problems.map(problem => "{problem.line}: {problem.message}")
}

test "a row is read whatever separates its cells, with or without a header" {
  text = each(
    "Mill-1, 52.5, -1.25, 7, 120, Mill",
    "Mill-1   52.5  -1.25 7 120 Mill\r",
    "\u{feff}Site\tPCI\tCell_Name\tLon\tLat\tAzimuth (deg)\r\nMill\t7\tMill-1\t-1.25\t52.5\t120\r\n",
    "# Exported today\n\nname;lat;long;code;az;tower\n\"Mill-1\";52,5;-1,25;7;120;Mill;;",
  )
  findings = TableFindings { lacks_header: text.starts_with("Mill-1") }
  expect read(text) == AntennaTable { antennas: [mill], findings }
}

test "x and y are meters, and columns that mean nothing here are named" {
  table = read("cell id,cell name,y,x,vendor\n41,A,2000,500,Acme")
  expect table.units == :meters and table.findings.unused_columns == ["cell id", "vendor"]
  expect table.antennas
    == [Antenna { name: "A", tower: "", position: Position { east: 500.0, north: 2000.0 } }]
}

test "0 is a code, while a blank isn't" {
  expect read("A,1,1,0\nB,1,2,\nC,1,1,?\nD,1,2").antennas.map(antenna => antenna.code)
    == [0, none, none, none]
}

test "each bad row is reported, by its line" {
  rows =
    "A,1,1\n\na,2,2\nB,91,1\nC,1\nD,1,1,1008\nE,1,1,1,361\n,1,1\nF,nan,1\n\"G,1,1\nH,1,5,2,5,3,0,T"
  expect complaints(rows) == [
    "3: “a” is already on line 1.",
    "4: The latitude “91” isn't a number from -90 to 90.",
    "5: The longitude is missing.",
    "6: The code “1008” isn't a whole number from 0 to 1007.",
    "7: The bearing “361” isn't a number from 0 to 360.",
    "8: The antenna has no name.",
    "9: The latitude “nan” isn't a number from -90 to 90.",
    "10: A quotation mark is out of place.",
    "11: There are 8 cells, but only 6 columns.",
  ]
}

test "a header needs a name and both coordinates" {
  table = read("{each("name,lat,code", "lat,lon,code", "name,lat,x")}\nA,1,1")
  expect table.antennas.is_empty() and table.findings.problems.map(problem => problem.line) == [1]
}

test "a written table reads back" (
  east: i32,
  north: i32,
  code: Code?,
  bearing: Bearing?,
  units: Units,
) {
  position = Position { east: F64(east) / 3.0e7, north: F64(north) / 7.0e7 }
  layer = each("", "L800", "# 3,5 \"GHz\"; low")
  antenna = Antenna { name: "Old Mill 1", tower: "Mill, \"old\"", position, code, bearing, layer }
  expect read(write([antenna], units)) == AntennaTable { units, antennas: [antenna] }
}

test "any text is read without a panic" (text: Text) {
  expect read(text).antennas.all(antenna => can_have_a_row(antenna.name))
}

test "a comma that could be for thousands is refused, and one that can't be is a decimal" {
  table = read("name\tx\ty\nA\t512,345\t0\nB\t512345,678\t12,5")
  expect table.findings.problems.map(problem => problem.line) == [2]
  expect table.antennas[0].position == Position { east: 512345.678, north: 12.5 }
}

test "a column that's headed # doesn't make its header a comment" {
  table = read("#,name,y,x\n1,A,2000,500".replace(",", each(",", "\t")))
  expect table.findings.unused_columns == ["#"]
    and table.antennas.map(antenna => antenna.name) == ["A"]
}

test "between spaces, a bearing doesn't slide into a blank code's place" {
  rows = each("name lat lon code bearing\n", "#\n") + "A 1 1 7 0\nNew 1 2   120\nBare 1 3"
  expect complaints(rows)
    == ["3: With spaces between the cells, an empty one can't be seen. Write - for it."]
}

test "a stray comma doesn't give a new antenna a code, though its last cell is blank" {
  expect complaints("name,lat,lon,tower,pci\nA,1,1,Mill,5\nNew,1,2,Mill St, 12,")
    == ["3: There are 6 cells, but only 5 columns."]
}

type Padding = Size where it <= 2
type Place = Size where it < 5

test "a row with a separator too many is refused, wherever it is and however the table is padded" (
  code: Code?,
  bearing: Bearing?,
  stray: Place,
  padding: Padding,
) {
  separator = each(",", ";", "\t")
  cells: List<Text> = [
    "B",
    "1",
    "2",
    code.map(it => "{it}") else "",
    bearing.map(it => write_number(it)) else "",
  ]
  var split = copy cells
  split.insert(stray + 1, "7")
  rows = [cells, ["C"] + split[1..]].map(row => row.join(separator) + separator.repeat(padding))
  table = read("name,x,y,code,bearing\n".replace(",", separator) + rows.join("\n"))
  expect table.antennas.map(antenna => (antenna.code, antenna.bearing)) == [(code, bearing)]
  expect table.findings.problems.map(problem => problem.line) == [3]
}

test "positions that are headed as kilometers aren't taken for meters" {
  expect complaints("name,x (km),y (km)\nA,500.1,5800.1\nB,500.4,5800.2")
    == ["1: “x (km)” would be read as meters. Convert the column, or correct its heading."]
}

test "a position is read only in the unit that its heading names" {
  (first, second, units) = each(("Easting", "y", Units.meters), ("lat", "Longitude", Units.degrees))
  (note, named) = each(
    ("m", some(Units.meters)),
    ("Metres, UTM 30N", some(Units.meters)),
    ("°", some(Units.degrees)),
    ("decimal degrees", some(Units.degrees)),
    ("WGS84", some(units)),
    ("KM", none),
    ("US survey ft", none),
    ("miles", none),
    ("rad", none),
  )
  header = each("{first} ({note})\t{second}", "{first}\t{second}({note})")
  table = read("name\t{header}\nA\t1\t2")
  expect table.antennas.size == if named == units { 1 } else { 0 }
  expect table.findings.problems.size == 1 - table.antennas.size
}

test "the unit of a column that isn't used doesn't matter" {
  expect complaints("name,lat,lon,x (km),y (km),height (ft)\nA,1,2,3,4,5").is_empty()
}

fn layers_in(text: Str) -> List<Text> { read(text).antennas.map(antenna => antenna.layer) }

test "the layer comes from the first of its headings that the table has" {
  headings = ["Layer", "EARFCN", "NR-ARFCN", "arfcn", "Frequency (MHz)", "band"]
  best = each(0..6)
  cells = headings[best..].reversed().join(",")
  expect layers_in("name,x,y,{cells}\nA,0,0,{cells}") == [headings[best]]
}

test "a layer is spelled as in its first row" {
  expect layers_in("name,x,y,layer\nA,0,0,Été\nB,0,0,l800\nC,0,0,éTÉ\nD,0,0,L800")
    == ["Été", "l800", "Été", "l800"]
}

test "rows with no layer are reported, unless no row has one" {
  blank = each("", ",", ",-", ",\u{a0}")
  rows = "name,x,y,layer\nA,0,0{blank}\n\nB,0,0{blank}"
  expect complaints(rows).is_empty() and layers_in(rows) == ["", ""]
  expect complaints("{rows}\nC,0,0,L800") == [
    "2: “A” has no layer, though other rows have one.",
    "4: “B” has no layer, though other rows have one.",
  ]
}

test "a tower's limit counts every layer, and the antennas that join it by their spot" {
  rows = List.filled_by(60, id => "A{id},{id},0,N/A,L{id % 3}").join("\n")
  sixty = "name,x,y,tower,layer\n{rows}"
  expect complaints(sixty).is_empty()
  expect complaints("{sixty}\nLast,0,0,{each("N/A", "")},{each("L0", "L9")}") == [
    "62: The tower “N/A” has more than 60 antennas. If that name is a stand-in, leave its cells empty.",
  ]
}

// Edit data compares an old save's codes with these, and a save isn't held to the limit.
test "a crowded tower's antennas are read all the same" {
  table = read(List.filled_by(61, id => "A{id},0,0").join("\n"))
  expect table.findings.has_crowded_tower and table.antennas.size == 61
}

test "a distant antenna that has a tower's name isn't counted in its limit" {
  rows = List.filled_by(60, id => "A{id},0,0,101").join("\n")
  expect complaints("name,x,y,tower\n{rows}\n101,40000,0,").is_empty()
}
