// Works out what's in each column of a pasted table, from its header.
import ../rules/position { Units }

// The headings that each column goes by. If a table has several of them, the earliest here wins.
pub table Column | headings: Str {
  antenna        | "antenna antennaname cellname name cell sector id cellid"
  latitude       | "latitude lat"
  longitude      | "longitude lon lng long"
  x              | "x easting east"
  y              | "y northing north"
  code           | "code pci psc bsic physicalcellid physcellid nrpci"
  bearing        | "bearing azimuth direction az"
  tower          | "tower towername sitename site siteid"
  layer          | "layer earfcn nrarfcn arfcn frequency band"
}

// Where each column is. `unused` has the headings that mean nothing to this page.
pub data Columns { places: Map<Column, Size>, count: Size, unused: List<Text> = [] }

// The order that's assumed when there's no header.
pub const usual_header: List<Text> = [
  "antenna", "latitude", "longitude", "code", "bearing", "tower",
]

pub fn Columns.from_header(cells: [Text]) -> Columns {
  keys = cells.map(heading_key)
  var places = Map<Column, Size>()
  for column in Column.all {
    found =
      column.headings.words().list().filter_map(heading => keys.find_where(key => key == heading))
    if found.first() is some(place) { places[column] = place }
  }

  var unused = List<Text>()
  for place, cell in cells {
    if not cell.is_empty() and not places.values().has(place) { unused.push(cell) }
  }

  Columns { places, count: cells.size, unused }
}

// "Cell_Name" and "cell name" are the same heading, and so are "Azimuth (deg)" and "azimuth".
fn heading_key(heading: Str) -> Text {
  heading.cut('(').0.lower_ascii().replace(" ", "").replace("_", "").replace("-", "")
}

// This is none unless there's a whole pair of coordinates.
pub fn Columns.units(self) -> Units? {
  if @places.has(:latitude) and @places.has(:longitude) { return Units.degrees }
  if @places.has(:x) and @places.has(:y) { return Units.meters }
  none
}

// The units that a heading may name, other than the one that its column is read in.
const never_read = "km kilometers kilometres ft feet foot yd yards mi miles rad radians grad gon"

table wrong_units(units: Units) -> Str {
  :meters  => "° deg degree degrees"
  :degrees => "m meter meters metre metres"
}

// The heading of a coordinate that says it's in some other unit, as "x (km)" does.
pub fn Columns.heading_in_other_unit(self, header: [Text]) -> Text? {
  units = try @units()
  pair = if units == :degrees { [Column.latitude, Column.longitude] } else { [Column.x, Column.y] }
  wrong = "{never_read} {wrong_units(units)}"
  for column in pair {
    heading = @cell(header, column)
    note = (heading.cut('(').1 else "").lower_ascii().replace(")", " ").replace(",", " ")
    if note.words().list().any(word => wrong.words().list().has(word)) { return heading }
  }

  none
}

// A row may leave off its last cells, which are then empty.
pub fn Columns.cell(self, row: [Text], column: Column) -> Text {
  place = @places.get(column) else return ""
  row.get(place) else ""
}
