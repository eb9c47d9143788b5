// Reads and writes the table of antennas, as a spreadsheet or a planning tool has it.
import csv
import ../rules/network {
  Antenna, Bearing, agree_on_layers, has_layers, has_unique_names, name_key,
}
import ../rules/pool { Code, highest_code, parse_code }
import ../rules/position { Position, Units, max_grid_meters }
import ../rules/towers { TowerKey, find_towers, name_towers }
import ./columns { Column, Columns, usual_header }
import ./lines { Problem, numbered_lines, separator_in }
import ./names { can_have_a_row, row_name_rule }

// The antennas that could be read, with empty neighbor lists.
pub data AntennaTable {
  units: Units = :degrees,
  antennas: List<Antenna> = [],
  findings: TableFindings = TableFindings {},
}

// All that the dialog has to say about the table.
pub data TableFindings {
  problems: List<Problem> = [],
  // Whether one of the problems is a tower with too many antennas.
  has_crowded_tower: Bool = false,
  // Whether the columns had to be assumed, since the table doesn't begin with their headings.
  lacks_header: Bool = false,
  unused_columns: List<Text> = [],
}

// A tower's antennas are all neighbors, so hundreds under a stand-in such as N/A stall the page.
const most_on_a_tower = 60

// A row has at least a name and two coordinates.
const needed_cells = 3

data BadRow { reason: Text }

// What the table as a whole says about how to read each of its rows.
data Shape {
  separator: csv.Separator,
  columns: Columns,
  units: Units,
  // This counts the columns, and any cells beyond them that every row has.
  padded_width: Size,
  // If spaces separate the cells, this is the most that any line has, including the header.
  spaced_width: Size?,
}

// The rows that could be read, with the line that each antenna came from, and what's wrong with
// the rest.
type Rows { antennas: List<Antenna> = [], lines: List<Size> = [], problems: List<Problem> = [] }
  claim @lines.size == @antennas.size

spec fn lacks_header(text: Str) -> Bool {
  lines = numbered_lines(text)
  (_, first_line) = lines.first() else return false
  not is_header(first_row_of(first_line))
}

fn is_header(row: [Text]) -> Bool { row.all(cell => parse_number(cell) is none) }

fn first_row_of(line: Str) -> List<Text> {
  split_cells(line, separator_in(line)) catch _ { List<Text>() }
}

pub fn read(text: Str) -> AntennaTable {
  claim has_unique_names(result.antennas)
  claim if result.findings.problems.is_empty() { agree_on_layers(result.antennas) }

  // If nothing is reported, there's an antenna for every line but the header.
  claim if result.findings.problems.is_empty() {
    result.antennas.size
        + (if lacks_header(text) or numbered_lines(text).is_empty() { 0 } else { 1 })
      == numbered_lines(text).size
  }

  lines = numbered_lines(text)
  (first_number, first_line) = lines.first() else return AntennaTable {}
  first_row = first_row_of(first_line)
  has_header = is_header(first_row)
  columns = Columns.from_header(if has_header { first_row } else { usual_header })
  (true, some(units)) = (columns.places.has(:antenna), columns.units()) else {
    message =
      "The header needs an “antenna” column, and “latitude” and “longitude”, or “x” and “y”."
    return refused(Problem { line: first_number, message })
  }

  if has_header and columns.heading_in_other_unit(first_row) is some(heading) {
    message =
      "“{heading}” would be read as {units.name}. Convert the column, or correct its heading."
    return refused(Problem { line: first_number, message })
  }

  (separator, body) = (separator_in(first_line), lines[if has_header { 1 } else { 0 }..])
  rows = read_rows(body, Shape {
    separator,
    columns,
    units,
    padded_width: max(columns.count, fewest_cells(body, separator)),
    spaced_width: if separator == ' ' { most_words(lines) } else { none },
  })

  crowded = rows.crowded_towers()
  problems = rows.problems + crowded + rows.missing_layers()
  AntennaTable {
    units,
    antennas: take rows.antennas,
    findings: TableFindings {
      problems: problems.sorted_by(problem => problem.line),
      has_crowded_tower: not crowded.is_empty(),
      lacks_header: not has_header,
      unused_columns: columns.unused,
    },
  }
}

// A table whose header keeps any row from being read.
fn refused(take problem: Problem) -> AntennaTable {
  AntennaTable { findings: TableFindings { problems: [problem] } }
}

fn Rows.missing_layers(self) -> List<Problem> {
  claim result.is_empty() == agree_on_layers(@antennas)

  if agree_on_layers(@antennas) { return [] }
  var problems = List<Problem>()
  for id, antenna in @antennas {
    if antenna.has_layer() { continue }
    problems.push(Problem {
      line: @lines[id],
      message: "“{antenna.name}” has no layer, though other rows have one.",
    })
  }

  problems
}

// Each is reported once, at its first antenna too many.
fn Rows.crowded_towers(self) -> List<Problem> {
  var counts = Map<TowerKey, Int>(), problems = List<Problem>()
  names = name_towers(@antennas)
  for id, tower in find_towers(@antennas) {
    edit count = counts.get_or_insert(tower, 0)
    count += 1
    if count == most_on_a_tower + 1 {
      problems.push(Problem {
        line: @lines[id],
        message: "The tower “{names[id]}” has more than {most_on_a_tower} antennas. If that name is a stand-in, leave its cells empty.",
      })
    }
  }

  problems
}

fn read_rows(lines: [(Size, Text)], shape: Shape) -> Rows {
  claim has_unique_names(result.antennas)
  claim result.antennas.size + result.problems.size == lines.size

  var rows = Rows {}, line_of_name = Map<Text, Size>()
  for (line, text) in lines {
    // Every name so far is remembered, which is why none gets in twice.
    invariant every antenna in rows.antennas { line_of_name.has(name_key(antenna.name)) }

    antenna = read_antenna(split_cells(text, shape.separator), shape) catch bad {
      rows.problems.push(Problem { line, message: bad.reason })
      continue
    }

    key = name_key(antenna.name)
    if line_of_name.get(key) is some(first_line) {
      rows.problems.push(Problem {
        line,
        message: "“{antenna.name}” is already on line {first_line}.",
      })
    } else {
      line_of_name[key] = line
      rows.antennas.push(antenna)
      rows.lines.push(line)
    }
  }

  spell_layers_alike(edit rows.antennas)
  rows
}

fn most_words(lines: [(Size, Text)]) -> Size {
  lines.map(((_, text)) => text.words().list().size).max() else 0
}

// A line that can't be split is reported when it's read.
fn fewest_cells(lines: [(Size, Text)], separator: csv.Separator) -> Size {
  lines.filter_map(((_, text)) => some(split_cells(text, separator).size) catch _ { none }).min()
    else 0
}

fn split_cells(line: Str, separator: csv.Separator) -> List<Text> {
  if separator == ' ' { return line.words().list().map(word => "{word}") }
  rows = csv.rows(line, separator) catch _ {
    fail BadRow { reason: "A quotation mark is out of place." }
  }

  rows.flat_map(row => row.map(cell => "{cell.trim()}"))
}

fn read_antenna(row: [Text], shape: Shape) -> Antenna {
  columns = shape.columns

  // A blank code would let the bearing slide into its place.
  if shape.spaced_width is some(width) and needed_cells < row.size < width {
    fail BadRow {
      reason: "With spaces between the cells, an empty one can't be seen. Write - for it.",
    }
  }

  // An unquoted comma would push every later cell into the wrong column. The last may well be
  // blank.
  if row.size > shape.padded_width
      or (row.size > columns.count and row[columns.count..].any(cell => not cell.is_empty())) {
    fail BadRow { reason: "There are {row.size} cells, but only {columns.count} columns." }
  }

  Antenna {
    name: read_name(columns.cell(row, :antenna)),
    tower: read_label(columns.cell(row, :tower)),
    position: read_position(row, columns, shape.units),
    code: read_code(columns.cell(row, :code)),
    bearing: read_bearing(columns.cell(row, :bearing)),
    layer: read_label(columns.cell(row, :layer)),
  }
}

fn read_name(cell: Str) -> Text {
  if cell.is_empty() { fail BadRow { reason: "The antenna has no name." } }
  if not can_have_a_row(cell) { fail BadRow { reason: row_name_rule } }
  cell
}

// A tower's name or a layer's, which is empty if the cell only looks so.
fn read_label(cell: Str) -> Text {
  if name_key(cell) is "" | "-" { "" } else { cell }
}

fn read_position(row: [Text], columns: Columns, units: Units) -> Position {
  match units {
    :degrees => Position {
      north: read_coordinate(row, columns, :latitude, 90.0),
      east: read_coordinate(row, columns, :longitude, 180.0),
    }
    :meters => Position {
      east: read_coordinate(row, columns, :x, max_grid_meters),
      north: read_coordinate(row, columns, :y, max_grid_meters),
    }
  }
}

fn read_coordinate(row: [Text], columns: Columns, column: Column, limit: F64) -> F64 {
  cell = columns.cell(row, column)
  if cell.is_empty() { fail BadRow { reason: "The {column.name} is missing." } }
  if column is :x | :y and may_have_thousands_comma(cell) {
    fail BadRow {
      reason: "The comma in “{cell}” could be for thousands or decimals. Leave it out, or use a point.",
    }
  }

  if parse_number(cell) is some(number) and number.abs() <= limit { return number }
  bound = limit.to_fixed(0)
  fail BadRow { reason: "The {column.name} “{cell}” isn't a number from -{bound} to {bound}." }
}

fn may_have_thousands_comma(cell: Str) -> Bool {
  (whole, some(rest)) = (cell.strip_prefix("-") else cell).cut(',') else return false
  whole.size <= 3 and rest.size == 3
}

fn read_code(cell: Str) -> Code? {
  if cell is "" | "-" | "?" { return none }
  code = parse_code(cell)
    else fail BadRow { reason: "The code “{cell}” isn't a whole number from 0 to {highest_code}." }
  code
}

fn read_bearing(cell: Str) -> Bearing? {
  if cell is "" | "-" { return none }
  if parse_number(cell) is some(number) and Bearing.of(number) is some(bearing) { return bearing }
  fail BadRow { reason: "The bearing “{cell}” isn't a number from 0 to 360." }
}

// Much of the world writes a decimal comma.
fn parse_number(cell: Str) -> F64? {
  number = try cell.replace(",", ".").to_float()
  if number.is_finite() { number } else { none }
}

// A layer is spelled as in its first row.
fn spell_layers_alike(edit antennas: List<Antenna>) {
  claim antennas.size == (old antennas).size
  claim every id, antenna in antennas { antenna.name == (old antennas)[id].name }

  var spellings = Map<Text, Text>()
  for edit antenna in antennas {
    antenna.layer = spellings.get_or_insert(name_key(antenna.layer), antenna.layer)
  }
}

pub fn write(antennas: [Antenna], units: Units) -> Text {
  (first, second) = if units == :degrees { ("latitude", "longitude") } else { ("x", "y") }
  var out = csv.Writer.for_programs(',', line_ending: :lf)
  header: List<Text> = ["antenna", first, second, "code", "bearing", "tower", "layer"]
  width = if has_layers(antennas) { header.size } else { header.size - 1 }
  out.write_row(header[..width])
  for antenna in antennas {
    (east, north) = (write_number(antenna.position.east), write_number(antenna.position.north))
    cells: List<Text> = [
      antenna.name,
      if units == :degrees { north } else { east },
      if units == :degrees { east } else { north },
      antenna.code.map(code => "{code}") else "",
      antenna.bearing.map(bearing => write_number(bearing)) else "",
      antenna.tower,
      antenna.layer,
    ]
    out.write_row(cells[..width])
  }

  out.take_text()
}

fn write_number(number: F64) -> Text {
  text = number.without_exponent()
  text.strip_suffix(".0") else text
}
