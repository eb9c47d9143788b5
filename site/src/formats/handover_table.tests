import ./draft
import ./neighbor_lists { NeighborLists }
import ./sample_names { ids, lines_of, short_ids }

test "a table is read however it's laid out" {
  (header, rows, unused_columns): (Str, Str, List<Text>) = each(
    (",Source,Target,,", "0,A,B,,\n,A,Old Mill\n2,B,", ["column 1"]),
    ("\"Note\", \"Serving\", \"Neighbor\"", "\"B, 310:7\", \"A\", \"B, Old Mill\"", ["Note"]),
    (
      "Height,Width,Source,Target,Note",
      "1\",2\",A,B,see: B,\n ,,a,old mill,",
      ["Height", "Width", "Note"],
    ),
    ("Target\tRate\tServing neighbor", "B; Old Mill\t0,5\tA", ["Rate"]),
  )
  expect neighbor_lists.read("{header}\n{rows}", ids) == NeighborLists {
    lists: [[1, 2], [], [], []],
    findings: ListFindings { header, unused_columns },
  }
}

test "any other first line heads no table" {
  first_line = each(
    "Source,Target",
    "Source,Neighbor 1,Neighbor 2",
    "Source,Serving,Target",
    "Source or target,ID,Count",
    "Source,Target,310:7",
    "Source: 310:7, Target, Far",
  )
  found = neighbor_lists.read("{first_line}\nA,B,Old Mill", ids)
  expect found.lists[0] == [1, 2] and found.findings.unused_columns.is_empty()
}

test "a line that names an outside antenna heads no table" {
  found = neighbor_lists.read("Source,Target,Far\nA,B,Old Mill", ids, kept: ["Far"])
  expect found.lists[0] == [1, 2] and lines_of(found.findings.unknown_names) == [1, 1]
}

test "a table's unknown names and empty sources are reported as a list's are" {
  found = neighbor_lists.read("ID,Source,Target\n1,Far,A\n2,,B", ids)
  expect found.outside == ["Far"]
    and found.lists == [[], [], [], [], [0]]
    and lines_of(found.findings.unknown_names) == [2]
  expect found.findings.ownerless
    == [Problem { line: 3, message: "The source cell names no antenna." }]
}

test "a row that can't be matched with the headings is refused" {
  text = each(
    "Source,Target,\nOld,Mill,310:7",
    "Source,Target,Count,,\nOld,Mill,3,,4",
    "Source,Target,Note\nOld,Mill,\"a",
    "Source,Target,Count\nOld;Mill;3",
    "ID Source Target\nOld Mill",
    "Source Target Count\nOld Mill",
    ",Source,Target,,\n2,Mill",
  )
  found = neighbor_lists.read(text, short_ids)
  expect lines_of(found.findings.problems) == [2] and found.lists == [[], [], []]
}

type Name = Size where it < 5

table Separator | mark: Str {
  comma         | ","
  semicolon     | ";"
  tab           | "\t"
  space         | " "
}

// What an unused column may hold. Each but the last has an antenna's name in it.
type Extra = number(Name) | decimal(Name) | note(Name) | blank

fn Extra.written(self, separator: Separator) -> Text {
  cell = match self {
    :number(name) => "{name}"
    // Spaces only separate cells where nothing else does.
    :decimal(name) | :note(name) if separator == :space => "{name} 1"
    :decimal(name) => "{name},1"
    :note(name) => "{name}: 2; 3,"
    :blank => ""
  }

  needs_quotes = cell.contains(separator.mark) or (separator == :space and cell.is_empty())
  if needs_quotes { "\"{cell}\"" } else { cell }
}

// Puts the source and the target among the other cells.
fn table_row(take cells: List<Text>, source: Str, target: Str, places: (Name, Name)) -> List<Text> {
  cells.insert(places.0 % (cells.size + 1), source)
  cells.insert(places.1 % (cells.size + 1), target)
  cells
}

test "a table has just its sources' links to their targets, whatever its other columns hold" (
  separator: Separator,
  places: (Name, Name),
  wording: Name,
  rows: List<(Name, Name, [Extra; 2])>,
) {
  source = ["Source", "SERVING_CELL", "sourceId"][wording % 3]
  target = ["Target", "Neighbor", "NEIGHBOUR_CELL", "targets", "Best-Neighbor"][wording]
  var lines: List<Text> = [
    table_row(["ID", "Attempts"], source, target, places).join(separator.mark),
  ]
  var links = List<(Name, Name)>(), refused = List<Size>()
  for (from, to, extras) in rows {
    cells = table_row(extras.map(extra => extra.written(separator)), "{from}", "{to}", places)
    lines.push(cells.join(separator.mark))

    // A note in the first cell has a colon, like a list.
    if cells[0].has(':') { refused.push(lines.size) } else { links.push((from, to)) }
  }

  reading = draft.read(List.filled_by(5, id => "{id},1,{id}").join("\n"), lines.join("\n"))
  for a, antenna in reading.network.antennas {
    for b in 0..5 {
      expect antenna.listed.has(b) == (a != b and links.any(link => link.0 == a and link.1 == b))
    }
  }

  expect reading.list_findings.problems.map(problem => problem.line) == refused
  expect reading.is_usable(keeps_unknown_names: false) == refused.is_empty()
}

// What a list may have after its antenna. With none of these, it has what's between its neighbors.
const colons: List<Text> = [": ", ":\t", ":\u{a0}", ":,", ":;"]

test "a list under any table stops the paste at its line, unless it looks like a row" (
  separator: Separator,
  places: (Name, Name),
  colon: Name?,
  between: Separator,
  owner: Name,
  first: Name,
  others: List<Name>,
) {
  header = table_row(["ID", "Attempts"], "Source", "Target", places)
  row = table_row(["7", "40"], "0", "1", places)
  names = ([first] + others).map(name => "{name}")
  list = "{owner}{colon.map(at => colons[at]) else between.mark}{names.join(between.mark)}"
  reading = draft.read(
    List.filled_by(5, id => "{id},1,{id}").join("\n"),
    [header.join(separator.mark), row.join(separator.mark), list].join("\n"),
  )

  unreached = header[min(header.size, names.size + 1)..]
  looks_like_a_row = colon is none
    and between == separator
    and not unreached.any(heading => heading is "Source" | "Target")
  if not looks_like_a_row { expect not reading.is_usable(keeps_unknown_names: false) }

  // No box in the dialog lets a list with a colon through.
  if colon is not none {
    expect reading.list_findings.problems.map(problem => problem.line) == [3]
  }
}
