import ../rules/pool { lte_pool }
import ./lines { Problem }
import ./names { row_name_rule }

test "assumed columns and codes beyond the pool are pointed out" {
  expect read("A,1,1,504\nB,1,2,503", "A: B").cautions(lte_pool) == [
    "With no header, the columns are read as antenna, latitude, longitude, code, bearing, tower.",
    "1 antenna has a code outside 0-503.",
  ]
}

test "a line of the lists that's taken for headings is pointed out" {
  expect read("name,lat,lon,pci\nA,1,1,5\nB,1,2,6", "Source,Target\nA,B").cautions(lte_pool)
    == ["The neighbor lists begin with “Source,Target”, which is taken for headings."]
}

test "an antenna whose name begins with # stops the paste, and so does its list" {
  reading = read("name,lat,lon\nA,1,1\n#1,1,2", "#1: A")
  expect reading.table_findings.problems == [Problem { line: 3, message: row_name_rule }]
  expect reading.list_findings.unknown_names
    == [Problem { line: 1, message: "“#1” isn't among the antennas." }]
}

test "comments are counted, in case one was meant as a row" {
  expect read("name,lat,lon,pci\n# 1,1,2,7\nA,1,1,5\n\nB,1,2,6", "###\n # 1: A\nA: B")
      .cautions(lte_pool)
    == ["3 lines are skipped for beginning with #, such as “# 1,1,2,7”."]
}

test "degrees under x and y are pointed out, and meters aren't" {
  (first, second, is_suspect) = each(
    ("-1.53,52.40", "-1.50,52.42", true),
    ("-33.87,151.21", "-33.86,151.2", true),
    ("358,52", "359,52", true),
    ("0,0", "0,-400", false),
    ("0,0", "-400,0", false),
  )
  reading = read("name,x,y,pci\nA,{first},1\nB,{second},2", "A: B")
  expect reading.cautions(lte_pool) == if is_suspect { [degrees_caution] } else { List<Text>() }
}

type Name = Size where it < 5

// How a list is written. Each way has its own gap, in which the list may go on to another line.
table Style | start: Str | between: Str | gap: Str | end: Str {
  wrapped   | ": "       | ", "         | ",\n"    | ""
  hanging   | ": "       | ", "         | "\n  "   | ""
  below     | ":\n"      | ", "         | ",\n"    | ""
  indented  | ","        | ","          | ",\n  "  | ""
  one_cell  | "\t\""     | ", "         | "\r\n"   | "\""
}

// Each of the `others` says whether it begins a new line.
data Listing { style: Style, owner: Name, first: Name, others: List<(Bool, Name)> }

fn Listing.written(self) -> Text {
  others =
    @others.map(((breaks, name)) => "{if breaks { @style.gap } else { @style.between }}A{name}")
  "A{@owner}{@style.start}A{@first}{others.join("")}{@style.end}"
}

fn Listing.names(self, name: Size) -> Bool { @first == name or @others.any(it => it.1 == name) }

test "however the lists are broken into lines, a paste that's taken has just their links" (
  listings: List<Listing>,
) {
  table = List.filled_by(5, id => "A{id},1,{id}").join("\n")
  text = listings.map(listing => listing.written()).join("\n")
  reading = read(table, text)
  if text.lines().size == listings.size { expect reading.is_usable(keeps_unknown_names: false) }
  if not reading.is_usable(keeps_unknown_names: true, skips_ownerless: true) { return }
  for a, antenna in reading.network.antennas {
    for b in 0..5 {
      expect antenna.listed.has(b) == (a != b and listings.any(it => it.owner == a and it.names(b)))
    }
  }
}

// Besides the antennas A and B, these look like headings, comments or parts of other names.
const odd_names: List<Text> = [
  "A", "B", "Far", "FAR", "Source", "Target", "Serving 2", "#1", "# 1", "A:B", "A:", "B: A",
  "Old Mill", "",
]

type OddName = Size where it < 14

test "whatever is kept comes back the same in the dialog, which asks nothing" (
  rows: List<(OddName, Bool, List<OddName>)>,
) {
  lines = rows.map(
    ((owner, has_colon, names)) => odd_names[owner]
      + (if has_colon { ": " } else { "," })
      + names.map(name => odd_names[name]).join(",")
  )
  reading = read("name,x,y\nA,0,0\nB,0,900", lines.join("\n"))
  if not reading.is_usable(keeps_unknown_names: true, skips_ownerless: true) { return }
  written = Draft.of(Plan(reading.network, lte_pool))
  again = read(written.antennas, written.neighbors, written.kept)
  expect again.network == reading.network and again.is_usable(keeps_unknown_names: false)
}

test "an outside antenna isn't counted among those that have no neighbors" {
  expect read("name,x,y,pci\nA,0,0,1\nB,0,900,2", "A: Far\nYon:").cautions(lte_pool)
    == ["1 antenna has no neighbors, so no conflict can be found there."]
}
