import ../rules/network { Antenna, ids_by_name, name_key }
import ../rules/position { Position }
import ./lines { Problem }
import ./names { can_have_a_row }
import ./sample_names { ids, lines_of, short_ids }

test "a list is read however it's laid out" {
  text = each(
    "A: B, Old Mill, 310:7",
    "a\tb\told mill\t310:7\t\t",
    "A,B\r\n\"A\",\"Old Mill\"\r\nA;310:7\r\nA,B\r\n",
    "A:B,A\n# A: C\nA: Old Mill\nA,310:7\nB:",
    "A : B\nA:\tOld Mill, 310:7",
    "A,\"B, Old Mill\"\nA:310:7",
  )
  expect read(text, ids) == NeighborLists { lists: [[1, 2, 3], [], [], []] }
}

fn unknown_on(found: NeighborLists) -> List<Size> { lines_of(found.findings.unknown_names) }

test "spaces separate names where nothing else does" {
  expect read("Old  Mill Old\r\n 310:7 Mill ", short_ids) == NeighborLists { lists: [[1], [], [1]] }
}

test "an unknown name isn't taken for the antennas that its words name" {
  (text, lists): (Str, List<List<AntennaId>>) = each(
    ("Old: Old Mill", [[3], [], [], []]),
    ("Old:Old Mill", [[3], [], [], []]),
    ("310:7,Old Mill", [[], [], [3], []]),
    ("Old Mill\t310:7", [[], [], [], [2]]),
    ("Old Mill:", [[], [], [], []]),
    ("Old Mill\n310:7,", [[], [], [], []]),
  )
  expect read(text, short_ids) == NeighborLists {
    lists,
    outside: ["Old Mill"],
    findings: ListFindings {
      unknown_names: [
        Problem {
          line: 1,
          message: "“Old Mill” isn't among the antennas. If it's several, put commas between them.",
        },
      ],
    },
  }
}

test "spaces separate nothing if an antenna's name has one" {
  found = read("Old Old Mill", Map.of_pairs([("old", 0), ("mill", 1), ("old mill", 2)]))
  expect found.lists == [[], [], [], []] and unknown_on(found) == [1]
}

test "a second list on a line isn't added to the first" {
  found = read("A: B; Old Mill:{each(" ", ",", "\t")}310:7", ids)
  expect found.lists == [[], [], [], []]
    and found.findings.problems == [
      Problem {
        line: 1,
        message: "“Old Mill: 310:7” can't be an antenna's name. Check the punctuation.",
      },
    ]
}

test "a first line of headings is passed over, and handed back" {
  header = each("Source,Target", "Cell Name\tNeighbour_1\tNeighbour_2", "antenna: neighbors")
  expect read("{header}\r\nA,B", ids)
    == NeighborLists { lists: [[1], [], [], []], findings: ListFindings { header } }
}

test "headings with spaces between them head no table if only lists follow" {
  header = "Source cell Neighbors"
  expect read("{header}\nOld: Mill\nMill", short_ids)
    == NeighborLists { lists: [[1], [], []], findings: ListFindings { header } }
}

test "unknown names aren't taken for headings" {
  text = each("Target-1: Target-2", "Target-A,Target-B", "Far: Neighborhood", "Cell,Name")
  expect unknown_on(read(text, ids)) == [1, 1]
  expect unknown_on(read("A,B\nSource,Target", ids)) == [2, 2]
}

test "an unknown name is reported once, and is one outside antenna in any case" {
  found = read("A: New Mill, B\nB: new mill", ids)
  expect found.lists == [[4, 1], [4], [], [], []] and found.outside == ["New Mill"]
  expect found.findings.unknown_names
    == [Problem { line: 1, message: "“New Mill” isn't among the antennas." }]
}

test "an unknown antenna's neighbors don't become each other's" {
  found = read("C: A, B", ids)
  expect found.lists == [[], [], [], [], [0, 1]] and found.findings.unknown_names.size == 1
}

test "a name that was kept isn't reported again, and is outside only while it's named and has no row" {
  found = read("A: far, B\nYon: Far", ids, kept: ["B", "Gone", "Far"])
  expect found.outside == ["far", "Yon"] and unknown_on(found) == [2]
  expect found.lists == [[4, 1], [], [], [], [], [4]]
}

test "written lists read back, for any names that the table accepts" (first: Text, second: Text) {
  names: List<Text> = [first.trim(), second.trim()]
  if name_key(first) == name_key(second) { return }
  if names.any(name => not can_have_a_row(name) or numbered_lines(name) != [(1, name)]) { return }

  position = Position { east: 0.0, north: 0.0 }
  antennas: List<Antenna> = [
    Antenna { name: names[0], tower: "T", position, listed: [1] },
    Antenna { name: names[1], tower: "T", position, listed: [0] },
  ]
  network = Network(:meters, antennas, [])
  found = read(write(network), ids_by_name(antennas))
  expect found == NeighborLists { lists: [[1], [0]] }
}

test "a row whose first cell is empty is reported, and links nothing" {
  found = read("A\tB\n\tOld Mill\tB\tFar\n,,\n\tB: A", ids)
  expect found.lists == [[1], [0], [], []]
  expect found.findings.unknown_names.is_empty()
  expect found.findings.ownerless
    == [Problem { line: 2, message: "The first cell names no antenna." }]
}

test "every row that lacks its antenna is reported, however the gap is written" {
  row = each(": A, B", "\"\",A,B", " ;A;B")
  found = read("{row}\n{row}", ids)
  expect found.lists == [[], [], [], []] and lines_of(found.findings.ownerless) == [1, 2]
}

// The first four are antennas. The others are made of their names, or look like headings.
const spellings: List<Text> = [
  "Old", "Mill", "Target-1", "310:7", "Old Mill", "Target-2", "Mill 310:7", "310:8",
]

type Name = Size where it < 8
type Layout = colon | commas | tabs | quoted

fn Layout.write(self, owner: Name, neighbors: [Name]) -> Text {
  (first, rest) = (spellings[owner], neighbors.map(name => spellings[name]))
  match self {
    :colon => "{first}: {rest.join(", ")}"
    :commas => "{first},{rest.join(",")}"
    :tabs => "{first.upper_ascii()}\t{rest.join("\t")}\r"
    :quoted => "\"{first}\";\"{rest.join("\";\"")}\""
  }
}

test "every name that's written is linked, and no other, and the unknown ones are reported" (
  rows: List<(Layout, Name, List<Name>)>,
) {
  text = rows.map(((layout, owner, neighbors)) => layout.write(owner, neighbors)).join("\n")
  found = read(text, Map.of_pairs(List.filled_by(4, id => (name_key(spellings[id]), id))))
  unknown = Set.of(rows.flat_map(row => [row.1] + row.2).filter(name => name >= 4))
  outside = unknown.keys().sorted_by(name => name_key(spellings[name]))
  expect found.outside.map(name_key) == outside.map(name => name_key(spellings[name]))

  names: List<Name> = [0, 1, 2, 3] + outside
  for owner, a in names {
    for id, b in names {
      expect found.lists[owner].has(id) == (a != b and rows.any(row => row.1 == a and row.2.has(b)))
    }
  }

  expect found.findings.unknown_names.map(problem => name_key(problem.message.cut_text("”").0))
    == unknown.keys().map(name => name_key("“{spellings[name]}"))
}

test "a table's padding isn't taken for a list that runs on" {
  text = each("A,B,,\nB,A,,", "Old Mill, A\n       A, B", "  A: B,\n    B: A", "A:,B,,\nB:,A,,")
  expect read(text, ids).findings.problems.is_empty()
}

test "the headings that are handed back are the ones that were passed over" {
  expect read(",,\nSource,Target\nA,B", ids).findings.header == "Source,Target"
}

type Filler = blank | commas | quotes | comment

test "lines that name nothing change nothing, wherever they are" (fillers: List<(Name, Filler)>) {
  var lines: List<Text> = ["Source,Target", "A,B", "B:,Old Mill,", "310:7: A"]
  plain = read(lines.join("\n"), ids)
  for (place, filler) in fillers {
    lines.insert(place % lines.size, match filler {
      :blank => " "
      :commas => ",,"
      :quotes => "\"\";\"\""
      :comment => "# A: 310:7"
    })
  }

  expect read(lines.join("\n"), ids) == plain
}
