// What a text of neighbors is split into, whether it has lists or a table of handovers.
import ../rules/network { AntennaId, name_key }
import ./lines { Problem }
import ./names { can_be_listed }

// The names on a line. `owner` is empty if its cell is.
pub data Row { line: Size, owner: Text, neighbors: List<Text> }

// All that the dialog has to say about the text.
pub data ListFindings {
  // The lines that can't be used as they are.
  problems: List<Problem> = [],
  // The lines that lack their antenna, which the user may leave out.
  ownerless: List<Problem> = [],
  // The names that have no row and haven't been kept before, which the user may keep.
  unknown_names: List<Problem> = [],
  // The first line, if it was taken for headings.
  header: Text? = none,
  unused_columns: List<Text> = [],
}

// The rows that can be linked, and what was found on the way to them.
pub data Split { rows: List<Row>, findings: ListFindings }

// Adds the rows that can't be linked to the findings. `owner_cell` is a message's word for where an
// owner goes.
pub fn Split.new(take rows: List<Row>, take findings: ListFindings, owner_cell: Str) -> Split {
  var usable = List<Row>()
  for row in take rows {
    if row.owner.is_empty() {
      // Merged cells paste like this, and the first neighbor would pass for the owner.
      findings.ownerless.push(Problem {
        line: row.line,
        message: "The {owner_cell} cell names no antenna.",
      })
    } else if row.names().first_where(name => not can_be_listed(name)) is some(name) {
      findings.problems.push(Problem {
        line: row.line,
        message: "“{name}” can't be an antenna's name. Check the punctuation.",
      })
    } else {
      usable.push(row)
    }
  }

  Split { rows: usable, findings }
}

pub fn Row.names(self) -> List<Text> { [@owner] + @neighbors }

pub fn id_of(name: Str, ids: Map<Text, AntennaId>) -> AntennaId? { ids.get(name_key(name)) }

// Between names, semicolons and tabs are as good as commas, and quotation marks mean nothing.
pub fn with_commas(text: Str) -> Text {
  text.replace("\"", "").replace(";", ",").replace("\t", ",")
}

// The names in a list that has commas between them.
pub fn names_in(list: Str) -> List<Text> {
  list.split(',').list().filter(cell => not cell.is_blank()).map(cell => "{cell.trim()}")
}
