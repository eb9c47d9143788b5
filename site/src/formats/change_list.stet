// The file that's exported.
import csv
import ../rules/network { has_layers }
import ../rules/plan { Plan }
import ../rules/pool { Code }

// A name or a layer that a spreadsheet would run as a formula gets a ' before it.
pub fn write(plan: Plan) -> Text {
  var out = csv.Writer.for_people(',')
  header: List<Text> = ["antenna", "tower", "old_code", "new_code", "layer"]
  width = if has_layers(plan.network.antennas) { header.size } else { header.size - 1 }
  out.write_row(header[..width])
  for change in plan.changes() {
    antenna = plan.network.antennas[change.antenna]
    cells = [
      antenna.name,
      plan.network.tower_names[change.antenna],
      cell_for(change.before),
      cell_for(change.after),
      antenna.layer,
    ]
    out.write_row(cells[..width])
  }

  out.take_text()
}

fn cell_for(code: Code?) -> Text { "{code else return ""}" }
