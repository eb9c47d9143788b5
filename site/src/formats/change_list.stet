// The file that's exported.
import csv
import ../rules/plan { Plan }
import ../rules/pool { Code }

// A name that a spreadsheet would run as a formula gets a ' before it.
pub fn write(plan: Plan) -> Text {
  var out = csv.Writer.for_people(',')
  out.write_row(["antenna", "tower", "old_code", "new_code"])
  for change in plan.changes() {
    antenna = plan.network.antennas[change.antenna]
    out.write_row([antenna.name, antenna.tower, cell_for(change.before), cell_for(change.after)])
  }

  out.take_text()
}

fn cell_for(code: Code?) -> Text { "{code else return ""}" }
