// Every antenna in a table, to search or to go through without a pointer.
import fields
import extra/data_table
import ../rules/flags { State }
import ../rules/network { AntennaId }
import ../rules/pool { Code }
import ../state/workspace
import ./parts { CodeTag }

data AntennaRow { id: AntennaId, antenna: Text, tower: Text, layer: Text, code: Code?, state: Text }

AntennaRow is fields.Fields

fn row_for(id: AntennaId) -> AntennaRow {
  antenna = workspace.network.antennas[id]
  code = workspace.plan.codes[id]
  state = workspace.flags.state_of(workspace.plan, id).label
  tower = workspace.network.tower_names[id]
  AntennaRow { id, antenna: antenna.name, tower, layer: antenna.layer, code, state }
}

pub view Directory() {
  live rows = List.filled_by(workspace.plan.codes.size, id => row_for(id))
  live columns: List<data_table.Column> = if workspace.has_layers {
    [
      data_table.column("antenna", "Antenna", width: 108, also_shows: ["tower"]),
      data_table.column("layer", "Layer", width: 70),
      data_table.column("code", "Code", width: 64),
      data_table.column("state", "State", filter: true, width: 114),
    ]
  } else {
    [
      data_table.column("antenna", "Antenna", width: 124, also_shows: ["tower"]),
      data_table.column("code", "Code", width: 76),
      data_table.column("state", "State", filter: true, width: 156),
    ]
  }

  live table = data_table.table(@rows, row => "{row.id}", @columns, is_paged: false)

  <div class="filters">
    <data_table.Search table={@table}/>
    <data_table.Filter table={@table} field="state"/>
  </div>
  <data_table.Table
    table={@table}
    label="All antennas"
    cards={false}
    class="directory"
    class.layered={workspace.has_layers}
  >
    view cell(row, field) {
      match field {
        "antenna" => <button class="link" on.click={workspace.select(row.id)}>{row.antenna}</button>
        "layer" => "{row.layer}"
        "code" => <CodeTag code={row.code}/>
        else => <span
          class.danger={row.state == State.collision.label}
          class.warning={row.state == State.confusion.label or row.state == State.confused.label}
          class.muted={row.state == State.fine.label}
        >
          {row.state}
        </span>
      }
    }
  </data_table.Table>
}
