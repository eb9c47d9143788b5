// Every antenna in a table, to search or to go through without a pointer.
import fields
import extra/data_table
import ../rules/network { AntennaId }
import ../rules/pool { Code }
import ../state/workspace
import ./parts { CodeTag }

data AntennaRow { id: AntennaId, antenna: Text, tower: Text, code: Code?, state: Text }

AntennaRow is fields.Fields

fn row_for(id: AntennaId) -> AntennaRow {
  antenna = workspace.network.antennas[id]
  code = workspace.plan.codes[id]
  state = match workspace.flags.status_of(id) {
    :collision => "Collision"
    :confusion => "Confusion"
    :clear if code is none => "Needs a code"
    :clear if code != antenna.code => "Changed"
    :clear => "Fine"
  }

  AntennaRow { id, antenna: antenna.name, tower: antenna.tower, code, state }
}

pub view Directory() {
  live rows = List.filled_by(workspace.plan.codes.size, id => row_for(id))
  live columns = [
    data_table.column("antenna", "Antenna", width: 140, also_shows: ["tower"]),
    data_table.column("code", "Code", width: 76),
    data_table.column("state", "State", filter: true, width: 124),
  ]
  live table = data_table.table(@rows, row => "{row.id}", @columns, is_paged: false)

  <div class="filters">
    <data_table.Search table={@table}/>
    <data_table.Filter table={@table} field="state"/>
  </div>
  <data_table.Table table={@table} label="All antennas" cards={false} class="directory">
    view cell(row, field) {
      match field {
        "antenna" => <button class="link" on.click={workspace.select(row.id)}>{row.antenna}</button>
        "code" => <CodeTag code={row.code}/>
        else => <span
          class.danger={row.state == "Collision"}
          class.warning={row.state == "Confusion"}
          class.muted={row.state == "Fine"}
        >
          {row.state}
        </span>
      }
    }
  </data_table.Table>
}
