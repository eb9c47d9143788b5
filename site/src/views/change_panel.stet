// The antennas whose codes changed, and their export.
import browser
import fields
import icons { Icon }
import extra/data_table
import widgets/toasts
import ../formats/change_list
import ../rules/network { AntennaId }
import ../rules/pool { Code }
import ../state/workspace
import ./parts { CodeTag }

data ChangeRow { id: AntennaId, antenna: Text, before: Code?, after: Code? }

ChangeRow is fields.Fields

action copy_changes() {
  skip if running

  if await Clipboard.write(change_list.write(workspace.plan)) {
    toasts.show("The changes were copied.", kind: :success)
  } else {
    toasts.show("This browser wouldn't copy them. Download the file instead.", kind: :error)
  }
}

// Without a byte-order mark, Excel garbles any name that isn't ASCII.
fn download_changes() {
  text = change_list.write(workspace.plan)
  mark = if text.size == text.char_count() { "" } else { "\u{feff}" }
  Files.download(File(["{mark}{text}"], "code-changes.csv"))
}

pub view ChangePanel() {
  if workspace.changes.is_empty() {
    <div class="empty">
      <Icon name={icons.file_spreadsheet}/>
      <p>"No code has changed yet. Those that do are listed here, ready to export."</p>
    </div>
  } else {
    <Warnings/>
    <div class="chips">
      <button class="primary" on.click={download_changes()}>
        <Icon name={icons.download}/>"Download CSV"
      </button>
      <button on.click={copy_changes()}><Icon name={icons.copy_icon}/>"Copy"</button>
    </div>
    <ChangeTable/>
  }
}

// None of these stops an export, since a plan may be sent in parts.
view Warnings() {
  live conflicting =
    workspace.changes.count(change => workspace.flags.status_of(change.antenna) != :clear)
  live forbidden = workspace.changes.count(
    change => change.after is some(code) and not workspace.plan.pool.allows(code)
  )
  live blank = workspace.plan.blanks().size

  if @conflicting > 0 {
    <p class="alert danger">
      "{@conflicting.with_noun("new code is", "new codes are")} in a conflict."
    </p>
  }
  if @forbidden > 0 {
    <p class="alert danger">
      "{@forbidden.with_noun("new code is", "new codes are")} now reserved, or outside the pool."
    </p>
  }
  if @blank > 0 {
    <p class="alert warning">
      "{@blank.with_noun("antenna has", "antennas have")} no code yet, and won't be exported."
    </p>
  }
}

view ChangeTable() {
  live rows: List<ChangeRow> = workspace.changes.map(change => ChangeRow {
    id: change.antenna,
    antenna: workspace.name_of(change.antenna),
    before: change.before,
    after: change.after,
  })

  live columns = [
    data_table.column("antenna", "Antenna", width: 130),
    data_table.column("before", "Was", width: 76),
    data_table.column("after", "Now", width: 76),
    data_table.actions_column("Revert"),
  ]
  live table = data_table.table(@rows, row => "{row.id}", @columns, is_paged: false)

  <data_table.Table table={@table} label="Changed codes" cards={false} class="changes">
    view cell(row, field) {
      match field {
        "antenna" => <button class="link" on.click={workspace.select(row.id)}>{row.antenna}</button>
        "before" => if row.before is some(code) {
          "{code}"
        } else {
          <span class="muted">"none"</span>
        }
        "after" => <CodeTag code={row.after}/>
        else => <button
          class="ghost icon small"
          aria-label="Revert {row.antenna}"
          data-tip="Revert"
          on.click={workspace.revert(row.id)}
        >
          <Icon name={icons.rotate_ccw}/>
        </button>
      }
    }
  </data_table.Table>
}
