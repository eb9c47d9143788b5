// The three ways into the dialog that edits the network's data.
import ../diagram/new_tower
import ../formats/draft { Draft }
import ../rules/plan { Plan }
import ../rules/pool { lte_pool }
import ../rules/position { Position }
import ./workspace

// `start` is what the dialog has when it opens.
pub data Form { title: Text, start: Draft }

pub var opened: Form? = none

// Whether the next click on the diagram adds a tower.
pub var is_placing = false

fn open(title: Str, take start: Draft) {
  @is_placing = false
  @opened = Form { title, start }
}

pub fn close() { @opened = none }

// A fresh paste is usually of the same carrier's network, so its reserved codes mustn't be
// forgotten.
pub fn paste_network() {
  open(
    "Paste a network",
    Draft.blank(if workspace.is_example { lte_pool } else { workspace.plan.pool }),
  )
}

pub fn edit_data() { open("Edit the data", Draft.of(workspace.plan)) }

pub fn set_placing(is_on: Bool) {
  @is_placing = is_on
  if is_on { Window.focus("diagram") }
}

// The tower's neighbors are only a guess, so it goes through the dialog to be checked.
pub fn add_tower(position: Position) {
  layer = workspace.layer_names.get(workspace.shown_layer) else ""
  network = new_tower.added_to(workspace.network, position, layer)
  open(
    "Check the new tower's rows and guessed neighbors, at the top",
    Draft.of(Plan(network, workspace.plan.pool)),
  )
}
