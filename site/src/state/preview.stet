// The code whose reuse the diagram shows: the one under the pointer, or else the selected
// antenna's.
import ../rules/pool { Code }
import ../rules/suggestions { Reuse, nearest_reuses }
import ./workspace

var pointed_at: Code? = none

live own_code: Code? = if workspace.selected is some(id) { workspace.plan.codes[id] } else { none }

pub live code: Code? = if @pointed_at is none { @own_code } else { @pointed_at }

// For each code, its nearest user as seen from the selected antenna.
live reuses = workspace.selected.map(
  antenna => nearest_reuses(workspace.network, workspace.plan.codes, antenna)
)

pub live nearest: Reuse? = if @reuses is some(reuses) and @code is some(code) {
  reuses[code]
} else {
  none
}

pub fn point_at(code: Code?) { @pointed_at = code }

// A button that's removed never hears the pointer leave it.
task forget_on_leaving {
  restart on workspace.selected, workspace.pane

  @pointed_at = none
}
