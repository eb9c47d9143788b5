// The plan that's being worked on, and the antenna that's selected in it.
import router
import storage
import extra/undo
import ../example/example { example_plan }
import ../formats/saved_plan { SavedPlan }
import ../rules/flags { Flags }
import ../rules/network { AntennaId, LayerKey, ids_by_name, name_key }
import ../rules/plan { Plan }
import ../rules/pool { Code }

pub type Pane = antenna | conflicts | changes | directory

const undo_steps = 200

live saved =
  storage.slot("plan", SavedPlan.of(example_plan()), on.outside_change: take_over_saved_plan())

var history = undo.History<Plan>.new(max_steps: undo_steps)

pub var pane = Pane.antenna
pub var plan = @saved.value.plan()
pub var selected: AntennaId? = @plan.blanks().first()

// This goes up even if the same antenna is selected again, so that the diagram returns to it.
pub var selection_count = 0

// The layer to show while nothing is selected. It may have gone since.
var chosen_layer: LayerKey = ""

pub live can_undo = @history.can_undo()
pub live can_redo = @history.can_redo()
pub live was_save_unreadable = @saved.is_unreadable

pub live network = @plan.network
pub live is_example = @network == example_plan().network
pub live is_untouched_example = @is_example and @plan == example_plan()

pub live layer_names = @network.layer_names()
pub live has_layers = not @layer_names.is_empty()

// This follows the selection, so an antenna can't be selected on a layer that's hidden.
pub live shown_layer: LayerKey = if @selected is some(id) {
  @network.layers[id]
} else if @layer_names.has(@chosen_layer) {
  @chosen_layer
} else {
  @layer_names.keys().first() else ""
}

pub live on_layer = words_for(@shown_layer)

// What to add to a sentence that's true of only one layer. It's nothing if there are no layers.
pub fn words_for(layer: Str) -> Text { " on layer {@layer_names.get(layer) else return ""}" }

live all_neighbors: List<AntennaId> = if @selected is some(id) {
  @network.neighbors[id].keys()
} else {
  []
}

live all_nearby: List<AntennaId> = if @selected is some(id) {
  @network.within_two_hops(id).keys()
} else {
  []
}

// These leave out the outside antennas, which can't be drawn or selected.
pub live neighbors = Set.of(@all_neighbors.filter(id => not @network.is_outside(id)))
pub live nearby = Set.of(@all_nearby.filter(id => not @network.is_outside(id)))

pub live outside_neighbors = @all_neighbors.filter(id => @network.is_outside(id)).sorted()
pub live has_outside_nearby = @all_nearby.any(id => @network.is_outside(id))

pub live flags = Flags.of(@plan)
pub live changes = @plan.changes()

pub fn name_of(antenna: AntennaId) -> Text { @network.name_of(antenna) }

pub fn is_shown(antenna: AntennaId) -> Bool { @network.is_on_layer(antenna, @shown_layer) }

pub fn show_layer(layer: Str) {
  if layer != @shown_layer { @selected = none }
  @chosen_layer = layer
}

pub fn select(antenna: AntennaId?) {
  @chosen_layer = @shown_layer
  @selected = antenna
  @selection_count += 1
  if antenna is not none { @pane = :antenna }
}

pub fn show(pane: Pane) { @pane = pane }

// The plan may be of another network, so the selected antenna is found again by its name.
fn switch_to(take next: Plan) {
  @chosen_layer = @shown_layer
  if @selected is some(id) and next.network.antennas.get(id)?.name != name_of(id) {
    @selected = ids_by_name(next.network.antennas).get(name_key(name_of(id)))
  }

  @plan = next
}

fn switch_and_save(take next: Plan) {
  switch_to(next)

  // After a failed save, this tab may be behind another, whose work `set` would overwrite.
  latest = SavedPlan.of(@plan)
  @saved.change(it => it = copy latest)
}

task guard_unsaved_plan {
  run while @saved.has_failed

  await router.ask_before_leaving("Your changes couldn't be saved. Leave anyway?")
}

// Makes a change as one step of Undo.
fn commit(take next: Plan) {
  if next == @plan { return }
  @history.record(@plan)
  switch_and_save(next)
}

pub fn undo() {
  var earlier = @plan
  if @history.undo(edit earlier) { switch_and_save(earlier) }
}

pub fn redo() {
  var later = @plan
  if @history.redo(edit later) { switch_and_save(later) }
}

// Another tab has saved. This one's history goes, since Undo would erase that tab's work.
fn take_over_saved_plan() {
  @history.clear()
  switch_to(@saved.value.plan())
}

// Returns false if the code is reserved or outside the pool.
pub fn assign(antenna: AntennaId, code: Code) -> ignorable Bool {
  var next = @plan
  is_allowed = next.assign(antenna, code)
  commit(next)
  is_allowed
}

pub fn revert(antenna: AntennaId) {
  var next = @plan
  next.revert(antenna)
  commit(next)
}

pub fn fill_blanks(antennas: [AntennaId]) {
  var next = @plan
  next.fill_blanks(antennas)
  commit(next)
}

// Puts another plan in this one's place, and goes to the first antenna that needs a code.
pub fn load(take next: Plan) {
  commit(next)
  if @plan.blanks().first() is some(blank) { select(blank) }
}
