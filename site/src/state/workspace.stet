// The plan that's being worked on, and the antenna that's selected in it.
import ../example/example { example_plan }
import ../rules/flags { Flags }
import ../rules/network { AntennaId }
import ../rules/plan { Plan }
import ../rules/pool { Code }

pub type Pane = antenna | conflicts | changes

pub var pane = Pane.antenna
pub var plan = example_plan()
pub var selected: AntennaId? = @plan.blanks().first()

pub live network = @plan.network

pub live neighbors = if @selected is some(id) { @network.neighbors[id] } else { Set<AntennaId>() }

pub live nearby = if @selected is some(id) {
  @network.within_two_hops(id)
} else {
  Set<AntennaId>()
}

pub live flags = Flags.of(@plan)
pub live changes = @plan.changes()

pub fn name_of(antenna: AntennaId) -> Text { @network.antennas[antenna].name }

pub fn select(antenna: AntennaId?) {
  @selected = antenna
  if antenna is not none { @pane = :antenna }
}

pub fn show(pane: Pane) { @pane = pane }

// Every change to the plan goes through here.
fn commit(take next: Plan) { @plan = next }

// Returns false if the code is reserved or outside the pool.
pub fn assign(antenna: AntennaId, code: Code) -> ignorable Bool {
  var next = @plan
  is_allowed = next.assign(antenna, code)
  commit(next)
  is_allowed
}

pub fn revert(antenna: AntennaId) {
  var next = @plan
  next.revert(antenna)
  commit(next)
}

pub fn fill_blanks(antennas: [AntennaId]) {
  var next = @plan
  next.fill_blanks(antennas)
  commit(next)
}
