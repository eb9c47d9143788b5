// The plan that's being worked on, and the antenna that's selected in it.
import ../example/example { example_plan }
import ../rules/network { AntennaId }
import ../rules/plan { Plan }

pub var plan = example_plan()
pub var selected: AntennaId? = first_blank(@plan)

pub live network = @plan.network

pub live neighbors = if @selected is some(id) { @network.neighbors[id] } else { Set<AntennaId>() }

pub live nearby = if @selected is some(id) {
  @network.within_two_hops(id)
} else {
  Set<AntennaId>()
}

fn first_blank(plan: Plan) -> AntennaId? { plan.codes.find_where(code => code is none) }

pub fn name_of(antenna: AntennaId) -> Text { @network.antennas[antenna].name }

pub fn select(antenna: AntennaId?) { @selected = antenna }
