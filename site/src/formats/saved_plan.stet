// A plan as the browser keeps it between visits.
import json { Json }
import ../rules/conflicts { Codes }
import ../rules/network { Antenna, LayerKey, Network, OutsideAntenna, agree_on_layers }
import ../rules/plan { Plan }
import ../rules/pool { Pool }
import ../rules/position { Units, max_grid_meters }

// Saved text can be edited by hand, so this says all that the page takes for granted about it.
pub data SavedPlan {
  units: Units,
  antennas: List<Antenna>,
  pool: Pool,
  codes: Codes,
  outside: List<OutsideAntenna> = [],
  layer_order: List<LayerKey> = [],
}
  where antennas.size > 0
    and codes.size == antennas.size
    and agree_on_layers(antennas)
    and antennas.all(antenna => is_sound(antenna, antennas.size + outside.size))
    and outside.all(antenna => antenna.listed.all(id => id < antennas.size + outside.size))

SavedPlan is Json

fn is_sound(antenna: Antenna, antenna_count: Size) -> Bool {
  antenna.listed.all(id => id < antenna_count)
    and antenna.position.east.abs() <= max_grid_meters
    and antenna.position.north.abs() <= max_grid_meters
}

pub fn SavedPlan.of(plan: Plan) -> SavedPlan {
  SavedPlan {
    units: plan.network.units,
    antennas: plan.network.antennas,
    pool: plan.pool,
    codes: plan.codes,
    outside: plan.network.outside,
    layer_order: plan.network.layer_order,
  }
}

pub fn SavedPlan.plan(self) -> Plan {
  Plan.resume(Network(@units, @antennas, @outside, layer_order: @layer_order), @pool, @codes)
}

// Apart from the trip through JSON, a reload gives back the plan that was saved.
pub proof fn saving_loses_nothing(plan: Plan) {
  claim if SavedPlan.of(plan) returns saved {
    if saved.plan() returns back {
      identical(back.network.antennas, plan.network.antennas)
        and identical(back.network.outside, plan.network.outside)
        and back.network.layer_order == plan.network.layer_order
        and back.network.units == plan.network.units
        and back.pool == plan.pool
        and back.codes == plan.codes
    }
  }
}
