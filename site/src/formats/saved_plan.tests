import ../rules/pool { lte_pool }
import ../rules/sketch { row_of }
import ./draft

test "outside antennas are saved, and a link to one that isn't there is refused" {
  plan = Plan(row_of([1], [(0, 1), (1, 2)], outside_count: 2), lte_pool)
  text = json.encode(SavedPlan.of(plan))
  expect json.decode<SavedPlan>(text).plan() == plan
  expect json.try_decode<SavedPlan>(text.replace(each(`[1]}`, `[2]}`), `[3]}`)) is none
}

test "layers are saved, and a save in which only some antennas have one is refused" {
  plan = Plan(draft.read("name,x,y,layer\nA,0,0,L8\nB,0,0,L18", "").network, lte_pool)
  text = json.encode(SavedPlan.of(plan))
  expect json.decode<SavedPlan>(text).plan() == plan
  expect json.try_decode<SavedPlan>(text.replace("L18", "")) is none
}

test "a save isn't held to the limit on a tower's antennas" {
  antennas = row_of(List.filled(61, none), []).antennas.map(it => Antenna { ..it, tower: "N/A" })
  plan = Plan(Network(:meters, antennas, []), lte_pool)
  expect json.decode<SavedPlan>(json.encode(SavedPlan.of(plan))).plan() == plan
}
