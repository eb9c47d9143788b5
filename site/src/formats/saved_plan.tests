import ../rules/pool { lte_pool }
import ../rules/sketch { row_of }

test "outside antennas are saved, and a link to one that isn't there is refused" {
  plan = Plan(row_of([1], [(0, 1), (1, 2)], outside_count: 2), lte_pool)
  text = json.encode(SavedPlan.of(plan))
  expect json.decode<SavedPlan>(text).plan() == plan
  expect json.try_decode<SavedPlan>(text.replace(each(`[1]}`, `[2]}`), `[3]}`)) is none
}
