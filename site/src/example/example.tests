test "the example reads cleanly" {
  reading = draft.read(antennas, neighbors)
  expect reading.table_findings.problems.is_empty()
    and reading.list_findings.unknown_names.is_empty()
  expect reading.network.antennas.size == 69
}

test "a plan's draft gives the same plan back" {
  plan = example_plan()
  written = Draft.of(plan)
  expect written.pool() == plan.pool
  expect draft.read(written.antennas, written.neighbors).network.antennas == plan.network.antennas
}
