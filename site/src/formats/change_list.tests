import ../rules/pool { lte_pool }
import ./draft

test "the file has a row for each change, and none for the other antennas" {
  table = "A,1,1,5,0,\"Mill, old\"\nB,1,2,6\n=C,1,3\nD,1,4"
  var plan = Plan(draft.read(table, "").network, lte_pool)
  expect write(plan) == "antenna,tower,old_code,new_code\r\n"

  plan.assign(2, 0)
  plan.assign(1, 6)
  plan.assign(0, 8)
  expect csv.rows(write(plan), ',') == [
    ["antenna", "tower", "old_code", "new_code"],
    ["A", "Mill, old", "5", "8"],
    ["'=C", "'=C", "", "0"],
  ]
}

test "the layer comes last, and is guarded like the names" {
  var plan = Plan(draft.read("name,x,y,layer\nA,0,0,=L8\nB,0,0,=l8", "").network, lte_pool)
  plan.assign(1, 6)
  expect csv.rows(write(plan), ',')
    == [["antenna", "tower", "old_code", "new_code", "layer"], ["B", "A", "", "6", "'=L8"]]
}

test "a tower with no name isn't exported under another tower's" {
  var plan =
    Plan(draft.read("name,x,y,tower\nA,0,0,101\n101,9000,0,\n102,0,900,", "").network, lte_pool)
  plan.fill_blanks([0, 1, 2])
  expect csv.rows(write(plan), ',').map(row => row[1]) == ["tower", "101", "101 (unnamed)", "102"]
}
