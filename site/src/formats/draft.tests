import ../rules/pool { lte_pool }

test "assumed columns and codes beyond the pool are pointed out" {
  expect read("A,1,1,504\nB,1,2,503", "A: B").cautions(lte_pool) == [
    "With no header, the columns are read as antenna, latitude, longitude, code, bearing, tower.",
    "1 antenna has a code outside 0-503.",
  ]
}

test "a line of the lists that's taken for headings is pointed out" {
  expect read("name,lat,lon,pci\nA,1,1,5\nB,1,2,6", "Source,Target\nA,B").cautions(lte_pool)
    == ["The neighbor lists begin with “Source,Target”, which is taken for headings."]
}
