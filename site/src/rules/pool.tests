test "a pool allows the codes in its range that aren't reserved" {
  pool = Pool { range: Span { first: 2, last: 9 }, reserved: parse_spans("3, 6-8") else [] }
  codes: List<Code> = [0, 1, 2, 3, 4, 5, 6, 7, 8, 9, 10]
  expect codes.filter(code => pool.allows(code)) == [2, 4, 5, 9]
}

test "spans are read as people type them" {
  expect parse_spans(" 0 - 5,17, 40–47,")
    == [Span { first: 0, last: 5 }, Span { first: 17, last: 17 }, Span { first: 40, last: 47 }]
  expect parse_spans("  ") == []
}

test "one bad part spoils a list of spans" {
  expect parse_spans("1, {each("9-3", "4-", "-4", "1008", "x", "1-2-3", "4 5", "1.5")}") is none
}

test "written spans read back" (spans: List<Span>) {
  expect parse_spans(write_spans(spans)) == spans
}
