test "a pool allows the codes in its range that aren't reserved" {
  pool = Pool { range: Span { first: 2, last: 9 }, reserved: parse_spans("3, 6-8") else [] }
  codes: List<Code> = [0, 1, 2, 3, 4, 5, 6, 7, 8, 9, 10]
  expect codes.filter(code => pool.allows(code)) == [2, 4, 5, 9]
}

test "spans are read as people type them" {
  expect parse_spans(" 0 - 5,17, 40–47,")
    == [Span { first: 0, last: 5 }, Span { first: 17, last: 17 }, Span { first: 40, last: 47 }]
  expect parse_spans("  ") == []
}

test "one bad part spoils a list of spans" {
  expect parse_spans("1, {each("9-3", "4-", "-4", "1008", "x", "1-2-3", "4 5", "1.5")}") is none
}

test "written spans read back" (spans: List<Span>) {
  expect parse_spans(write_spans(spans)) == spans
}

// The ways that people write a code: 7 or 1007, 007, and 1,007.
type Style = plain | padded | grouped
data Numeral { code: Code, style: Style }

fn Numeral.written(self) -> Text {
  match @style {
    :plain => "{@code}"
    :padded => @code.zero_pad(3)
    :grouped => @code.with_commas()
  }
}

// A run of codes, and the comma after it.
data Entry { first: Numeral, last: Numeral?, has_space: Bool }

test "reserved codes are read as they were meant, or refused if a comma could be for thousands" (
  entries: List<Entry>,
) {
  dash = each("-", "–", " - ")
  var text = "", meant = List<Span>(), is_unclear = false, follows_a_one = false
  for entry in entries {
    ends = ([entry.first] + [entry.last].filter_map(end => end)).sorted_by(end => end.code)
    words = ends.map(end => end.written())
    text.add(words.join(dash) + (if entry.has_space { ", " } else { "," }))
    meant.push(Span { first: ends[0].code, last: ends[ends.size - 1].code })
    is_padded = words[0].size == 3 and ends[0].code < 100
    if words.any(word => word.has(',')) or (follows_a_one and is_padded) { is_unclear = true }
    follows_a_one = words.last() == "1" and not entry.has_space
  }

  expect parse_spans(text) == if is_unclear { none } else { some(meant) }
}

test has_thousands_comma {
  "1,000-1,003" => true
  "5,1,099"     => true
  "990–1,007"   => true
  "1, 003"      => false
  "1 ,003"      => false
  "001,002"     => false
  "11,003"      => false
  "1,100"       => false
  "1,03"        => false
  "1,0003"      => false
}
