import ./neighbor_lists
import ./sample_names { ids, lines_of }

test "a colon closes a name at the end, or before a space or a separator" {
  expect find_closing_colon("310:7:{each("", " B", "\tB", ",B", ";B")}") == 5
  expect find_closing_colon(each("", "A", "310:7", "A:\u{a0}B")) is none
}

test "a colon before a no-break space is refused under a table, but can be in a name" {
  expect can_have_a_row("Far:\u{a0}B")
  expect neighbor_lists.read("Far:\u{a0}B", ids).outside == ["Far:\u{a0}B"]
  expect neighbor_lists.read("A:\u{a0}B", ids).lists[0] == [1]
  expect lines_of(neighbor_lists.read("ID,Source,Target\nA:\u{a0}B,A,B", ids).findings.problems)
    == [2]
}

test "a name that begins with # can be listed unless it's a comment, but can't have a row" {
  expect can_be_listed("#1") and not can_have_a_row("#1") and not can_be_listed("# 1")
}
