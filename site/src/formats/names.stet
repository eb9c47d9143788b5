// What a name may have in it, so that a neighbor list can say where it ends.
import ../rules/network { name_key }
import ./lines { is_comment }

const word_ends = ascii_set(" \t,;")

// The place of the first colon that ends a word, as in "A: B". The one in "310:7" doesn't.
pub fn find_closing_colon(text: Str) -> Size? {
  for at, c in text.bytes {
    if c == ':' and (at + 1 == text.size or word_ends.has(text[at + 1])) { return at }
  }

  none
}

// Under a table, a colon before a no-break space counts too, since a list that passed for a row
// would lose its links without a word. Among lists, that line is either read or reported as an
// unknown name, so there a name may have such a colon.
pub fn looks_like_a_list(cell: Str) -> Bool {
  find_closing_colon(cell) is not none or cell.contains(":\u{a0}")
}

// Whether a list could have this name and read it back. That's all that an outside antenna needs.
pub fn can_be_listed(name: Str) -> Bool {
  not name_key(name).is_empty()
    and not is_comment(name)
    and find_closing_colon(name) is none
    and not name.bytes.any(c => c is ',' | ';' | '"' | '\t')
}

// A row's name can't begin with # at all. "#1,52,0" may be an antenna or a row that's commented
// out, and either guess could be wrong.
pub fn can_have_a_row(name: Str) -> Bool { can_be_listed(name) and not name.starts_with("#") }

pub const row_name_rule = "A name can't begin with #, or have a comma, a semicolon, a quotation mark or a colon that ends a word."
