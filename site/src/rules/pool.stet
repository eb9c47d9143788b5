// The codes that a carrier has to work with, and those among them that it has set aside.
import json { Json }

// 5G has the most codes of any mobile standard, from 0 to 1007.
pub const highest_code = 1007

const digits = ascii_set("0123456789")

pub type Code = Int where 0 <= it <= highest_code

// A run of codes, with both of its ends included.
pub data Span { first: Code, last: Code } where first <= last
pub data Pool { range: Span, reserved: List<Span> = [] }

Span is Json
Pool is Json

pub const lte_pool = Pool { range: Span { first: 0, last: 503 } }

pub fn Span.has(self, code: Code) -> Bool { @first <= code <= @last }

pub fn Pool.is_reserved(self, code: Code) -> Bool { @reserved.any(span => span.has(code)) }

// Whether the code may be given to an antenna.
pub fn Pool.allows(self, code: Code) -> Bool {
  claim result
    == (@range.first <= code <= @range.last
      and every span in @reserved { code < span.first or code > span.last })

  @range.has(code) and not @is_reserved(code)
}

pub fn parse_code(text: Str) -> Code? { Code.of(try text.trim().parse_digits(10)) }

// Reads "7" or "7-12". A word processor's dash will do for the hyphen.
pub fn parse_span(text: Str) -> Span? {
  plain = text.replace("–", "-")
  (start, end) = plain.cut('-')
  first = try parse_code(start)
  last = try parse_code(end else start)
  if first > last { return none }
  Span { first, last }
}

// Reads a list such as "0-5, 17". It's none if any part can't be read, since to skip that part
// would free codes that were meant to be reserved.
pub fn parse_spans(text: Str) -> List<Span>? {
  if has_thousands_comma(text) { return none }
  var spans = List<Span>()
  for part in text.split(',') {
    if not part.is_blank() { spans.push(try parse_span(part)) }
  }

  spans
}

// "1,003" may be one code or two. No code is as high as 1,100, so that can only be two.
pub fn has_thousands_comma(text: Str) -> Bool {
  parts = text.split(',').list()
  for at in 1..parts.size {
    (before, after) = (parts[at - 1], parts[at])
    ends_with_one = before[before.trim_end_chars(digits).size..] == "1"
    if ends_with_one and after.starts_with("0") and after.bytes.skip(0, digits) == 3 { return true }
  }

  false
}

pub fn Span.written(self) -> Text {
  if @first == @last { "{@first}" } else { "{@first}-{@last}" }
}

pub fn write_spans(spans: [Span]) -> Text { spans.map(span => span.written()).join(", ") }
