// The names and numbers of the input language.
import scan { Scanner }
import ./schema { Number }

const name_chars = ascii_set_where(c => c.is_letter() or c.is_digit() or c == '_')
const number_chars = ascii_set("0123456789_-")
const byte_order_mark = "\u{feff}"

pub fn scanner(text: Str) -> Scanner {
  scan.new(text.trim_prefix(byte_order_mark), scan.Comments { line: "#" })
}

// Returns the offset of the next token, for an error that's only noticed after it's been read.
pub fn start(edit input: Scanner) -> Size {
  _ = input.skip_to_token()
  input.offset()
}

pub fn eat_keyword(edit input: Scanner, keyword: Str) -> Bool {
  input.eat_keyword(keyword, name_chars)
}

pub fn expect_keyword(edit input: Scanner, keyword: Str) {
  at = start(edit input)
  if not eat_keyword(edit input, keyword) { fail input.error_at(at, "expected `{keyword}`") }
}

// `what` describes the name, for an error.
pub fn name(edit input: Scanner, what: Str) -> Text {
  at = start(edit input)
  word = input.eat_word(name_chars)
  if word.is_empty() or word[0].is_digit() { fail input.error_at(at, "expected {what}") }
  word
}

pub fn is_at_number(edit input: Scanner) -> Bool {
  input.skip_to_token() is some(byte) and (byte.is_digit() or byte == '-')
}

// Reads a decimal number, which may have underscores among its digits.
pub fn number(edit input: Scanner) -> Number {
  at = start(edit input)
  digits = input.eat_word(number_chars).replace("_", "")
  parsed = i128.parse(digits) catch _ { fail input.error_at(at, "expected a whole number") }
  Number.of(parsed) else fail input.error_at(at, "this number needs more than 64 bits")
}
