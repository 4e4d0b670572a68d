// Reads and writes sample values, such as Pair(Fixnum(-1), String("a\n")).
import scan { Scanner }
import ./schema { Instance, Kind, Notation, Number, Scalar, Schema, Value }
import ./tokens

// This also bounds the recursion of everything else that walks a sample.
const max_nesting = 2000

const float_chars = ascii_set_where(c => c.is_letter() or c.is_digit() or c is '+' | '-' | '.')
const hex_digits = ascii_set("0123456789abcdefABCDEF")

// `positions` has each type's alternatives by name, since there may be very many.
pub type Reader { types: read Schema, positions: List<Map<Text, Size>> }

pub fn Reader.new(types: Schema) -> Reader {
  positions = types.variants.map(variant => {
    alternatives = variant.alternatives
    Map.of_pairs(List.filled_by(alternatives.size, at => (alternatives[at].name, Size(at))))
  })

  Reader { types, positions }
}

pub fn Reader.parse(self, edit input: Scanner, variant: Size) -> Instance {
  at = tokens.start(edit input)
  @parse_instance(edit input, variant) catch TooDeep {} {
    fail input.error_at(at, "this sample is nested more than {max_nesting} deep")
  }
}

fn Reader.parse_instance(self, edit input: Scanner, variant: Size) -> Instance {
  max_depth max_nesting

  owner = @types.variants[variant]
  at = tokens.start(edit input)
  name = tokens.name(edit input, "an alternative of {owner.name}")
  alternative = @positions[variant].get(name)
    else fail input.error_at(at, "{owner.name} has no alternative called {name}")

  var fields = List<Value>()
  for field in owner.alternatives[alternative].fields {
    input.expect_token(if fields.is_empty() { "(" } else { "," })
    fields.push(match field.kind {
      :scalar(scalar) => :scalar(parse_scalar(edit input, scalar))
      :text => :text(parse_text(edit input))
      :variant(inner) => :instance(@parse_instance(edit input, inner))
    })
  }

  if not fields.is_empty() { input.expect_token(")") }
  Instance { alternative, fields }
}

fn parse_scalar(edit input: Scanner, scalar: Scalar) -> Number {
  at = tokens.start(edit input)
  number: Number = match scalar.notation {
    :integer => tokens.number(edit input)
    :bool => parse_bool(edit input)
    :char => parse_char(edit input)
    :f32 | :f64 => float_bits(input.eat_word(float_chars), scalar.notation)
      else fail input.error_at(at, "expected a number that fits an {scalar.notation.name}")
  }

  range = scalar.range
  if not range.has(number) {
    fail input.error_at(at, "this is outside {range.low}..{range.high}")
  }

  number
}

fn parse_bool(edit input: Scanner) -> Number {
  if tokens.eat_keyword(edit input, "false") { return 0 }
  if tokens.eat_keyword(edit input, "true") { return 1 }
  fail input.error("expected true or false")
}

fn float_bits(word: Str, notation: Notation) -> u64? {
  special = word.to_inf_or_nan()
  if notation == :f64 { return (special else try word.to_float()).bits() }
  u64((special.map(x => F32(x)) else try word.to_f32()).bits())
}

fn parse_char(edit input: Scanner) -> u32 {
  input.expect_token("'")
  code = parse_code_point(edit input)
  if not input.eat("'") { fail input.error("expected a closing quote") }
  code
}

fn parse_text(edit input: Scanner) -> Text {
  input.expect_token("\"")
  var text = ""
  while not input.eat("\"") {
    at = input.offset()
    code = parse_code_point(edit input)
    text.push_char(Char.of(code) else fail input.error_at(at, "this isn't a character"))
  }

  text
}

fn parse_code_point(edit input: Scanner) -> u32 {
  at = input.offset()
  first = input.next() else fail input.error("expected a closing quote")
  if first == '\n' { fail input.error_at(at, "expected a closing quote") }
  if first != '\\' { return u32(Int(first)) }
  if input.eat("u\{") {
    digits = input.eat_while(hex_digits)
    if digits.bytes.parse_digits(16) is some(code) and code <= 0x10ffff and input.eat("}") {
      return u32(code)
    }
  } else if input.next() is some(escaped) {
    if escaped == 'n' { return 10 }
    if escaped is '\\' | '\'' | '"' { return u32(Int(escaped)) }
  }

  fail input.error_at(at, `expected \n, \\, \', \" or a code point such as \u{1f600}`)
}

// Writes a value as a Reader reads it.
pub fn show(types: Schema, variant: Size, instance: Instance) -> Text {
  var text = ""
  add_value(edit text, types, :variant(variant), :instance(instance))
  text
}

fn add_value(edit text: Text, types: Schema, kind: Kind, value: Value) {
  match (kind, value) {
    (:scalar(scalar), :scalar(number)) => text.add(show_scalar(scalar.notation, number))
    (:text, :text(string)) => {
      text.push('"')
      for char in string.chars { text.add(show_code_point(u32(Int(char)), quote: '"')) }
      text.push('"')
    }
    (:variant(variant), :instance(instance)) => {
      alternative = types.variants[variant].alternatives[instance.alternative]
      text.add(alternative.name)
      for at, field in alternative.fields {
        text.add(if at == 0 { "(" } else { ", " })
        add_value(edit text, types, field.kind, instance.fields[at])
      }

      if not alternative.fields.is_empty() { text.push(')') }
    }
    else => panic("a value has its field's kind")
  }
}

fn show_scalar(notation: Notation, number: Number) -> Text {
  match notation {
    :integer => "{number}"
    :bool => "{number == 1}"
    :char => "'{show_code_point(u32(number), quote: '\'')}'"
    // A float's own text leaves out the sign of a zero.
    :f32 if number == 1 << 31 => "-0"
    :f64 if number == 1 << 63 => "-0"
    :f32 => "{F32.from_bits(u32(number))}"
    :f64 => "{F64.from_bits(u64(number))}"
  }
}

fn show_code_point(code: u32, quote: Char) -> Text {
  if Char.of(code) is some(char) {
    if char == '\n' { return `\n` }
    if char == '\\' or char == quote { return "\\{char}" }

    // The last planes are for private use, and have nothing to show.
    if not char.is_unsafe_to_print() and code < 0xf0000 { return "{char}" }
  }

  "\\u\{{code.hex(1)}}"
}
