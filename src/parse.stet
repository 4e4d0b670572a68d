// Reads the input file. README.md describes its language.
import scan { Scanner }
import ./literals
import ./schema {
  Alternative, Count, Field, Instance, Kind, Notation, Range, Scalar, Schema, Variant,
}
import ./tokens

// Types may refer to later ones, so each gets its number when it's first mentioned.
type Mentions { by_name: Map<Text, Mention> = Map() }
type Mention { number: Size, offset: Size }

fn Mentions.number(edit self, name: Str, offset: Size) -> Size {
  next = @by_name.size
  @by_name.get_or_insert(name, Mention { number: next, offset }).number
}

pub fn parse(text: Str) -> Schema {
  var input = tokens.scanner(text)
  var types = parse_types(edit input)
  positions = Map.of_pairs(List.filled_by(types.variants.size, at => (types.variants[at].name, at)))
  reader = literals.Reader(types)
  var samples = List.filled(types.variants.size, List<Instance>())
  while tokens.eat_keyword(edit input, "sample") {
    at = tokens.start(edit input)
    name = tokens.name(edit input, "the name of a type")
    variant = positions.get(name) else fail input.error_at(at, "there's no type called {name}")
    input.expect_token(":")
    samples[variant].push(reader.parse(edit input, variant))
  }

  if input.skip_to_token() is not none { fail input.error("expected types, and then samples") }
  for at, given in take samples { types.variants[at].samples = given }
  types
}

fn parse_types(edit input: Scanner) -> Schema {
  var variants = List<Variant>(), positions = Map<Text, Size>(), mentions = Mentions {}
  tokens.expect_keyword(edit input, "type")
  loop {
    at = tokens.start(edit input)
    name = tokens.name(edit input, "the name of a type")
    if built_in(name) is not none { fail input.error_at(at, "{name} is a built-in type") }
    if positions.has(name) {
      fail input.error_at(at, "there's already a type called {name}")
    }

    positions[name] = variants.size
    variants.push(Variant { name, alternatives: parse_alternatives(edit input, edit mentions) })
    if not tokens.eat_keyword(edit input, "type") { break }
  }

  var position_by_number = List<Size>()
  for name, mention in mentions.by_name {
    position =
      positions.get(name) else fail input.error_at(mention.offset, "there's no type called {name}")
    position_by_number.push(position)
  }

  for edit variant in variants {
    for edit alternative in variant.alternatives {
      for edit field in alternative.fields {
        if field.kind is :variant(number) { field.kind = :variant(position_by_number[number]) }
      }
    }
  }

  Schema { variants }
}

fn parse_alternatives(edit input: Scanner, edit mentions: Mentions) -> List<Alternative> {
  var alternatives = List<Alternative>(), names = Set<Text>()
  input.expect_token("\{")
  loop {
    at = tokens.start(edit input)
    name = tokens.name(edit input, "the name of an alternative")
    if names.has(name) { fail input.error_at(at, "{name} is already in this type") }
    names.add(name)
    fields = parse_fields(edit input, edit mentions)
    created = parse_count(edit input, "created")
    inspected = parse_count(edit input, "inspected")
    alternatives.push(Alternative { name, fields, created, inspected })
    if input.eat_token("}") { return alternatives }
  }
}

fn parse_fields(edit input: Scanner, edit mentions: Mentions) -> List<Field> {
  var fields = List<Field>(), names = Set<Text>()
  if not input.eat_token("(") { return fields }
  loop {
    at = tokens.start(edit input)
    name = tokens.name(edit input, "the name of a field")
    if names.has(name) {
      fail input.error_at(at, "there's already a field called {name}")
    }

    names.add(name)
    input.expect_token(":")
    fields.push(Field { name, kind: parse_kind(edit input, edit mentions) })
    if not input.eat_token(",") { break }
  }

  input.expect_token(")")
  fields
}

fn parse_kind(edit input: Scanner, edit mentions: Mentions) -> Kind {
  if tokens.is_at_number(edit input) { return scalar(:integer, parse_range(edit input)) }
  at = tokens.start(edit input)
  name = tokens.name(edit input, "a field's type")
  built_in(name) else :variant(mentions.number(name, at))
}

fn parse_range(edit input: Scanner) -> Range {
  at = tokens.start(edit input)
  low = tokens.number(edit input)
  input.expect_token("..")
  high = tokens.number(edit input)
  if high < low { fail input.error_at(at, "this range is empty") }
  if high - low >= 1 << 64 {
    fail input.error_at(at, "this range needs more than 64 bits")
  }

  Range { low, high }
}

fn parse_count(edit input: Scanner, label: Str) -> Count {
  tokens.expect_keyword(edit input, label)
  at = tokens.start(edit input)
  number = tokens.number(edit input)
  if not 0 <= number <= Int.max_value() { fail input.error_at(at, "a count is from 0 to 2^63 - 1") }
  Int(number)
}

fn built_in(name: Str) -> Kind? {
  match name {
    "bool" => scalar(:bool, schema.unsigned(1))
    "char" => scalar(:char, Range { low: 0, high: 0x10ffff })
    "f32" => scalar(:f32, schema.unsigned(32))
    "f64" => scalar(:f64, schema.unsigned(64))
    "text" => :text
    else => scalar(:integer, try integer_range(name))
  }
}

// Returns the range of u1 to u64, or of i1 to i64.
fn integer_range(name: Str) -> Range? {
  width = try name[1..].bytes.parse_digits(10)
  if not 1 <= width <= 64 { return none }
  match name[0] {
    'u' => schema.unsigned(width)
    'i' => schema.signed(width)
    else => none
  }
}

fn scalar(notation: Notation, range: Range) -> Kind { :scalar(Scalar { notation, range }) }
