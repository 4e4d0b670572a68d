// Makes up samples for a type that was given none. Each alternative gets one with all its fields at
// their lowest and one with them at their highest, since that's where a field would overflow.
import ./schema { Alternative, Instance, Number, Scalar, Schema, Value }

// The smallest value of a type can be exponentially large, and then it's no use as a sample.
const max_parts = 1000

type End = lowest | highest

// For each type, the alternative that has its smallest value. It's none if that's too large or
// endless, as it is for a list that has no end.
pub type Inventor { types: read Schema, smallest: List<Smallest?> }
data Smallest { alternative: Size, parts: Size }

pub fn Inventor.new(types: Schema) -> Inventor {
  var inventor = Inventor { types, smallest: List<Smallest?>.filled(types.variants.size, none) }
  while inventor.find_smaller() {}
  inventor
}

// Returns whether it found any.
fn Inventor.find_smaller(edit self) -> Bool {
  types = @types
  var has_found = false
  for at, variant in types.variants {
    for position, alternative in variant.alternatives {
      parts = @parts(alternative) else continue
      if parts < (@smallest[at]?.parts else max_parts + 1) {
        @smallest[at] = Smallest { alternative: position, parts }
        has_found = true
      }
    }
  }

  has_found
}

fn Inventor.parts(self, alternative: Alternative) -> Size? {
  var total: Size = 1
  for field in alternative.fields {
    total += if field.kind is :variant(inner) { try @smallest[inner]?.parts } else { 1 }
  }

  total
}

// Leaves out an alternative if one of its fields has no value that's small enough.
pub fn Inventor.samples(self, variant: Size) -> List<Instance> {
  var samples = List<Instance>()
  for at, alternative in @types.variants[variant].alternatives {
    if @parts(alternative) is none { continue }
    for end in End.all { samples.push(@instance(variant, at, end)) }
  }

  samples.dedup()
  samples
}

fn Inventor.instance(self, variant: Size, alternative: Size, end: End) -> Instance {
  var fields = List<Value>()
  for field in @types.variants[variant].alternatives[alternative].fields {
    fields.push(match field.kind {
      :scalar(scalar) => :scalar(extreme(scalar, end))
      :text => :text(if end == :lowest { "" } else { "sample" })
      :variant(inner) => {
        smallest = @smallest[inner] else panic("`parts` found a value for each field")
        :instance(@instance(inner, smallest.alternative, end))
      }
    })
  }

  Instance { alternative, fields }
}

fn extreme(scalar: Scalar, end: End) -> Number {
  match (scalar.notation, end) {
    (:f32, :lowest) => F32.min_value().bits()
    (:f32, :highest) => F32.max_value().bits()
    (:f64, :lowest) => F64.min_value().bits()
    (:f64, :highest) => F64.max_value().bits()
    (:integer | :bool | :char, :lowest) => scalar.range.low
    (:integer | :bool | :char, :highest) => scalar.range.high
  }
}
