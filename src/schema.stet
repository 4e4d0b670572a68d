// The variant types that a user describes, with their fields, counts and sample values.

pub type Count = Int where it >= 0

pub data Schema { variants: List<Variant> }
pub data Variant { name: Text, alternatives: List<Alternative>, samples: List<Instance> = [] }
pub data Alternative { name: Text, fields: List<Field>, created: Count, inspected: Count }
pub data Field { name: Text, kind: Kind }

pub type Kind =
  | scalar(Scalar)
  | text           // a string of any length
  | variant(Size)  // a position in Schema.variants

// Every scalar is a whole number in a range. A float is the number that its bits spell.
pub data Scalar { notation: Notation, range: Range }
pub type Notation = integer | bool | char | f32 | f64

// A value of a variant type. `alternative` is a position in Variant.alternatives.
pub data Instance { alternative: Size, fields: List<Value> }
pub type Value = scalar(Number) | text(Text) | instance(Instance)

// Any signed or unsigned number of 64 bits.
pub type Number = i128 where -(1 << 63) <= it < 1 << 64

// Both ends are included. There are at most 2^64 numbers between them.
pub data Range { low: Number, high: Number } where 0 <= high - low < 1 << 64

pub type Width = Int where 0 <= it <= 64

// A type is held if any field has that type.
pub spec fn Schema.is_held(self, at: Size) -> Bool {
  any variant in @variants {
    any alternative in variant.alternatives {
      any field in alternative.fields { field.kind == :variant(at) }
    }
  }
}

pub fn Schema.held_types(self) -> List<Bool> {
  claim result.size == @variants.size and every at, found in result { found == @is_held(at) }

  var is_held = List.filled(@variants.size, false)
  for variant in @variants {
    for alternative in variant.alternatives {
      for field in alternative.fields {
        if field.kind is :variant(inner) { is_held[inner] = true }
      }
    }
  }

  is_held
}

pub fn Field.is_signed(self) -> Bool { @kind is :scalar(scalar) and scalar.range.is_signed() }

pub fn Alternative.ends_signed(self) -> Bool { @fields.last() is some(last) and last.is_signed() }

pub fn unsigned(width: Width) -> Range { Range { low: 0, high: (i128(1) << width) - 1 } }

pub fn signed(width: Width) -> Range {
  require width > 0

  half = i128(1) << (width - 1)
  Range { low: -half, high: half - 1 }
}

// Returns the fewest bits that give each number in the range a pattern of its own.
pub fn Range.width(self) -> Width {
  claim @high - @low < 1 << result
  claim result == 0 or @high - @low >= 1 << (result - 1)

  u64(@high - @low).bit_width()
}

// Such a range is stored in two's complement. Any other is stored as the distance from its low end.
pub fn Range.is_signed(self) -> Bool { @width() > 0 and self == signed(@width()) }

pub fn Range.has(self, number: Number) -> Bool { @low <= number <= @high }

pub fn Range.size(self) -> i128 { @high - @low + 1 }
