// Runs of bits in a word, and the numbers that they stand for.
import ./schema { Number, Range, Width }

pub fn mask(width: Width) -> u64 {
  claim result == (1 << width) - 1

  if width == 64 { u64.max_value() } else { (u64(1) << width) - 1 }
}

// Adds a field above those that the word already has.
pub fn insert(word: u64, offset: Width, width: Width, field: u64) -> u64 {
  require offset + width <= 64, word <= mask(offset), field <= mask(width)
  proved require offset + width <= 64, word <= mask(offset), field <= mask(width)

  // The field can be read back, and nothing is changed below it or set above it.
  claim extract(result, offset, width) == field
  claim result & mask(offset) == word
  claim result <= mask(offset + width)

  if width == 0 { word } else { word | (field << offset) }
}

// Copies the highest of a word's `width` bits into all those above it and below `top`.
pub fn extend_sign(word: u64, width: Width, top: Width) -> u64 {
  require 0 < width <= top, word <= mask(width)
  claim result & mask(width) == word and result <= mask(top)
  claim as_signed(result, top) == as_signed(word, width)

  if word <= mask(width - 1) { word } else { word | (mask(top) & ~mask(width)) }
}

// Reads a word of this width in two's complement.
pub spec fn as_signed(word: u64, width: Width) -> Int {
  if 2 * word < 1 << width { word } else { word - (1 << width) }
}

// Replaces a run of bits, wherever it is in the word.
pub fn deposit(word: u64, offset: Width, width: Width, field: u64) -> u64 {
  require offset + width <= 64, field <= mask(width)
  claim extract(result, offset, width) == field
  claim result & mask(offset) == word & mask(offset)
  claim offset + width == 64 or result >> (offset + width) == word >> (offset + width)

  if width == 0 { word } else { (word & ~(mask(width) <<% offset)) | (field <<% offset) }
}

pub proof fn deposit_keeps(
  word: u64,
  offset: Width,
  width: Width,
  field: u64,
  from: Width,
  count: Width,
) {
  require offset + width <= 64, field <= mask(width), from + count <= 64
  require from + count <= offset or offset + width <= from
  claim extract(deposit(word, offset, width, field), from, count) == extract(word, from, count)

  changed = deposit(word, offset, width, field)
  if from + count <= offset {
    low_fields_agree(word, word & mask(offset), offset, from, count)
    low_fields_agree(changed, word & mask(offset), offset, from, count)
  } else if count > 0 {
    high_bits_agree(changed, word, offset + width, from)
  }
}

pub proof fn deposit_fits(word: u64, offset: Width, width: Width, field: u64, top: Width) {
  require offset + width <= top, field <= mask(width), word <= mask(top)
  claim deposit(word, offset, width, field) <= mask(top)

  if top < 64 {
    changed = deposit(word, offset, width, field)
    high_bits_agree(changed, word, offset + width, top)
    fits_without_high_bits(changed, top)
  }
}

proof fn high_bits_agree(a: u64, b: u64, low: Width, from: Width) {
  require low <= from < 64, a >> low == b >> low
  claim a >> from == b >> from
}

proof fn fits_without_high_bits(word: u64, top: Width) {
  require top < 64
  claim (word <= mask(top)) == (word >> top == 0)
}

pub fn extract(word: u64, offset: Width, width: Width) -> u64 {
  require offset + width <= 64
  claim result == word / (1 << offset) % (1 << width)

  if width == 0 { 0 } else { (word >> offset) & mask(width) }
}

// Words that agree on their low bits agree on every field among those bits.
pub proof fn low_fields_agree(a: u64, b: u64, low: Width, offset: Width, width: Width) {
  require a & mask(low) == b, offset + width <= low
  claim extract(a, offset, width) == extract(b, offset, width)
  claim a & mask(width) == b & mask(width)
}

// Returns the bits that stand for a number, of which there are `range.width()`.
pub fn from_number(range: Range, number: Number) -> u64 {
  require range.has(number)

  claim result <= mask(range.width())
  claim to_number(range, result) == number

  if not range.is_signed() { return u64(number - range.low) }
  u64(if number < 0 { number + range.size() } else { number })
}

pub fn to_number(range: Range, field: u64) -> Number {
  if not range.is_signed() { return range.low + field }
  if field > range.high { field - range.size() } else { field }
}

// An arithmetic shift reads a signed field that has a word's highest bits.
pub proof fn shift_reads_top_field(word: u64, offset: Width, range: Range, number: Number) {
  require range.is_signed(), range.has(number), offset + range.width() <= 64
  require word <= mask(offset + range.width())
  require extract(word, offset, range.width()) == from_number(range, number)
  claim as_signed(word, offset + range.width()) >> offset == number
}
