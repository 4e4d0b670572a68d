// The machine that the values have to live on.

pub type WordBits = Int where it == 16 or it == 32 or it == 64, "has to be 16, 32 or 64"
pub type Price = Int where 0 <= it <= 1_000_000

// Objects are aligned so that the low `tag_bits` bits of every address are zero. `packs` lets
// an object's small fields share words, and `extends_signs` carries the sign of an immediate's last
// field to the top of the word.
pub data Machine {
  word_bits: WordBits = 64,
  tag_bits: Size = 3,
  prices: Prices = Prices {},
  packs: Bool = false,
  extends_signs: Bool = false,
} where tag_bits < word_bits

pub data Prices {
  test: Price = 1,       // masking a word, comparing it and branching
  jump: Price = 5,       // jumping through a table
  shift: Price = 1,      // moving a field into or out of an immediate or a shared word
  load: Price = 4,       // reading a word of an object
  store: Price = 1,      // writing a word of an object
  allocate: Price = 10,  // making room for an object, and collecting it later
}

pub fn Machine.word_bytes(self) -> Size { @word_bits / 8 }

// Returns how many words a field takes if it has them to itself.
pub fn Machine.words_for(self, bits: Size) -> Size {
  claim result >= 1 and bits <= result * @word_bits
  claim result == 1 or (result - 1) * @word_bits < bits

  max(bits.ceil_div(@word_bits), 1)
}

// Objects start only at multiples of 2^tag_bits bytes, so each takes whole blocks of that size.
pub fn Machine.blocks_for(self, words: Size) -> i128 {
  block_bytes = i128(1) << @tag_bits
  (words * @word_bytes() + block_bytes - 1) / block_bytes
}
