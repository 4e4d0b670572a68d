// Runs of bits in a word.
import ./schema { Width }

pub fn mask(width: Width) -> u64 {
  if width == 64 { u64.max_value() } else { (u64(1) << width) - 1 }
}
