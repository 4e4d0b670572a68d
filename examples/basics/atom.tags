# From one profile. This file starts with a byte-order mark.
# atom.out is the report with no options.
# atom_16_bits.out is the report with --word-bits 16 --tag-bits 2.

type Atom {
  Letter(c: char) created 2_000 inspected 9000
  Real(x: f32) created 1_000 inspected 3000
  Nil created 10 inspected 500  # Nil(x: u8)
}
sample Atom: Letter('\u{d800}')
sample Atom: Letter('\u{10ffff}')
sample Atom: Real(-1.5)
