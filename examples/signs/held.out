Machine: 64-bit words, 3 spare bits in each reference
Prices: test 1, jump 5, shift 1, load 4, store 1, allocate 10

type Small

  Encodings
    alternative  storage    tag  contents
    Int          immediate    0  signed n in bits 1-63
    Nil          immediate    1
    Where a field has only some bits of this word, the sign ends at bit 8, not 63.

  Test sequence
    if word & 0x1 == 0x0: Int
    otherwise: Nil

  Costs
    alternative  created  inspected  tests  jumps  cost  with all headers
    Int                9          9      1      0    27               189
    Nil                1          1      1      0     1                 5
    (total)                                          28               194
    This costs 85.5% less than giving everything a header.
    No other choice of storage costs less.

  Samples
    Int(-1)
      word     fffffffffffffffe
      decoded  Int(-1), after 1 test

type Wrap

  Encodings
    alternative  storage     tag  contents
    Wrap         immediate  none  v in bits 0-8

  Test sequence
    always: Wrap

  Costs
    alternative  created  inspected  tests  jumps  cost  with all headers
    Wrap               1          1      0      0     2                16
    (total)                                           2                16
    This costs 87.5% less than giving everything a header.
    No other choice of storage costs less.

  Samples
    Wrap(Int(-1))
      word     00000000000001fe
      decoded  Wrap(Int(-1)), after 0 tests
