Machine: 64-bit words, 3 spare bits in each reference
Prices: test 1, jump 5, shift 1, load 4, store 1, allocate 10

type Small

  Encodings
    alternative  storage    tag  contents
    Int          immediate    0  signed n in bits 1-63
    Nil          immediate    1

  Test sequence
    if word & 0x1 == 0x0: Int
    otherwise: Nil

  Costs
    alternative  created  inspected  tests  jumps  cost  with all headers
    Int                9          9      1      0    27               189
    Nil                1          1      1      0     1                 5
    (total)                                          28               194
    This costs 85.5% less than giving everything a header.
    No other choice of storage costs less.

  Samples
    Int(-1)
      word     fffffffffffffffe
      decoded  Int(-1), after 1 test

type Box

  Encodings
    alternative  storage   tag  contents
    Box          tagged   none  v at +0, name at +8, signed n at +16 (low 8 bits)

  Test sequence
    always: Box

  Costs
    alternative  created  inspected  tests  jumps  cost  with all headers
    Box                1          1      0      0    25                26
    (total)                                          25                26
    This costs 3.8% less than giving everything a header.
    No other choice of storage costs less.

  Samples
    Box(Int(-1), "", -1)
      word     0000000000001008
      at 1000  0000000000000000
      at 1008  fffffffffffffffe 0000000000001000 00000000000000ff
      decoded  Box(Int(-1), "", -1), after 0 tests
