Machine: 64-bit words, 3 spare bits in each reference
Prices: test 1, jump 5, shift 1, load 4, store 1, allocate 10

type Atom

  Encodings
    alternative  storage    tag  contents
    Letter       immediate   00  c in bits 2-22
    Real         immediate   01  x in bits 2-33
    Nil          immediate   10

  Test sequence
    if word & 0x3 == 0x0: Letter
    if word & 0x3 == 0x1: Real
    otherwise: Nil

  Costs
    alternative  created  inspected  tests  jumps    cost  with all headers
    Letter         2,000      9,000      1      0  20,000           105,000
    Real           1,000      3,000      2      0  10,000            42,000
    Nil               10        500      2      0   1,000             3,000
    (total)                                        31,000           150,000
    This costs 79.3% less than giving everything a header.
    No other choice of storage costs less.

  Samples
    Letter('\u{d800}')
      word     0000000000036000
      decoded  Letter('\u{d800}'), after 1 test
    Letter('\u{10ffff}')
      word     000000000043fffc
      decoded  Letter('\u{10ffff}'), after 1 test
    Real(-1.5)
      word     00000002ff000001
      decoded  Real(-1.5), after 2 tests
