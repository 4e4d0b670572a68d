Machine: 16-bit words, 2 spare bits in each reference
Prices: test 1, jump 5, shift 1, load 4, store 1, allocate 10

type Atom

  Encodings
    alternative  storage    tag  contents
    Letter       tagged      00  c at +0 (2 words)
    Real         tagged      01  x at +0 (2 words)
    Nil          immediate   10

  Test sequence
    if word & 0x3 == 0x0: Letter
    if word & 0x3 == 0x1: Real
    otherwise: Nil

  Costs
    alternative  created  inspected  tests  jumps     cost  with all headers
    Letter         2,000      9,000      1      0  105,000           143,000
    Real           1,000      3,000      2      0   42,000            55,000
    Nil               10        500      2      0    1,000             3,000
    (total)                                        148,000           201,000
    This costs 26.3% less than giving everything a header.
    No other choice of storage costs less.

  Samples
    Letter('\u{d800}')
      word     1000
      at 1000  d800 0000
      decoded  Letter('\u{d800}'), after 1 test
    Letter('\u{10ffff}')
      word     1000
      at 1000  ffff 0010
      decoded  Letter('\u{10ffff}'), after 1 test
    Real(-1.5)
      word     1001
      at 1000  0000 bfc0
      decoded  Real(-1.5), after 2 tests
