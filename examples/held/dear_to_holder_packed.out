Machine: 64-bit words, 3 spare bits in each reference
Prices: test 1, jump 5, shift 5, load 4, store 1, allocate 10

type Use

  Encodings
    alternative  storage   tag  contents
    Use          tagged   none  id at +0, w at +8

  Test sequence
    always: Use

  Costs
    alternative  created  inspected  tests  jumps   cost  with all headers
    Use              100        100      0      0  2,000             2,100
    (total)                                        2,000             2,100
    This costs 4.7% less than giving everything a header.
    Its objects take 1,600 bytes, and would take 1,600 unpacked.
    No other choice of storage costs less.

  Samples
    Use(None, Missing)
      word     0000000000001000
      at 1000  0000000000000001 0000000000000001
      decoded  Use(None, Missing), after 0 tests

type Id

  Encodings
    alternative  storage    tag  contents
    Id           tagged       0  n at +0
    None         immediate    1

  Test sequence
    if word & 0x1 == 0x0: Id
    otherwise: None

  Costs
    alternative  created  inspected  tests  jumps   cost  with all headers
    Id                 0      1,000      1      0  5,000             9,000
    None               0         10      1      0     10                50
    (total)                                        5,010             9,050
    This costs 44.6% less than giving everything a header.
    Its objects take 0 bytes, and would take 0 unpacked.
    No other choice of storage costs less.
    As all immediates it would cost 6,010, and its holders might cost less.

  Samples
    Id(7)
      word     0000000000001000
      at 1000  0000000000000007
      decoded  Id(7), after 1 test

type Wide

  Encodings
    alternative  storage    tag  contents
    Some         tagged       0  n at +0
    Missing      immediate    1

  Test sequence
    if word & 0x1 == 0x0: Some
    otherwise: Missing

  Costs
    alternative  created  inspected  tests  jumps  cost  with all headers
    Some              10         10      1      0   160               210
    Missing            1          1      1      0     1                 5
    (total)                                         161               215
    This costs 25.1% less than giving everything a header.
    Its objects take 80 bytes, and would take 80 unpacked.
    No other choice of storage costs less.

  Samples
    Missing
      word     0000000000000001
      decoded  Missing, after 1 test

type Loose

  Encodings
    alternative  storage   tag  contents
    Loose        tagged   none  n at +0

  Test sequence
    always: Loose

  Costs
    alternative  created  inspected  tests  jumps  cost  with all headers
    Loose              0          1      0      0     4                 4
    (total)                                           4                 4
    This costs the same as giving everything a header.
    Its objects take 0 bytes, and would take 0 unpacked.
    No other choice of storage costs less.

  Samples
    Loose(7)
      word     0000000000001000
      at 1000  0000000000000007
      decoded  Loose(7), after 0 tests
