Machine: 64-bit words, 3 spare bits in each reference
Prices: test 1, jump 5, shift 5, load 4, store 1, allocate 10

type Id

  Encodings
    alternative  storage   tag  contents
    Id           tagged   none  n at +0

  Test sequence
    always: Id

  Costs
    alternative  created  inspected  tests  jumps  cost  with all headers
    Id                 1          7      0      0    39                40
    (total)                                          39                40
    This costs 2.5% less than giving everything a header.
    No other choice of storage costs less.
    As all immediates it would cost 40, and its holders might cost less.

  Samples
    Id(7)
      word     0000000000001000
      at 1000  0000000000000007
      decoded  Id(7), after 0 tests

type Use

  Encodings
    alternative  storage   tag  contents
    Use          tagged   none  id at +0

  Test sequence
    always: Use

  Costs
    alternative    created  inspected  tests  jumps        cost  with all headers
    Use          1,000,000          0      0      0  11,000,000        12,000,000
    (total)                                          11,000,000        12,000,000
    This costs 8.3% less than giving everything a header.
    No other choice of storage costs less.

  Samples
    Use(Id(7))
      word     0000000000001008
      at 1000  0000000000000007
      at 1008  0000000000001000
      decoded  Use(Id(7)), after 0 tests
