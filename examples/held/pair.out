Machine: 64-bit words, 3 spare bits in each reference
Prices: test 1, jump 5, shift 1, load 4, store 1, allocate 10

type Slot

  Encodings
    alternative  storage    tag  contents
    Empty        immediate   01
    Deleted      immediate   11
    Full         immediate    0  k in bits 1-31

  Test sequence
    if word & 0x1 == 0x0: Full
    if word & 0x3 == 0x1: Empty
    otherwise: Deleted

  Costs
    alternative  created  inspected  tests  jumps  cost  with all headers
    Empty             10         10      2      0    20                60
    Deleted           10         10      2      0    20                60
    Full             100        100      1      0   300             2,100
    (total)                                         340             2,220
    This costs 84.6% less than giving everything a header.
    No other choice of storage costs less.

  Samples
    Empty
      word     0000000000000001
      decoded  Empty, after 2 tests
    Full(2147483647)
      word     00000000fffffffe
      decoded  Full(2147483647), after 1 test

type Two

  Encodings
    alternative  storage     tag  contents
    Two          immediate  none  a in bits 0-31, b in bits 32-63

  Test sequence
    always: Two

  Costs
    alternative  created  inspected  tests  jumps    cost  with all headers
    Two            1,000      5,000      0      0  12,000            53,000
    (total)                                        12,000            53,000
    This costs 77.3% less than giving everything a header.
    No other choice of storage costs less.

  Samples
    Two(Deleted, Full(2147483647))
      word     fffffffe00000003
      decoded  Two(Deleted, Full(2147483647)), after 0 tests
