Machine: 64-bit words, 3 spare bits in each reference
Prices: test 1, jump 5, shift 1, load 4, store 1, allocate 10

type Unit

  Encodings
    alternative  storage     tag  contents
    U            immediate  none

  Test sequence
    always: U

  Costs
    alternative  created  inspected  tests  jumps  cost  with all headers
    U                100        100      0      0     0                 0
    (total)                                           0                 0
    This costs the same as giving everything a header.
    No other choice of storage costs less.

  Samples
    U
      word     0000000000000000
      decoded  U, after 0 tests

type Wide

  Encodings
    alternative  storage     tag  contents
    W            immediate  none  u in no bits, n in bits 0-63

  Test sequence
    always: W

  Costs
    alternative  created  inspected  tests  jumps  cost  with all headers
    W                 10         10      0      0    40               210
    (total)                                          40               210
    This costs 80.9% less than giving everything a header.
    No other choice of storage costs less.

  Samples
    W(U, 18446744073709551615)
      word     ffffffffffffffff
      decoded  W(U, 18446744073709551615), after 0 tests
