Machine: 64-bit words, 3 spare bits in each reference
Prices: test 1, jump 5, shift 1, load 4, store 1, allocate 10

type Chain

  Encodings
    alternative  storage    tag  contents
    End          immediate    1
    Link         tagged       0  a at +8 bits 0-31, mark in no bits, next at +0, b at +8 bits 32-63

  Test sequence
    if word & 0x1 == 0x0: Link
    otherwise: End

  Costs
    alternative  created  inspected  tests  jumps   cost  with all headers
    End                5          5      1      0      5                25
    Link             100        300      1      0  5,100             6,000
    (total)                                        5,105             6,025
    This costs 15.2% less than giving everything a header.
    Its objects take 1,600 bytes, and would take 3,200 unpacked.
    No other choice of storage costs less.

  Samples
    Link(Full(2147483647), U, End, Deleted)
      word     0000000000001000
      at 1000  0000000000000001 00000003fffffffe
      decoded  Link(Full(2147483647), U, End, Deleted), after 1 test

type Slot

  Encodings
    alternative  storage    tag  contents
    Empty        immediate   01
    Deleted      immediate   11
    Full         immediate    0  k in bits 1-31

  Test sequence
    if word & 0x1 == 0x0: Full
    if word & 0x3 == 0x1: Empty
    otherwise: Deleted

  Costs
    alternative  created  inspected  tests  jumps  cost  with all headers
    Empty             10         10      2      0    20                60
    Deleted           10         10      2      0    20                60
    Full             100        100      1      0   300             1,800
    (total)                                         340             1,920
    This costs 82.2% less than giving everything a header.
    No other choice of storage costs less.

  Samples
    Empty
      word     0000000000000001
      decoded  Empty, after 2 tests

type Unit

  Encodings
    alternative  storage     tag  contents
    U            immediate  none

  Test sequence
    always: U

  Costs
    alternative  created  inspected  tests  jumps  cost  with all headers
    U                  1          1      0      0     0                 0
    (total)                                           0                 0
    This costs the same as giving everything a header.
    No other choice of storage costs less.

  Samples
    U
      word     0000000000000000
      decoded  U, after 0 tests
