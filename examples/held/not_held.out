Machine: 64-bit words, 3 spare bits in each reference
Prices: test 1, jump 5, shift 1, load 4, store 1, allocate 10

type Slot

  Encodings
    alternative  storage    tag  contents
    Empty        immediate   01
    Deleted      immediate   10
    Full         immediate   00  k in bits 2-32

  Test sequence
    if word & 0x3 == 0x0: Full
    if word & 0x3 == 0x1: Empty
    otherwise: Deleted

  Costs
    alternative  created  inspected  tests  jumps  cost  with all headers
    Empty             10         10      2      0    20                60
    Deleted           10         10      2      0    20                60
    Full             100        100      1      0   300             2,100
    (total)                                         340             2,220
    This costs 84.6% less than giving everything a header.
    No other choice of storage costs less.

  Samples
    Full(2147483647)
      word     00000001fffffffc
      decoded  Full(2147483647), after 1 test
