Machine: 64-bit words, 3 spare bits in each reference
Prices: test 1, jump 5, shift 1, load 4, store 1, allocate 10

type Token

  Encodings
    alternative  storage    tag  contents
    Byte         immediate    0  b in bits 1-8
    Digit        immediate  001  d in bits 3-6
    Open         immediate  011
    Close        immediate  101

  Test sequence
    if word & 0x1 == 0x0: Byte
    if word & 0x7 == 0x1: Digit
    if word & 0x7 == 0x3: Open
    otherwise: Close

  Costs
    alternative  created  inspected  tests  jumps  cost  with all headers
    Byte              40         40      1      0   120               840
    Digit             30         30      2      0   120               660
    Open              20         20      3      0    60               140
    Close             10         10      3      0    30                70
    (total)                                         330             1,710
    This costs 80.7% less than giving everything a header.
    No other choice of storage costs less.

  Samples
    Digit(15)
      word     0000000000000079
      decoded  Digit(15), after 2 tests
    Close
      word     0000000000000005
      decoded  Close, after 3 tests

type List

  Encodings
    alternative  storage    tag  contents
    Nil          immediate    1
    Cons         tagged       0  head at +0, tail at +8

  Test sequence
    if word & 0x1 == 0x0: Cons
    otherwise: Nil

  Costs
    alternative  created  inspected  tests  jumps   cost  with all headers
    Nil                5          5      1      0      5                25
    Cons             100        100      1      0  2,100             2,600
    (total)                                        2,105             2,625
    This costs 19.8% less than giving everything a header.
    No other choice of storage costs less.

  Samples
    Cons(Byte(255), Nil)
      word     0000000000001000
      at 1000  00000000000001fe 0000000000000001
      decoded  Cons(Byte(255), Nil), after 1 test
