Machine: 64-bit words, 3 spare bits in each reference
Prices: test 1, jump 5, shift 1, load 4, store 1, allocate 10

type List

  Encodings
    alternative  storage    tag  contents
    Nil          immediate    1
    Cons         tagged       0  head at +0, tail at +8

  Test sequence
    if word & 0x1 == 0x0: Cons
    otherwise: Nil

  Costs
    alternative  created  inspected  tests  jumps  cost  with all headers
    Nil                5          0      1      0     0                 0
    Cons              10         10      1      0   210               260
    (total)                                         210               260
    This costs 19.2% less than giving everything a header.
    No other choice of storage costs less.

  Samples
    Cons(7, Nil)
      word     0000000000001000
      at 1000  0000000000000007 0000000000000001
      decoded  Cons(7, Nil), after 1 test
