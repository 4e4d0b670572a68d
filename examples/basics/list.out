Machine: 64-bit words, 3 spare bits in each reference
Prices: test 1, jump 5, shift 1, load 4, store 1, allocate 10

type List

  Encodings
    alternative  storage    tag  contents
    Nil          immediate    1
    Cons         tagged       0  signed head at +0 (low 32 bits), tail at +8

  Test sequence
    if word & 0x1 == 0x0: Cons
    otherwise: Nil

  Costs
    alternative  created  inspected  tests  jumps     cost  with all headers
    Nil            1,000      4,000      1      0    4,000            20,000
    Cons           9,000     20,000      1      0  288,000           377,000
    (total)                                        292,000           397,000
    This costs 26.4% less than giving everything a header.
    No other choice of storage costs less.

  Samples
    Cons(-1, Cons(2, Nil))
      word     0000000000001010
      at 1000  0000000000000002 0000000000000001
      at 1010  00000000ffffffff 0000000000001000
      decoded  Cons(-1, Cons(2, Nil)), after 1 test
