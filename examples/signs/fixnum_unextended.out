Machine: 64-bit words, 3 spare bits in each reference
Prices: test 1, jump 5, shift 1, load 4, store 1, allocate 10

type Value

  Encodings
    alternative  storage    tag  contents
    Fixnum       immediate   00  signed n in bits 2-33
    Pair         tagged      01  car at +0, cdr at +8
    Nil          immediate   10

  Test sequence
    if word & 0x3 == 0x0: Fixnum
    if word & 0x3 == 0x1: Pair
    otherwise: Nil

  Costs
    alternative  created  inspected  tests  jumps    cost  with all headers
    Fixnum           900      4,100      1      0   9,100            47,700
    Pair             650      3,800      2      0  45,800            61,650
    Nil               90        700      2      0   1,400             4,200
    (total)                                        56,300           113,550
    This costs 50.4% less than giving everything a header.
    No other choice of storage costs less.

  Samples
    Fixnum(-1)
      word     00000003fffffffc
      decoded  Fixnum(-1), after 1 test
    Fixnum(1)
      word     0000000000000004
      decoded  Fixnum(1), after 1 test
    Fixnum(-2147483648)
      word     0000000200000000
      decoded  Fixnum(-2147483648), after 1 test
    Fixnum(2147483647)
      word     00000001fffffffc
      decoded  Fixnum(2147483647), after 1 test
    Pair(Fixnum(-2), Nil)
      word     0000000000001001
      at 1000  00000003fffffff8 0000000000000002
      decoded  Pair(Fixnum(-2), Nil), after 2 tests
