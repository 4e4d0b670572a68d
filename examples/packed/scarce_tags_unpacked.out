Machine: 64-bit words, 1 spare bit in each reference
Prices: test 1, jump 5, shift 1, load 4, store 1, allocate 10

type Value

  Encodings
    alternative  storage  tag  contents
    Port         tagged     1  name at +0, fd at +8
    Pair         header     0  header 1 at +0, car at +8, cdr at +16
    Symbol       header     0  header 2 at +0, name at +8, hash at +16

  Test sequence
    if word & 0x1 == 0x0:
      header = load(word - 0)
      if header == 1: Pair
      otherwise: Symbol
    otherwise: Port

  Costs
    alternative  created  inspected  tests  jumps    cost  with all headers
    Port             100      1,000      1      0  10,200            14,300
    Pair             100        900      2      0  13,900            13,900
    Symbol           100        800      2      0  12,500            12,500
    (total)                                        36,600            40,700
    This costs 10.0% less than giving everything a header.
    No other choice of storage costs less.

  Samples
    Port("err", 2)
      word     0000000000001011
      at 1000  0000000000000003 0000000000727265
      at 1010  0000000000001000 0000000000000002
      decoded  Port("err", 2), after 1 test
    Pair("a", "b")
      word     0000000000001020
      at 1000  0000000000000001 0000000000000061
      at 1010  0000000000000001 0000000000000062
      at 1020  0000000000000001 0000000000001000 0000000000001010
      decoded  Pair("a", "b"), after 2 tests, 1 header load
