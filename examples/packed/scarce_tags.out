Machine: 64-bit words, 1 spare bit in each reference
Prices: test 1, jump 5, shift 1, load 4, store 1, allocate 10

type Value

  Encodings
    alternative  storage  tag  contents
    Port         header     0  header 0 at +0 bits 0-1, name at +8, fd at +0 bits 2-11
    Pair         tagged     1  car at +0, cdr at +8
    Symbol       header     0  header 2 at +0 bits 0-1, name at +8, hash at +0 bits 2-25

  Test sequence
    if word & 0x1 == 0x0:
      header = load(word - 0) & 0x3
      if header == 0: Port
      otherwise: Symbol
    otherwise: Pair

  Costs
    alternative  created  inspected  tests  jumps    cost  with all headers
    Port             100      1,000      2      0  12,300            11,300
    Pair             100        900      1      0   9,300            13,900
    Symbol           100        800      2      0  10,100            10,100
    (total)                                        31,700            35,300
    This costs 10.1% less than giving everything a header.
    Its objects take 4,800 bytes, and would take 6,400 unpacked.
    No other choice of storage costs less.

  Samples
    Port("err", 2)
      word     0000000000001010
      at 1000  0000000000000003 0000000000727265
      at 1010  0000000000000008 0000000000001000
      decoded  Port("err", 2), after 2 tests, 1 header load
    Pair("a", "b")
      word     0000000000001021
      at 1000  0000000000000001 0000000000000061
      at 1010  0000000000000001 0000000000000062
      at 1020  0000000000001000 0000000000001010
      decoded  Pair("a", "b"), after 1 test
