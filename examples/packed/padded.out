Machine: 64-bit words, 4 spare bits in each reference
Prices: test 1, jump 5, shift 1, load 4, store 1, allocate 10

type P

  Encodings
    alternative  storage    tag  contents
    P            tagged       0  signed x at +0 bits 0-31, signed y at +0 bits 32-63
    Nil          immediate    1

  Test sequence
    if word & 0x1 == 0x0: P
    otherwise: Nil

  Costs
    alternative  created  inspected  tests  jumps    cost  with all headers
    P              1,000      1,000      1      0  20,000            23,000
    Nil                1          1      1      0       1                 5
    (total)                                        20,001            23,005
    This costs 13.0% less than giving everything a header.
    Its objects take 16,000 bytes, and would take 16,000 unpacked.
    No other choice of storage costs less.

  Samples
    P(1, -1)
      word     0000000000001000
      at 1000  ffffffff00000001
      decoded  P(1, -1), after 1 test
