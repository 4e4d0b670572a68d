Machine: 64-bit words, 3 spare bits in each reference
Prices: test 1, jump 5, shift 1, load 4, store 1, allocate 10

type Event

  Encodings
    alternative  storage  tag  contents
    Read         tagged    00  s at +0, x at +8 bits 0-7, y at +8 bits 8-15
    Even         tagged    01  s at +0, x at +8 bits 0-7, y at +8 bits 8-15
    Written      tagged    10  s at +0, x at +8, y at +16

  Test sequence
    if word & 0x3 == 0x0: Read
    if word & 0x3 == 0x1: Even
    otherwise: Written

  Costs
    alternative  created  inspected  tests  jumps   cost  with all headers
    Read              10         60      1      0    800               800
    Even              20         10      2      0    400               400
    Written           21         10      2      0    413               414
    (total)                                        1,613             1,614
    This costs 0.0% less than giving everything a header.
    Its objects take 984 bytes, and would take 1,224 unpacked.
    No other choice of storage costs less.

  Samples
    Read("", 1, 2)
      word     0000000000001008
      at 1000  0000000000000000
      at 1008  0000000000001000 0000000000000201
      decoded  Read("", 1, 2), after 1 test
    Even("", 1, 2)
      word     0000000000001009
      at 1000  0000000000000000
      at 1008  0000000000001000 0000000000000201
      decoded  Even("", 1, 2), after 2 tests
    Written("", 1, 2)
      word     000000000000100a
      at 1000  0000000000000000
      at 1008  0000000000001000 0000000000000001 0000000000000002
      decoded  Written("", 1, 2), after 2 tests
