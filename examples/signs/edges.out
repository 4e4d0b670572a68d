Machine: 16-bit words, 1 spare bit in each reference
Prices: test 1, jump 5, shift 1, load 4, store 1, allocate 10

type Cell

  Encodings
    alternative  storage    tag  contents
    Full         immediate    0  signed n in bits 1-15
    Flag         immediate   01  signed s in bits 2-15
    Top          immediate   11  a in bits 2-14, signed s in bit 15

  Test sequence
    if word & 0x1 == 0x0: Full
    if word & 0x3 == 0x1: Flag
    otherwise: Top

  Costs
    alternative  created  inspected  tests  jumps  cost  with all headers
    Full              10         30      1      0    70               390
    Flag              10         20      2      0    70               320
    Top               10         10      2      0    60               270
    (total)                                         200               980
    This costs 79.5% less than giving everything a header.
    No other choice of storage costs less.

  Samples
    Full(-16384)
      word     8000
      decoded  Full(-16384), after 1 test
    Full(16383)
      word     7ffe
      decoded  Full(16383), after 1 test
    Flag(-1)
      word     fffd
      decoded  Flag(-1), after 2 tests
    Flag(0)
      word     0001
      decoded  Flag(0), after 2 tests
    Top(0, -1)
      word     8003
      decoded  Top(0, -1), after 2 tests
    Top(8191, 0)
      word     7fff
      decoded  Top(8191, 0), after 2 tests

type Delta

  Encodings
    alternative  storage     tag  contents
    Delta        immediate  none  signed d in bits 0-15

  Test sequence
    always: Delta

  Costs
    alternative  created  inspected  tests  jumps  cost  with all headers
    Delta              1          1      0      0     2                16
    (total)                                           2                16
    This costs 87.5% less than giving everything a header.
    No other choice of storage costs less.

  Samples
    Delta(-8)
      word     fff8
      decoded  Delta(-8), after 0 tests
    Delta(7)
      word     0007
      decoded  Delta(7), after 0 tests
