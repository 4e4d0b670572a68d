Machine: 32-bit words, 2 spare bits in each reference
Prices: test 1, jump 5, shift 1, load 4, store 1, allocate 10

type Op

  Encodings
    alternative  storage    tag  contents
    Move         immediate  000  to in bits 3-6, signed by in bits 7-31
    Back         immediate  001  signed by in bits 3-10, to in bits 11-14
    Both         immediate  010  signed x in bits 3-10, signed y in bits 11-31
    Step         immediate  011  signed d in bits 3-31
    Tilt         immediate  100  (d + 5) in bits 3-6
    Byte         immediate  101  b in bits 3-10

  Test sequence
    if word & 0x7 == 0x0: Move
    if word & 0x7 == 0x1: Back
    if word & 0x7 == 0x2: Both
    if word & 0x7 == 0x3: Step
    if word & 0x7 == 0x4: Tilt
    otherwise: Byte

  Costs
    alternative  created  inspected  tests  jumps   cost  with all headers
    Move              10         60      1      0    200               910
    Back              10         50      2      0    220               830
    Both              10         40      3      0    220               730
    Step              10         30      4      0    160               480
    Tilt              10         20      5      0    130               380
    Byte              10         10      5      0     70               250
    (total)                                        1,000             3,580
    This costs 72.0% less than giving everything a header.
    No other choice of storage costs less.

  Samples
    Move(3, -2)
      word     ffffff18
      decoded  Move(3, -2), after 1 test
    Back(-2, 15)
      word     00007ff1
      decoded  Back(-2, 15), after 2 tests
    Both(-1, 1)
      word     00000ffa
      decoded  Both(-1, 1), after 3 tests
    Both(1, -1)
      word     fffff80a
      decoded  Both(1, -1), after 3 tests
    Step(-8)
      word     ffffffc3
      decoded  Step(-8), after 4 tests
    Tilt(-1)
      word     00000024
      decoded  Tilt(-1), after 5 tests
    Tilt(5)
      word     00000054
      decoded  Tilt(5), after 5 tests
    Byte(255)
      word     000007fd
      decoded  Byte(255), after 5 tests
