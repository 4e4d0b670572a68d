Machine: 64-bit words, 3 spare bits in each reference
Prices: test 1, jump 5, shift 1, load 4, store 1, allocate 10

type Op

  Encodings
    alternative  storage    tag  contents
    Add          immediate   00
    Sub          immediate   01
    Rem          immediate   10

  Test sequence
    if word & 0x3 == 0x0: Add
    if word & 0x3 == 0x1: Sub
    otherwise: Rem

  Costs
    alternative  created  inspected  tests  jumps   cost  with all headers
    Add              500        900      1      0    900             4,500
    Sub              300        400      2      0    800             2,400
    Rem                0          0      2      0      0                 0
    (total)                                        1,700             6,900
    This costs 75.3% less than giving everything a header.
    No other choice of storage costs less.

  Samples
    Rem
      word     0000000000000002
      decoded  Rem, after 2 tests

type Instr

  Encodings
    alternative  storage     tag  contents
    Instr        immediate  none  op in bits 0-1, a in bits 2-9, b in bits 10-17

  Test sequence
    always: Instr

  Costs
    alternative  created  inspected  tests  jumps    cost  with all headers
    Instr          1,000      5,000      0      0  18,000            74,000
    (total)                                        18,000            74,000
    This costs 75.6% less than giving everything a header.
    No other choice of storage costs less.

  Samples
    Instr(Rem, 7, 255)
      word     000000000003fc1e
      decoded  Instr(Rem, 7, 255), after 0 tests
