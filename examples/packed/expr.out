Machine: 64-bit words, 3 spare bits in each reference
Prices: test 1, jump 5, shift 1, load 4, store 1, allocate 10

type Expr

  Encodings
    alternative  storage    tag  contents
    Int          immediate    1  signed n in bits 1-32
    Add          tagged       0  line at +16 bits 0-19, left at +0, checked at +16 bit 30, right at +8, column at +16 bits 20-29

  Test sequence
    if word & 0x1 == 0x0: Add
    otherwise: Int

  Costs
    alternative  created  inspected  tests  jumps    cost  with all headers
    Int              400      2,000      1      0   4,400            16,800
    Add              700      4,000      1      0  75,200            75,200
    (total)                                        79,600            92,000
    This costs 13.4% less than giving everything a header.
    Its objects take 16,800 bytes, and would take 28,000 unpacked.
    No other choice of storage costs less.

  Samples
    Add(1048575, Int(-1), true, Int(2), 7)
      word     0000000000001000
      at 1000  00000001ffffffff 0000000000000005 00000000407fffff
      decoded  Add(1048575, Int(-1), true, Int(2), 7), after 1 test
