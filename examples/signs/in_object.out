Machine: 64-bit words, 3 spare bits in each reference
Prices: test 1, jump 5, shift 1, load 4, store 1, allocate 10

type Expr

  Encodings
    alternative  storage    tag  contents
    Int          immediate   00  signed n in bits 2-63
    Jump         tagged      01  target at +0, line at +8 bits 0-19, signed by at +8 bits 20-31
    Scale        tagged      10  inner at +0, signed by at +8 (low 8 bits)

  Test sequence
    if word & 0x3 == 0x0: Int
    if word & 0x3 == 0x1: Jump
    otherwise: Scale

  Costs
    alternative  created  inspected  tests  jumps    cost  with all headers
    Int              400      2,000      1      0   4,400            16,800
    Jump             300      1,000      2      0  16,200            16,200
    Scale            100        500      2      0   6,200             6,800
    (total)                                        26,800            39,800
    This costs 32.6% less than giving everything a header.
    Its objects take 6,400 bytes, and would take 8,800 unpacked.
    No other choice of storage costs less.

  Samples
    Jump(Int(-3), 7, -1)
      word     0000000000001001
      at 1000  fffffffffffffff4 00000000fff00007
      decoded  Jump(Int(-3), 7, -1), after 2 tests
    Scale(Int(-32768), -1)
      word     0000000000001002
      at 1000  fffffffffffe0000 00000000000000ff
      decoded  Scale(Int(-32768), -1), after 2 tests
