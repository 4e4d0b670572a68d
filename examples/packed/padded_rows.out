Machine: 32-bit words, 3 spare bits in each reference
Prices: test 1, jump 5, shift 1, load 4, store 1, allocate 10

type Row

  Encodings
    alternative  storage    tag  contents
    Five         tagged      00  next at +0, a at +4 bits 0-7, b at +4 bits 8-15, c at +4 bits 16-23, d at +4 bits 24-31
    Three        tagged      01  next at +0, x at +4 (2 words)
    End          immediate   10

  Test sequence
    if word & 0x3 == 0x0: Five
    if word & 0x3 == 0x1: Three
    otherwise: End

  Costs
    alternative  created  inspected  tests  jumps    cost  with all headers
    Five             100        900      1      0  13,300            16,000
    Three             10         50      2      0     830             1,040
    End                7          7      2      0      14                42
    (total)                                        14,144            17,082
    This costs 17.1% less than giving everything a header.
    Its objects take 960 bytes, and would take 2,560 unpacked.
    No other choice of storage costs less.

  Samples
    Five(Three(End, 1.5), 1, 2, 3, 4)
      word     00001010
      at 1000  00000002 00000000 3ff80000
      at 1010  00001001 04030201
      decoded  Five(Three(End, 1.5), 1, 2, 3, 4), after 1 test
