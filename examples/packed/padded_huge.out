Machine: 64-bit words, 63 spare bits in each reference
Prices: test 1, jump 5, shift 1, load 4, store 1, allocate 10

type Big

  Encodings
    alternative  storage    tag  contents
    A            tagged     000  s at +0
    B            tagged     001  s at +0
    C            tagged     010  s at +0
    D            tagged     011  s at +0
    E            tagged     100  s at +0
    Nil          immediate  101

  Test sequence
    if word & 0x7 == 0x0: A
    if word & 0x7 == 0x1: B
    if word & 0x7 == 0x2: C
    if word & 0x7 == 0x3: D
    if word & 0x7 == 0x4: E
    otherwise: Nil

  Costs
    alternative                    created  inspected  tests  jumps                         cost             with all headers
    A            9,223,372,036,854,775,807         60      1      0  101,457,092,405,402,534,177  110,680,464,442,257,310,224
    B            9,223,372,036,854,775,807         50      2      0  101,457,092,405,402,534,177  110,680,464,442,257,310,184
    C            9,223,372,036,854,775,807         40      3      0  101,457,092,405,402,534,157  110,680,464,442,257,310,124
    D            9,223,372,036,854,775,807         30      4      0  101,457,092,405,402,534,117  110,680,464,442,257,310,044
    E            9,223,372,036,854,775,807         20      5      0  101,457,092,405,402,534,057  110,680,464,442,257,309,944
    Nil                                  1          1      5      0                            5                            9
    (total)                                                          507,285,462,027,012,670,690  553,402,322,211,286,550,529
    This costs 8.3% less than giving everything a header.
    Its objects take 425,352,958,651,173,079,283,101,399,105,436,385,280 bytes, and would take 425,352,958,651,173,079,283,101,399,105,436,385,280 unpacked.
    No other choice of storage costs less.

  Samples
    Nil
      word     0000000000000005
      decoded  Nil, after 5 tests
