Machine: 16-bit words, 0 spare bits in each reference
Prices: test 1, jump 5, shift 1, load 4, store 1, allocate 10

type Number

  Encodings
    alternative  storage   tag  contents
    Short        header   none  header 0 at +0, signed n at +2 (low 17 bits of 2 words)
    Middle       header   none  header 1 at +0, signed n at +2 (3 words)
    Long         header   none  header 2 at +0, signed n at +2 (low 49 bits of 4 words)

  Test sequence
    always:
      header = load(word - 0)
      if header == 0: Short
      if header == 1: Middle
      otherwise: Long

  Costs
    alternative  created  inspected  tests  jumps   cost  with all headers
    Short             10         30      1      0    520               520
    Middle            10         20      2      0    500               500
    Long              10         10      2      0    370               370
    (total)                                        1,390             1,390
    This costs the same as giving everything a header.
    No other choice of storage costs less.

  Samples
    Short(-65536)
      word     1000
      at 1000  0000 0000 0001
      decoded  Short(-65536), after 1 test, 1 header load
    Middle(-1)
      word     1000
      at 1000  0001 ffff ffff ffff
      decoded  Middle(-1), after 2 tests, 1 header load
    Long(-1)
      word     1000
      at 1000  0002 ffff ffff ffff 0001
      decoded  Long(-1), after 2 tests, 1 header load
