Machine: 64-bit words, 3 spare bits in each reference
Prices: test 1, jump 5, shift 100, load 4, store 1, allocate 10

type Byte

  Encodings
    alternative  storage   tag  contents
    B            tagged   none  n at +0

  Test sequence
    always: B

  Costs
    alternative  created  inspected  tests  jumps  cost  with all headers
    B                  1          1      0      0    15                16
    (total)                                          15                16
    This costs 6.2% less than giving everything a header.
    No other choice of storage costs less.

  Samples
    B(9)
      word     0000000000001000
      at 1000  0000000000000009
      decoded  B(9), after 0 tests
