Machine: 64-bit words, 3 spare bits in each reference
Prices: test 1, jump 5, shift 1, load 4, store 1, allocate 10

type Big

  Encodings
    alternative  storage    tag  contents
    Some         tagged       0  n at +0
    Missing      immediate    1

  Test sequence
    if word & 0x1 == 0x0: Some
    otherwise: Missing

  Costs
    alternative  created  inspected  tests  jumps  cost  with all headers
    Some              10         10      1      0   160               210
    Missing            0          0      1      0     0                 0
    (total)                                         160               210
    This costs 23.8% less than giving everything a header.
    No other choice of storage costs less.

  Samples
    Some(18446744073709551615)
      word     0000000000001000
      at 1000  ffffffffffffffff
      decoded  Some(18446744073709551615), after 1 test
    Missing
      word     0000000000000001
      decoded  Missing, after 1 test
