Machine: 64-bit words, 3 spare bits in each reference
Prices: test 1, jump 5, shift 1, load 4, store 1, allocate 10

type Option

  Encodings
    alternative  storage    tag  contents
    Just         immediate    0  r in bits 1-63
    Nothing      immediate    1

  Test sequence
    if word & 0x1 == 0x0: Just
    otherwise: Nothing

  Costs
    alternative  created  inspected  tests  jumps   cost  with all headers
    Just           1,000      1,000      1      0  3,000            21,000
    Nothing            1          1      1      0      1                 5
    (total)                                        3,001            21,005
    This costs 85.7% less than giving everything a header.
    No other choice of storage costs less.

  Samples
    Just(Some(4611686018427387903))
      word     fffffffffffffffc
      decoded  Just(Some(4611686018427387903)), after 1 test
    Just(Error)
      word     0000000000000006
      decoded  Just(Error), after 1 test
    Nothing
      word     0000000000000001
      decoded  Nothing, after 1 test

type Reading

  Encodings
    alternative  storage    tag  contents
    Some         immediate    0  n in bits 1-62
    None         immediate   01
    Error        immediate   11

  Test sequence
    if word & 0x3 == 0x1: None
    if word & 0x1 == 0x0: Some
    otherwise: Error

  Costs
    alternative  created  inspected  tests  jumps  cost  with all headers
    Some              10         10      2      0    40               220
    None             100        100      1      0   100               500
    Error              1          1      2      0     2                 6
    (total)                                         142               726
    This costs 80.4% less than giving everything a header.
    No other choice of storage costs less.

  Samples
    None
      word     0000000000000001
      decoded  None, after 1 test
