Machine: 32-bit words, 2 spare bits in each reference
Prices: test 1, jump 5, shift 1, load 4, store 1, allocate 10

type Poll

  Encodings
    alternative  storage    tag  contents
    Ready        immediate    0  r in bits 1-17
    Pending      immediate    1

  Test sequence
    if word & 0x1 == 0x0: Ready
    otherwise: Pending

  Costs
    alternative  created  inspected  tests  jumps  cost  with all headers
    Ready            100        100      1      0   300             2,100
    Pending            0          0      1      0     0                 0
    (total)                                         300             2,100
    This costs 85.7% less than giving everything a header.
    No other choice of storage costs less.

  Samples
    Ready(Err(3))
      word     0000000e
      decoded  Ready(Err(3)), after 1 test
    Pending
      word     00000001
      decoded  Pending, after 1 test

type Result

  Encodings
    alternative  storage    tag  contents
    Ok           immediate    0  u in no bits
    Err          immediate    1  code in bits 1-16

  Test sequence
    if word & 0x1 == 0x0: Ok
    otherwise: Err

  Costs
    alternative  created  inspected  tests  jumps   cost  with all headers
    Ok             1,000      1,000      1      0  3,000            21,000
    Err               10         10      1      0     30               210
    (total)                                        3,030            21,210
    This costs 85.7% less than giving everything a header.
    No other choice of storage costs less.

  Samples
    Ok(U)
      word     00000000
      decoded  Ok(U), after 1 test

type Unit

  Encodings
    alternative  storage     tag  contents
    U            immediate  none

  Test sequence
    always: U

  Costs
    alternative  created  inspected  tests  jumps  cost  with all headers
    U                100        100      0      0     0                 0
    (total)                                           0                 0
    This costs the same as giving everything a header.
    No other choice of storage costs less.

  Samples
    U
      word     00000000
      decoded  U, after 0 tests
