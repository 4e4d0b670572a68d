Machine: 32-bit words, 2 spare bits in each reference
Prices: test 1, jump 5, shift 1, load 4, store 1, allocate 10

type Shared

  Encodings
    alternative  storage    tag  contents
    Long         immediate    0  signed n in bits 1-31
    Short        immediate    1  signed n in bits 1-31
    Where a field has only some bits of this word, the sign ends at bit 10, not 31.

  Test sequence
    if word & 0x1 == 0x0: Long
    otherwise: Short

  Costs
    alternative  created  inspected  tests  jumps  cost  with all headers
    Long               9          9      1      0    27               162
    Short              1          1      1      0     3                18
    (total)                                          30               180
    This costs 83.3% less than giving everything a header.
    No other choice of storage costs less.

  Samples
    Short(-2)
      word     fffffffd
      decoded  Short(-2), after 1 test

type Alone

  Encodings
    alternative  storage     tag  contents
    Alone        immediate  none  signed n in bits 0-31

  Test sequence
    always: Alone

  Costs
    alternative  created  inspected  tests  jumps  cost  with all headers
    Alone              1          1      0      0     2                16
    (total)                                           2                16
    This costs 87.5% less than giving everything a header.
    No other choice of storage costs less.

  Samples
    Alone(-1)
      word     ffffffff
      decoded  Alone(-1), after 0 tests

type Plain

  Encodings
    alternative  storage     tag  contents
    Plain        immediate  none  n in bits 0-7

  Test sequence
    always: Plain

  Costs
    alternative  created  inspected  tests  jumps  cost  with all headers
    Plain              1          1      0      0     2                16
    (total)                                           2                16
    This costs 87.5% less than giving everything a header.
    No other choice of storage costs less.

  Samples
    Plain(255)
      word     000000ff
      decoded  Plain(255), after 0 tests

type Full

  Encodings
    alternative  storage     tag  contents
    Full         immediate  none  signed n in bits 0-31

  Test sequence
    always: Full

  Costs
    alternative  created  inspected  tests  jumps  cost  with all headers
    Full               1          1      0      0     2                16
    (total)                                           2                16
    This costs 87.5% less than giving everything a header.
    No other choice of storage costs less.

  Samples
    Full(-1)
      word     ffffffff
      decoded  Full(-1), after 0 tests

type Same

  Encodings
    alternative  storage     tag  contents
    Same         immediate  none  f in bits 0-31

  Test sequence
    always: Same

  Costs
    alternative  created  inspected  tests  jumps  cost  with all headers
    Same               1          1      0      0     2                16
    (total)                                           2                16
    This costs 87.5% less than giving everything a header.
    No other choice of storage costs less.

  Samples
    Same(Full(-2))
      word     fffffffe
      decoded  Same(Full(-2)), after 0 tests

type Node

  Encodings
    alternative  storage  tag  contents
    Two          tagged     0  s at +0, a at +4 bits 0-10, p at +4 bits 11-18
    One          tagged     1  s at +0, a at +4

  Test sequence
    if word & 0x1 == 0x0: Two
    otherwise: One

  Costs
    alternative  created  inspected  tests  jumps  cost  with all headers
    Two               10         50      1      0   690               690
    One               10         20      1      0   300               330
    (total)                                         990             1,020
    This costs 2.9% less than giving everything a header.
    Its objects take 160 bytes, and would take 200 unpacked.
    No other choice of storage costs less.

  Samples
    Two("", Short(-2), Plain(1))
      word     00001004
      at 1000  00000000
      at 1004  00001000 00000ffd
      decoded  Two("", Short(-2), Plain(1)), after 1 test
    One("", Alone(-1))
      word     00001005
      at 1000  00000000
      at 1004  00001000 ffffffff
      decoded  One("", Alone(-1)), after 1 test
