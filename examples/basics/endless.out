Machine: 64-bit words, 3 spare bits in each reference
Prices: test 1, jump 5, shift 1, load 4, store 1, allocate 10

type Stream

  Encodings
    alternative  storage   tag  contents
    More         tagged   none  n at +0, rest at +8

  Test sequence
    always: More

  Costs
    alternative  created  inspected  tests  jumps  cost  with all headers
    More              10         20      0      0   280               290
    (total)                                         280               290
    This costs 3.4% less than giving everything a header.
    No other choice of storage costs less.

  Samples
    None: its values are endless or very large.

type Source

  Encodings
    alternative  storage    tag  contents
    Open         tagged       0  s at +0
    Closed       immediate    1

  Test sequence
    if word & 0x1 == 0x0: Open
    otherwise: Closed

  Costs
    alternative  created  inspected  tests  jumps  cost  with all headers
    Open               3          9      1      0    78               117
    Closed             1          2      1      0     2                10
    (total)                                          80               127
    This costs 37.0% less than giving everything a header.
    No other choice of storage costs less.

  Samples
    Closed
      word     0000000000000001
      decoded  Closed, after 1 test
