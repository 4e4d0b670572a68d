Machine: 32-bit words, 2 spare bits in each reference
Prices: test 1, jump 5, shift 1, load 4, store 1, allocate 10

type Fits

  Encodings
    alternative  storage     tag  contents
    Fits         immediate  none  m in bits 0-15, n in bits 16-31

  Test sequence
    always: Fits

  Costs
    alternative  created  inspected  tests  jumps  cost  with all headers
    Fits             100        100      0      0   400             2,100
    (total)                                         400             2,100
    This costs 80.9% less than giving everything a header.
    No other choice of storage costs less.

  Samples
    Fits(Got(Key(16383)), 65535)
      word     fffffffc
      decoded  Fits(Got(Key(16383)), 65535), after 0 tests

type Over

  Encodings
    alternative  storage   tag  contents
    Over         tagged   none  m at +0, n at +4

  Test sequence
    always: Over

  Costs
    alternative  created  inspected  tests  jumps   cost  with all headers
    Over             100        100      0      0  2,000             2,100
    (total)                                        2,000             2,100
    This costs 4.7% less than giving everything a header.
    No other choice of storage costs less.

  Samples
    Over(Shut, 131071)
      word     00001000
      at 1000  00000003 0001ffff
      decoded  Over(Shut, 131071), after 0 tests

type Mid

  Encodings
    alternative  storage    tag  contents
    Got          immediate    0  i in bits 1-15
    Busy         immediate   01
    Shut         immediate   11

  Test sequence
    if word & 0x1 == 0x0: Got
    if word & 0x3 == 0x1: Busy
    otherwise: Shut

  Costs
    alternative  created  inspected  tests  jumps  cost  with all headers
    Got               50         50      1      0   150             1,050
    Busy               5          5      2      0    10                30
    Shut               1          1      2      0     2                 6
    (total)                                         162             1,086
    This costs 85.0% less than giving everything a header.
    No other choice of storage costs less.

  Samples
    Got(Down)
      word     00000006
      decoded  Got(Down), after 1 test

type Inner

  Encodings
    alternative  storage    tag  contents
    Key          immediate    0  k in bits 1-14
    Up           immediate   01
    Down         immediate   11

  Test sequence
    if word & 0x1 == 0x0: Key
    if word & 0x3 == 0x1: Up
    otherwise: Down

  Costs
    alternative  created  inspected  tests  jumps  cost  with all headers
    Key               50         50      1      0   150             1,050
    Up                 5          5      2      0    10                30
    Down               1          1      2      0     2                 6
    (total)                                         162             1,086
    This costs 85.0% less than giving everything a header.
    No other choice of storage costs less.

  Samples
    Key(1)
      word     00000002
      decoded  Key(1), after 1 test
