Machine: 16-bit words, 14 spare bits in each reference
Prices: test 1, jump 5, shift 1, load 4, store 1, allocate 10

type Entry

  Encodings
    alternative  storage    tag  contents
    Person       tagged       0  first at +0, last at +2, town at +4
    Blank        immediate    1

  Test sequence
    if word & 0x1 == 0x0: Person
    otherwise: Blank

  Costs
    alternative  created  inspected  tests  jumps  cost  with all headers
    Person            10         10      1      0   260               310
    Blank              1          1      1      0     1                 5
    (total)                                         261               315
    This costs 17.1% less than giving everything a header.
    No other choice of storage costs less.

  Samples
    Blank
      word     0001
      decoded  Blank, after 1 test

type Row

  Encodings
    alternative  storage   tag  contents
    Row          tagged   none  a at +0, b at +2, c at +4

  Test sequence
    always: Row

  Costs
    alternative  created  inspected  tests  jumps  cost  with all headers
    Row                1          1      0      0    25                26
    (total)                                          25                26
    This costs 3.8% less than giving everything a header.
    No other choice of storage costs less.

  Samples
    None: its values are endless or very large.
