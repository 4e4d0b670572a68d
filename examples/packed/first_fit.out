Machine: 32-bit words, 2 spare bits in each reference
Prices: test 1, jump 5, shift 1, load 4, store 1, allocate 10

type Row

  Encodings
    alternative  storage   tag  contents
    Row          tagged   none  a at +16 bits 22-31, b at +20 bits 22-31, big at +0 (2 words), c at +24 bits 20-31, d at +24 bits 0-19, e at +16 bits 0-21, whole at +8, f at +20 bits 0-21, g at +12

  Test sequence
    always: Row

  Costs
    alternative  created  inspected  tests  jumps  cost  with all headers
    Row               10         10      0      0   570               590
    (total)                                         570               590
    This costs 3.3% less than giving everything a header.
    Its objects take 280 bytes, and would take 400 unpacked.
    No other choice of storage costs less.

  Samples
    Row(1023, 1, 1099511627775, 4095, 2, 4194303, 4294967295, 3, 2147483647)
      word     00001000
      at 1000  ffffffff 000000ff ffffffff 7fffffff ffffffff 00400003 fff00002
      decoded  Row(1023, 1, 1099511627775, 4095, 2, 4194303, 4294967295, 3, 2147483647), after 0 tests
