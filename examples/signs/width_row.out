Machine: 32-bit words, 2 spare bits in each reference
Prices: test 1, jump 5, shift 1, load 4, store 1, allocate 10

type Row

  Encodings
    alternative  storage   tag  contents
    Row          tagged   none  signed a at +0 (low 40 bits of 2 words), signed b at +8 (2 words), signed c at +16, signed d at +20 (low 31 bits), signed e at +24 (low 1 bit), signed f at +28 (low 4 bits), (g + 5) at +32, h at +36

  Test sequence
    always: Row

  Costs
    alternative  created  inspected  tests  jumps  cost  with all headers
    Row                1          1      0      0    60                61
    (total)                                          60                61
    This costs 1.6% less than giving everything a header.
    No other choice of storage costs less.

  Samples
    Row(-1, -1, -1, -1, -1, -1, -1, 255)
      word     00001000
      at 1000  ffffffff 000000ff ffffffff ffffffff ffffffff 7fffffff 00000001 0000000f 00000004 000000ff
      decoded  Row(-1, -1, -1, -1, -1, -1, -1, 255), after 0 tests
