Machine: 64-bit words, 3 spare bits in each reference
Prices: test 1, jump 5, shift 1, load 4, store 1, allocate 10

type Edit

  Encodings
    alternative  storage   tag  contents
    Edit         tagged   none  signed by at +16 bits 16-23, name at +0, signed time at +8 (low 60 bits), signed step at +16 bits 0-15

  Test sequence
    always: Edit

  Costs
    alternative  created  inspected  tests  jumps    cost  with all headers
    Edit             100        900      0      0  14,100            15,100
    (total)                                        14,100            15,100
    This costs 6.6% less than giving everything a header.
    Its objects take 2,400 bytes, and would take 3,200 unpacked.
    No other choice of storage costs less.

  Samples
    Edit(-1, "", -1, -2)
      word     0000000000001008
      at 1000  0000000000000000
      at 1008  0000000000001000 0fffffffffffffff 0000000000fffffe
      decoded  Edit(-1, "", -1, -2), after 0 tests
