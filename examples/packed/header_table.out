Machine: 16-bit words, 0 spare bits in each reference
Prices: test 1, jump 1, shift 1, load 4, store 1, allocate 10

type Op

  Encodings
    alternative  storage   tag  contents
    Move         header   none  header 0 at +0 bits 0-1, to at +0 bits 2-15, from at +2
    Push         header   none  header 1 at +0, n at +2, m at +4
    Skip         header   none  header 2 at +0 bits 0-1, signed by at +2, (when - 1) at +0 bits 2-3

  Test sequence
    always:
      header = load(word - 0) & 0x3
      jump on header:
        0: Move
        1: Push
        2: Skip

  Costs
    alternative  created  inspected  tests  jumps   cost  with all headers
    Move              10         50      0      1    630               630
    Push              10         40      0      1    650               650
    Skip              10         30      0      1    430               430
    (total)                                        1,710             1,710
    This costs the same as giving everything a header.
    Its objects take 140 bytes, and would take 180 unpacked.
    No other choice of storage costs less.

  Samples
    Move(0, 0)
      word     1000
      at 1000  0000 0000
      decoded  Move(0, 0), after 0 tests, 1 jump, 1 header load
    Move(16383, 16383)
      word     1000
      at 1000  fffc 3fff
      decoded  Move(16383, 16383), after 0 tests, 1 jump, 1 header load
    Push(0, 0)
      word     1000
      at 1000  0001 0000 0000
      decoded  Push(0, 0), after 0 tests, 1 jump, 1 header load
    Push(32767, 32767)
      word     1000
      at 1000  0001 7fff 7fff
      decoded  Push(32767, 32767), after 0 tests, 1 jump, 1 header load
    Skip(-32768, 1)
      word     1000
      at 1000  0002 8000
      decoded  Skip(-32768, 1), after 0 tests, 1 jump, 1 header load
    Skip(32767, 4)
      word     1000
      at 1000  000e 7fff
      decoded  Skip(32767, 4), after 0 tests, 1 jump, 1 header load
