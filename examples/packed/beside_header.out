Machine: 64-bit words, 0 spare bits in each reference
Prices: test 1, jump 5, shift 1, load 4, store 1, allocate 10

type Node

  Encodings
    alternative  storage   tag  contents
    Name         header   none  header 0 at +0, s at +8
    Call         header   none  header 1 at +0 bits 0-2, callee at +8, count at +0 bits 3-10, tail at +0 bit 11
    Date         header   none  header 2 at +0 bits 0-2, (month - 1) at +0 bits 14-17, signed offset at +0 bits 3-13, zone at +8
    Wide         header   none  header 3 at +0, n at +8
    Hole         header   none  header 4 at +0

  Test sequence
    always:
      header = load(word - 0) & 0x7
      if header == 1: Call
      if header == 0: Name
      if header == 2: Date
      if header == 3: Wide
      otherwise: Hole

  Costs
    alternative  created  inspected  tests  jumps   cost  with all headers
    Name              10         40      2      0    520               520
    Call              30         90      1      0  1,410             1,410
    Date               5         20      3      0    330               330
    Wide               2          3      4      0     60                60
    Hole               7          1      4      0      8                 8
    (total)                                        2,328             2,328
    This costs the same as giving everything a header.
    Its objects take 752 bytes, and would take 1,312 unpacked.
    No other choice of storage costs less.

  Samples
    Call(Hole, 255, true)
      word     0000000000001008
      at 1000  0000000000000004
      at 1008  0000000000000ff9 0000000000001000
      decoded  Call(Hole, 255, true), after 1 test, 1 header load
    Date(12, -1024, "utc")
      word     0000000000001010
      at 1000  0000000000000003 0000000000637475
      at 1010  000000000002e002 0000000000001000
      decoded  Date(12, -1024, "utc"), after 3 tests, 1 header load
    Wide(4611686018427387903)
      word     0000000000001000
      at 1000  0000000000000003 3fffffffffffffff
      decoded  Wide(4611686018427387903), after 4 tests, 1 header load
