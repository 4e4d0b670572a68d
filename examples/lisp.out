Machine: 64-bit words, 3 spare bits in each reference
Prices: test 1, jump 5, shift 1, load 4, store 1, allocate 10

type Value

  Encodings
    alternative  storage      tag  contents
    Fixnum       immediate     00  signed n in bits 2-63
    Pair         tagged       001  car at +0, cdr at +8
    Nil          immediate  00111
    Boolean      immediate  01111  truth in bit 5
    Character    immediate  10111  code in bits 5-25
    Flonum       tagged       101  x at +0
    Symbol       tagged       010  name at +0
    Closure      tagged       011  code at +0, env at +8
    String       header       110  header 8 at +0, chars at +8
    Ratio        header       110  header 9 at +0, signed top at +8, bottom at +16
    Port         header       110  header 10 at +0, descriptor at +8, name at +16

  Test sequence
    if word & 0x3 == 0x0: Fixnum
    if word & 0x7 == 0x1: Pair
    if word & 0x7 == 0x2: Symbol
    if word & 0x7 == 0x3: Closure
    if word & 0x1f == 0x7: Nil
    if word & 0x1f == 0xf: Boolean
    if word & 0x7 == 0x5: Flonum
    if word & 0x1f == 0x17: Character
    otherwise:
      header = load(word - 6)
      if header == 8: String
      if header == 10: Port
      otherwise: Ratio

  Costs
    alternative    created   inspected  tests  jumps         cost  with all headers
    Fixnum       9,000,000  41,000,000      1      0   91,000,000       477,000,000
    Pair         6,500,000  38,000,000      2      0  458,000,000       616,500,000
    Nil            900,000   7,000,000      5      0   35,000,000        63,000,000
    Boolean      5,000,000   5,200,000      6      0   41,400,000       132,800,000
    Character      300,000     450,000      8      0    4,350,000        10,800,000
    Flonum       1,200,000   2,500,000      7      0   40,700,000        51,900,000
    Symbol           4,000  12,000,000      3      0   84,044,000       132,048,000
    Closure      2,100,000   9,000,000      4      0  133,200,000       171,300,000
    String          80,000     300,000      9      0    6,060,000         6,060,000
    Ratio            2,000       5,000     10      0      136,000           136,000
    Port                12      90,000     10      0    1,980,156         1,980,156
    (total)                                           895,870,156     1,663,524,156
    This costs 46.1% less than giving everything a header.
    No other choice of storage costs less.

  Samples
    Fixnum(-1)
      word     fffffffffffffffc
      decoded  Fixnum(-1), after 1 test
    Character('λ')
      word     0000000000007777
      decoded  Character('λ'), after 8 tests
    Pair(Flonum(1.5), Pair(Boolean(true), Nil))
      word     0000000000001019
      at 1000  3ff8000000000000
      at 1008  000000000000002f 0000000000000007
      at 1018  0000000000001005 0000000000001009
      decoded  Pair(Flonum(1.5), Pair(Boolean(true), Nil)), after 2 tests
    Port(2, "standard error")
      word     000000000000101e
      at 1000  000000000000000e 647261646e617473 0000726f72726520
      at 1018  000000000000000a 0000000000000002 0000000000001000
      decoded  Port(2, "standard error"), after 10 tests, 1 header load
