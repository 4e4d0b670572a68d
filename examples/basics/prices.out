Machine: 64-bit words, 1 spare bit in each reference
Prices: test 2, jump 3, shift 4, load 7, store 5, allocate 30

type Term

  Encodings
    alternative  storage    tag  contents
    Var          immediate    0  n in bits 1-16
    App          header       1  header 1 at +0, f at +8, x at +16
    Lam          header       1  header 2 at +0, body at +8
    Name         header       1  header 3 at +0, t at +8

  Test sequence
    if word & 0x1 == 0x0: Var
    otherwise:
      header = load(word - 1)
      if header == 1: App
      if header == 2: Lam
      otherwise: Name

  Costs
    alternative  created  inspected  tests  jumps    cost  with all headers
    Var              100        900      1      0   5,800            19,300
    App               80        500      2      0  16,100            15,600
    Lam               40        200      3      0   5,600             5,000
    Name               5         30      3      0     800               710
    (total)                                        28,300            40,610
    This costs 30.3% less than giving everything a header.
    No other choice of storage costs less.

  Samples
    App(Lam(Var(0)), Name("y"))
      word     0000000000001031
      at 1000  0000000000000002 0000000000000000
      at 1010  0000000000000001 0000000000000079
      at 1020  0000000000000003 0000000000001010
      at 1030  0000000000000001 0000000000001001 0000000000001021
      decoded  App(Lam(Var(0)), Name("y")), after 2 tests, 1 header load
