Machine: 16-bit words, 1 spare bit in each reference
Prices: test 1, jump 5, shift 1, load 4, store 1, allocate 10

type Over

  Encodings
    alternative  storage              tag  contents
    A15          immediate              0  n in bits 1-15
    A14          immediate             01  n in bits 2-15
    A13          immediate            011  n in bits 3-15
    A12          immediate           0111  n in bits 4-15
    A11          immediate          01111  n in bits 5-15
    A10          immediate         011111  n in bits 6-15
    A9           immediate        0111111  n in bits 7-15
    A8           immediate       01111111  n in bits 8-15
    A7           immediate      011111111  n in bits 9-15
    A6           immediate     0111111111  n in bits 10-15
    A5           immediate    01111111111  n in bits 11-15
    A4           immediate   011111111111  n in bits 12-15
    A3           immediate  0111111111111  n in bits 13-15
    A2           immediate  1111111111111  n in bits 13-14

  Test sequence
    jump on word & 0x1fff:
      xxxxxxxxxxxx0: A15
      xxxxxxxxxxx01: A14
      xxxxxxxxxx011: A13
      xxxxxxxxx0111: A12
      xxxxxxxx01111: A11
      xxxxxxx011111: A10
      xxxxxx0111111: A9
      xxxxx01111111: A8
      xxxx011111111: A7
      xxx0111111111: A6
      xx01111111111: A5
      x011111111111: A4
      0111111111111: A3
      1111111111111: A2

  Costs
    alternative  created  inspected  tests  jumps  cost  with all headers
    A15               10         10      0      1    70               250
    A14               10         10      0      1    70               250
    A13               10         10      0      1    70               250
    A12               10         10      0      1    70               250
    A11               10         10      0      1    70               250
    A10               10         10      0      1    70               250
    A9                10         10      0      1    70               250
    A8                10         10      0      1    70               250
    A7                10         10      0      1    70               250
    A6                10         10      0      1    70               250
    A5                10         10      0      1    70               250
    A4                10         10      0      1    70               250
    A3                10         10      0      1    70               250
    A2                10         10      0      1    70               250
    (total)                                         980             3,500
    This costs 72.0% less than giving everything a header.
    No other choice of storage costs less.
    The jump table on the word has 8,192 entries, and its size isn't priced.

  Samples
    A2(3)
      word     7fff
      decoded  A2(3), after 0 tests, 1 jump

type Edge

  Encodings
    alternative  storage             tag  contents
    B15          immediate             0  n in bits 1-15
    B14          immediate            01  n in bits 2-15
    B13          immediate           011  n in bits 3-15
    B12          immediate          0111  n in bits 4-15
    B11          immediate         01111  n in bits 5-15
    B10          immediate        011111  n in bits 6-15
    B9           immediate       0111111  n in bits 7-15
    B8           immediate      01111111  n in bits 8-15
    B7           immediate     011111111  n in bits 9-15
    B6           immediate    0111111111  n in bits 10-15
    B5           immediate   01111111111  n in bits 11-15
    B4           immediate  011111111111  n in bits 12-15
    B3           immediate  111111111111  n in bits 12-14

  Test sequence
    jump on word & 0xfff:
      xxxxxxxxxxx0: B15
      xxxxxxxxxx01: B14
      xxxxxxxxx011: B13
      xxxxxxxx0111: B12
      xxxxxxx01111: B11
      xxxxxx011111: B10
      xxxxx0111111: B9
      xxxx01111111: B8
      xxx011111111: B7
      xx0111111111: B6
      x01111111111: B5
      011111111111: B4
      111111111111: B3

  Costs
    alternative  created  inspected  tests  jumps  cost  with all headers
    B15               10         10      0      1    70               250
    B14               10         10      0      1    70               250
    B13               10         10      0      1    70               250
    B12               10         10      0      1    70               250
    B11               10         10      0      1    70               250
    B10               10         10      0      1    70               250
    B9                10         10      0      1    70               250
    B8                10         10      0      1    70               250
    B7                10         10      0      1    70               250
    B6                10         10      0      1    70               250
    B5                10         10      0      1    70               250
    B4                10         10      0      1    70               250
    B3                10         10      0      1    70               250
    (total)                                         910             3,250
    This costs 72.0% less than giving everything a header.
    No other choice of storage costs less.

  Samples
    B3(7)
      word     7fff
      decoded  B3(7), after 0 tests, 1 jump
