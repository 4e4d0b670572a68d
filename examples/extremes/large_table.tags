# large_table.out is the report with --word-bits 16.

type Over {
  A15(n: u15) created 10 inspected 10
  A14(n: u14) created 10 inspected 10
  A13(n: u13) created 10 inspected 10
  A12(n: u12) created 10 inspected 10
  A11(n: u11) created 10 inspected 10
  A10(n: u10) created 10 inspected 10
  A9(n: u9) created 10 inspected 10
  A8(n: u8) created 10 inspected 10
  A7(n: u7) created 10 inspected 10
  A6(n: u6) created 10 inspected 10
  A5(n: u5) created 10 inspected 10
  A4(n: u4) created 10 inspected 10
  A3(n: u3) created 10 inspected 10
  A2(n: u2) created 10 inspected 10
}
type Edge {
  B15(n: u15) created 10 inspected 10
  B14(n: u14) created 10 inspected 10
  B13(n: u13) created 10 inspected 10
  B12(n: u12) created 10 inspected 10
  B11(n: u11) created 10 inspected 10
  B10(n: u10) created 10 inspected 10
  B9(n: u9) created 10 inspected 10
  B8(n: u8) created 10 inspected 10
  B7(n: u7) created 10 inspected 10
  B6(n: u6) created 10 inspected 10
  B5(n: u5) created 10 inspected 10
  B4(n: u4) created 10 inspected 10
  B3(n: u3) created 10 inspected 10
}
sample Over: A2(3)
sample Edge: B3(7)
