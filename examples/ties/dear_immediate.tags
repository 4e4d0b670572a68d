# dear_immediate.out is the report with --shift 100.

type Byte {
  B(n: u8) created 1 inspected 1
}
sample Byte: B(9)
