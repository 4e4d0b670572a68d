# padded.out is the report with --pack --tag-bits 4.

type P {
  P(x: i32, y: i32) created 1000 inspected 1000
  Nil created 1 inspected 1
}
sample P: P(1, -1)
