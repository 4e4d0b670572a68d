# header_table.out is the report with --pack --word-bits 16 --tag-bits 0 --jump 1.

type Op {
  Move(to: u14, from: u14) created 10 inspected 50
  Push(n: u15, m: u15) created 10 inspected 40
  Skip(by: i16, when: 1..4) created 10 inspected 30
}
