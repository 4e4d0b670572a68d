# edges.out is the report with --sign-extend --word-bits 16.

type Cell {
  Full(n: i15) created 10 inspected 30
  Flag(s: i1) created 10 inspected 20
  Top(a: u13, s: i1) created 10 inspected 10
}
type Delta {
  Delta(d: i4) created 1 inspected 1
}
