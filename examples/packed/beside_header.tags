# beside_header.out is the report with --pack --tag-bits 0.

type Node {
  Name(s: text) created 10 inspected 40
  Call(callee: Node, count: u8, tail: bool) created 30 inspected 90
  Date(month: 1..12, offset: i11, zone: text) created 5 inspected 20
  Wide(n: u62) created 2 inspected 3
  Hole created 7 inspected 1
}
sample Node: Call(Hole, 255, true)
sample Node: Date(12, -1024, "utc")
sample Node: Wide(4611686018427387903)
