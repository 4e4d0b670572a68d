# endless.out is the report with no options.

type Stream {
  More(n: u8, rest: Stream) created 10 inspected 20
}
type Source {
  Open(s: Stream) created 3 inspected 9
  Closed created 1 inspected 2
}
