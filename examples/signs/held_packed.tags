# held_packed.out is the report with --sign-extend --pack --word-bits 32.

type Shared {
  Long(n: i10) created 9 inspected 9
  Short(n: i2) created 1 inspected 1
}
type Alone {
  Alone(n: i8) created 1 inspected 1
}
type Plain {
  Plain(n: u8) created 1 inspected 1
}
type Full {
  Full(n: i32) created 1 inspected 1
}
type Same {
  Same(f: Full) created 1 inspected 1
}
type Node {
  Two(s: text, a: Shared, p: Plain) created 10 inspected 50
  One(s: text, a: Alone) created 10 inspected 20
}
sample Shared: Short(-2)
sample Alone: Alone(-1)
sample Plain: Plain(255)
sample Full: Full(-1)
sample Same: Same(Full(-2))
sample Node: Two("", Short(-2), Plain(1))
sample Node: One("", Alone(-1))
