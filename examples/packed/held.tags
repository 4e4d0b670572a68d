# held.out is the report with --pack.

type Chain {
  End created 5 inspected 5
  Link(a: Slot, mark: Unit, next: Chain, b: Slot) created 100 inspected 300
}
type Slot {
  Empty created 10 inspected 10
  Deleted created 10 inspected 10
  Full(k: u31) created 100 inspected 100
}
type Unit {
  U created 1 inspected 1
}
sample Chain: Link(Full(2147483647), U, End, Deleted)
sample Slot: Empty
sample Unit: U
