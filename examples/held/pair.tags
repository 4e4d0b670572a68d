# pair.out is the report with no options.

type Slot {
  Empty created 10 inspected 10
  Deleted created 10 inspected 10
  Full(k: u31) created 100 inspected 100
}
type Two {
  Two(a: Slot, b: Slot) created 1000 inspected 5000
}
sample Slot: Empty
sample Slot: Full(2147483647)
sample Two: Two(Deleted, Full(2147483647))
