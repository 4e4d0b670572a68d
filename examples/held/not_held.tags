# not_held.out is the report with no options.

type Slot {
  Empty created 10 inspected 10
  Deleted created 10 inspected 10
  Full(k: u31) created 100 inspected 100
}
sample Slot: Full(2147483647)
