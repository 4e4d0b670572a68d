# unit.out is the report with no options.

type Unit {
  U created 100 inspected 100
}
type Result {
  Ok(u: Unit) created 1000 inspected 1000
  Err(code: u16) created 10 inspected 10
}
sample Unit: U
sample Result: Ok(U)
sample Result: Err(65535)
