# nested.out is the report with --word-bits 32.

type Poll {
  Ready(r: Result) created 100 inspected 100
  Pending created 0 inspected 0
}
type Result {
  Ok(u: Unit) created 1000 inspected 1000
  Err(code: u16) created 10 inspected 10
}
type Unit {
  U created 100 inspected 100
}
sample Poll: Ready(Err(3))
sample Poll: Pending
sample Result: Ok(U)
sample Unit: U
