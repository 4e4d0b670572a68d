# option.out is the report with no options.

type Option {
  Just(r: Reading) created 1000 inspected 1000
  Nothing created 1 inspected 1
}
type Reading {
  Some(n: u62) created 10 inspected 10
  None created 100 inspected 100
  Error created 1 inspected 1
}
sample Option: Just(Some(4611686018427387903))
sample Option: Just(Error)
sample Option: Nothing
sample Reading: None
