# in_object.out is the report with no options.

type Token {
  Byte(b: u8) created 40 inspected 40
  Digit(d: u4) created 30 inspected 30
  Open created 20 inspected 20
  Close created 10 inspected 10
}
type List {
  Nil created 5 inspected 5
  Cons(head: Token, tail: List) created 100 inspected 100
}
sample Token: Digit(15)
sample Token: Close
sample List: Cons(Byte(255), Nil)
