# list.out is the report with no options.

type List {
  Nil created 5 inspected 0
  Cons(head: u32, tail: List) created 10 inspected 10
}
sample List: Cons(7, Nil)
