# list.out is the report with no options.

type List {
  Nil                          created 1_000  inspected 4_000
  Cons(head: i32, tail: List)  created 9_000  inspected 20_000
}

sample List: Cons(-1, Cons(2, Nil))
