# width_list.out is the report with no options.

type List {
  Nil created 1000 inspected 4000
  Cons(head: i32, tail: List) created 9000 inspected 20000
}
sample List: Cons(-1, Cons(2, Nil))
