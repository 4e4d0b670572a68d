# held.out is the report with --sign-extend.

type Small {
  Int(n: i8) created 9 inspected 9
  Nil created 1 inspected 1
}
type Wrap {
  Wrap(v: Small) created 1 inspected 1
}
sample Small: Int(-1)
sample Wrap: Wrap(Int(-1))
