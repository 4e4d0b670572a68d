# width_beside_held.out is the report with --sign-extend.

type Small {
  Int(n: i8) created 9 inspected 9
  Nil created 1 inspected 1
}
type Box {
  Box(v: Small, name: text, n: i8) created 1 inspected 1
}
sample Small: Int(-1)
sample Box: Box(Int(-1), "", -1)
