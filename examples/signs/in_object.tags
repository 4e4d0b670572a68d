# in_object.out is the report with --sign-extend --pack.

type Expr {
  Int(n: i16) created 400 inspected 2000
  Jump(target: Expr, line: u20, by: i12) created 300 inspected 1000
  Scale(inner: Expr, by: i8) created 100 inspected 500
}
sample Expr: Jump(Int(-3), 7, -1)
sample Expr: Scale(Int(-32768), -1)
