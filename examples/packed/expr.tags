# expr.out is the report with --pack.

type Expr {
  Int(n: i32) created 400 inspected 2000
  Add(line: u20, left: Expr, checked: bool, right: Expr, column: u10) created 700 inspected 4000
}
sample Expr: Add(1048575, Int(-1), true, Int(2), 7)
