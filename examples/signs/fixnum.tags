# fixnum.out is the report with --sign-extend.
# fixnum_unextended.out is the report with no options.

type Value {
  Fixnum(n: i32) created 900 inspected 4100
  Pair(car: Value, cdr: Value) created 650 inspected 3800
  Nil created 90 inspected 700
}
sample Value: Fixnum(-1)
sample Value: Fixnum(1)
sample Value: Fixnum(-2147483648)
sample Value: Fixnum(2147483647)
sample Value: Pair(Fixnum(-2), Nil)
