# lisp.out is the report with no options.

# The values of a small Lisp, with counts from a run of its interpreter.
type Value {
  Fixnum(n: i62)                    created 9_000_000  inspected 41_000_000
  Pair(car: Value, cdr: Value)      created 6_500_000  inspected 38_000_000
  Nil                               created   900_000  inspected  7_000_000
  Boolean(truth: bool)              created 5_000_000  inspected  5_200_000
  Character(code: char)             created   300_000  inspected    450_000
  Flonum(x: f64)                    created 1_200_000  inspected  2_500_000
  Symbol(name: text)                created     4_000  inspected 12_000_000
  Closure(code: u32, env: Value)    created 2_100_000  inspected  9_000_000
  String(chars: text)               created    80_000  inspected    300_000
  Ratio(top: i64, bottom: u64)      created     2_000  inspected      5_000
  Port(descriptor: 0..1023, name: text)  created   12  inspected     90_000
}

sample Value: Fixnum(-1)
sample Value: Character('λ')
sample Value: Pair(Flonum(1.5), Pair(Boolean(true), Nil))
sample Value: Port(2, "standard error")
