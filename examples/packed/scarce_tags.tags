type Value {
  Port(name: text, fd: u10) created 100 inspected 1000
  Pair(car: text, cdr: text) created 100 inspected 900
  Symbol(name: text, hash: u24) created 100 inspected 800
}
sample Value: Port("err", 2)
sample Value: Pair("a", "b")
