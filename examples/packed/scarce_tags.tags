# scarce_tags.out is the report with --pack --tag-bits 1.
# scarce_tags_unpacked.out is the report with --tag-bits 1.

type Value {
  Port(name: text, fd: u10) created 100 inspected 1000
  Pair(car: text, cdr: text) created 100 inspected 900
  Symbol(name: text, hash: u24) created 100 inspected 800
}
sample Value: Port("err", 2)
sample Value: Pair("a", "b")
