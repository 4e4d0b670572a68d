# small_memory.out is the report with --word-bits 16 --tag-bits 14.

type Entry {
  Person(first: text, last: text, town: text) created 10 inspected 10
  Blank created 1 inspected 1
}
type Row {
  Row(a: text, b: text, c: text) created 1 inspected 1
}
