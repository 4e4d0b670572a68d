type Entry {
  Person(first: text, last: text, town: text) created 10 inspected 10
  Blank created 1 inspected 1
}
type Row {
  Row(a: text, b: text, c: text) created 1 inspected 1
}
