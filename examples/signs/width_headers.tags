# width_headers.out is the report with --word-bits 16 --tag-bits 0.

type Number {
  Short(n: i17) created 10 inspected 30
  Middle(n: i48) created 10 inspected 20
  Long(n: i49) created 10 inspected 10
}
sample Number: Short(-65536)
sample Number: Middle(-1)
sample Number: Long(-1)
