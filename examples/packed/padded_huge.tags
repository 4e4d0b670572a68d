# padded_huge.out is the report with --pack --tag-bits 63.

type Big {
  A(s: text) created 9223372036854775807 inspected 60
  B(s: text) created 9223372036854775807 inspected 50
  C(s: text) created 9223372036854775807 inspected 40
  D(s: text) created 9223372036854775807 inspected 30
  E(s: text) created 9223372036854775807 inspected 20
  Nil created 1 inspected 1
}
sample Big: Nil
