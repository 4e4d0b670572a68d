# full_word.out is the report with no options.

type Unit {
  U created 100 inspected 100
}
type Wide {
  W(u: Unit, n: u64) created 10 inspected 10
}
sample Unit: U
sample Wide: W(U, 18446744073709551615)
