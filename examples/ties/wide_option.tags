# wide_option.out is the report with no options.

type Big {
  Some(n: u64) created 10 inspected 10
  Missing created 0 inspected 0
}
sample Big: Some(18446744073709551615)
sample Big: Missing
