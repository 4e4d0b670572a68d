# dear_to_holder.out is the report with --shift 5.

type Id {
  Id(n: u8) created 1 inspected 7
}
type Use {
  Use(id: Id) created 1000000 inspected 0
}
sample Id: Id(7)
sample Use: Use(Id(7))
