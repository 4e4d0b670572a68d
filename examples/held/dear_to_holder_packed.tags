# dear_to_holder_packed.out is the report with --pack --shift 5.

type Use {
  Use(id: Id, w: Wide) created 100 inspected 100
}
type Id {
  Id(n: u8) created 0 inspected 1000
  None created 0 inspected 10
}
type Wide {
  Some(n: u64) created 10 inspected 10
  Missing created 1 inspected 1
}
type Loose {
  Loose(n: u8) created 0 inspected 1
}
sample Use: Use(None, Missing)
sample Id: Id(7)
sample Wide: Missing
sample Loose: Loose(7)
