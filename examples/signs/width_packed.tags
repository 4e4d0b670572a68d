# width_packed.out is the report with --pack.

type Edit {
  Edit(by: i8, name: text, time: i60, step: i16) created 100 inspected 900
}
sample Edit: Edit(-1, "", -1, -2)
