# unseen_constant.out is the report with no options.

type Op {
  Add created 500 inspected 900
  Sub created 300 inspected 400
  Rem created 0 inspected 0
}
type Instr {
  Instr(op: Op, a: u8, b: u8) created 1000 inspected 5000
}
sample Op: Rem
sample Instr: Instr(Rem, 7, 255)
