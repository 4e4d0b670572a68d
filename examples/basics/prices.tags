# prices.out is the report with --tag-bits 1 --test 2 --jump 3 --shift 4 --load 7 --store 5 --allocate 30.

type Term {
  Var(n: u16) created 100 inspected 900
  App(f: Term, x: Term) created 80 inspected 500
  Lam(body: Term) created 40 inspected 200
  Name(t: text) created 5 inspected 30
}
sample Term: App(Lam(Var(0)), Name("y"))
