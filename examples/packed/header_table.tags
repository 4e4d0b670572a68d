type Op {
  Move(to: u14, from: u14) created 10 inspected 50
  Push(n: u15, m: u15) created 10 inspected 40
  Skip(by: i16, when: 1..4) created 10 inspected 30
}
