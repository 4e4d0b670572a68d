# last_field.out is the report with --sign-extend --word-bits 32.

type Op {
  Move(to: u4, by: i8) created 10 inspected 60
  Back(by: i8, to: u4) created 10 inspected 50
  Both(x: i8, y: i8) created 10 inspected 40
  Step(d: -8..7) created 10 inspected 30
  Tilt(d: -5..5) created 10 inspected 20
  Byte(b: u8) created 10 inspected 10
}
sample Op: Move(3, -2)
sample Op: Back(-2, 15)
sample Op: Both(-1, 1)
sample Op: Both(1, -1)
sample Op: Step(-8)
sample Op: Tilt(-1)
sample Op: Tilt(5)
sample Op: Byte(255)
