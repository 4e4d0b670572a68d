# break_even.out is the report with --pack.

type Event {
  Read(s: text, x: u8, y: u8) created 10 inspected 60
  Even(s: text, x: u8, y: u8) created 20 inspected 10
  Written(s: text, x: u8, y: u8) created 21 inspected 10
}
sample Event: Read("", 1, 2)
sample Event: Even("", 1, 2)
sample Event: Written("", 1, 2)
