# padded_rows.out is the report with --pack --word-bits 32 --tag-bits 3.

type Row {
  Five(next: Row, a: u8, b: u8, c: u8, d: u8) created 100 inspected 900
  Three(next: Row, x: f64) created 10 inspected 50
  End created 7 inspected 7
}
sample Row: Five(Three(End, 1.5), 1, 2, 3, 4)
