# width_row.out is the report with --word-bits 32.

type Row {
  Row(a: i40, b: i64, c: i32, d: i31, e: i1, f: -8..7, g: -5..5, h: u8) created 1 inspected 1
}
sample Row: Row(-1, -1, -1, -1, -1, -1, -1, 255)
