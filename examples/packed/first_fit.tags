# first_fit.out is the report with --pack --word-bits 32.

type Row {
  Row(a: u10, b: u10, big: u40, c: u12, d: u20, e: u22, whole: u32, f: u22, g: u31) created 10 inspected 10
}
sample Row: Row(1023, 1, 1099511627775, 4095, 2, 4194303, 4294967295, 3, 2147483647)
