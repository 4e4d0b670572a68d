expect insert(0b101, 3, 4, 0b1001) == 0b1001_101
expect insert(0, 0, 64, u64.max_value()) == u64.max_value()
expect insert(u64.max_value(), 64, 0, 0) == u64.max_value()
expect extract(0b11_1001_101, 3, 4) == 0b1001

test "signed numbers are in two's complement, and others count from their low end" {
  expect from_number(schema.signed(8), -2) == 0xfe and from_number(schema.signed(8), 127) == 0x7f
  expect from_number(schema.signed(64), -1) == u64.max_value()
  expect from_number(Range { low: 1900, high: 2155 }, 1901) == 1
  expect from_number(Range { low: -2, high: 2 }, -1) == 1
}

test "a field is deposited between others, or at either end" {
  expect deposit(0xf0f, 4, 4, 0x5) == 0xf5f
  expect deposit(0x1, 60, 4, 0xf) == 0xf000_0000_0000_0001
  expect deposit(0xff, 0, 4, 0x2) == 0xf2
  expect deposit(0xff, 64, 0, 0) == 0xff
}

test "a sign is copied up to the top, and no further" {
  expect extend_sign(0x80, 8, 16) == 0xff80 and extend_sign(0x7f, 8, 16) == 0x7f
  expect extend_sign(1, 1, 64) == u64.max_value() and extend_sign(0, 1, 64) == 0
  expect extend_sign(1 << 63, 64, 64) == 1 << 63
}
