# nested.out is the report with --word-bits 32.

type Fits {
  Fits(m: Mid, n: u16) created 100 inspected 100
}
type Over {
  Over(m: Mid, n: u17) created 100 inspected 100
}
type Mid {
  Got(i: Inner) created 50 inspected 50
  Busy created 5 inspected 5
  Shut created 1 inspected 1
}
type Inner {
  Key(k: u14) created 50 inspected 50
  Up created 5 inspected 5
  Down created 1 inspected 1
}
sample Fits: Fits(Got(Key(16383)), 65535)
sample Over: Over(Shut, 131071)
sample Mid: Got(Down)
sample Inner: Key(1)
