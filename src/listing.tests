import ./machine { Machine, Prices }
import ./parse
import ./scheme

test "tests and tables on the word and on the header" {
  types = parse.parse(`
    type T {
      Busy(n: u8)  created 1  inspected 1000
      Box(x: T)    created 99 inspected 10
      Nil          created 0  inspected 9
      A(x: T)      created 1  inspected 2
      B(x: T)      created 1  inspected 2
      C(x: T)      created 1  inspected 2
      D(x: T)      created 2  inspected 2
    }
    `)
  chosen = scheme.choose(Machine { tag_bits: 2, prices: Prices { test: 2, jump: 3 } }, types)

  expect test_sequence(types.variants[0], chosen.encodings[0]) == """
    if word & 0x7 == 0x3: Busy
    jump on word & 0x7:
      x00: Box
      111: Nil
      x01:
        header = load(word - 1)
        jump on header:
          3: A
          4: B
          5: C
      x10: D
    """
}
