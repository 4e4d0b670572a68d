# Reviews

## 2027-01-08, of 78bef11

**No bug found.**

### What I tried
- 100,000 random types of up to seven alternatives, against a brute force written for this review
  from README.md's rules. It tries every storage, and the tests in every order. They covered each
  size of word, 0 to 3 spare bits, prices and counts of zero, many ties, `--pack` and
  `--sign-extend`. The cost, the number of immediates, the number of headers when packing, and a held
  type's width always agreed.
- Odd input: `#`, quotes and control characters in literals, keywords as names, CR LF, floats at
  their limits and at a rounding tie, ranges of 0 and 64 bits, and bad options.
- A file that's empty, cut short, doubled or behind a link, a report piped back in, and a full disk.
- Large input: 100,000 alternatives (up to about 5 s), a sample with a million objects (2.5 s), samples
  2,000 and 2,001 deep, 65,536 and 65,537 alternatives with 16-bit words, and 200 types that each
  hold two of the next. Nothing crashed.

### For the owner to decide
README.md or NOTES.md names each of these gaps, so none is a bug. But each could hurt a user.

1. **With `--sign-extend`, the report can be misread for a held type.** This is NOTES.md's open
   question.

       type Small { Int(n: i8) created 9 inspected 9  Nil created 1 inspected 1 }
       type Wrap { Wrap(v: Small) created 1 inspected 1 }
       sample Wrap: Wrap(Int(-1))

   The report says `signed n in bits 1-63` and `v in bits 0-8`, and the word is `00000000000001fe`. A
   compiler that takes out `v` and then reads `n` as shown gets 255, not -1. Only README.md says to
   extend the sign again. The report doesn't, and no longer shows that `n` has 8 bits.

2. **When the search gives up, a better machine can get a dearer scheme.** A high price for jumps
   makes it give up sooner than README.md's "several hundred alternatives".

       awk 'BEGIN { split("T u8 text i32 bool", k); print "type T {"
         for (i = 1; i <= 150; i++)
           printf "A%d(x: %s) created %d inspected %d\n", i, k[i % 5 + 1], 1e7 / i, 1e8 / i
         print "}" }' | tmp/main --jump 30 --tag-bits 4

   The total is 12,098,539,805. With `--tag-bits 3` it's 10,562,733,823, and that scheme would work
   with four bits too. The report does say that a cheaper one may exist, but someone who compares
   machines could conclude that a spare bit costs 15%.

3. **Narrowing a held type can make its jump table too large to build, and gain nothing.** Give `T`
   the alternatives `A1(x: u1)` to `A32(x: u32)`, each created and inspected 100 times. Its table has
   32 entries. Add `type H { H(t: T, s: text) created 1 inspected 1 }`, and it has 2,147,483,648,
   though `t` gets a whole word anyway. The report points out the size, but no option gets the small
   table back.

Made-up samples have no limit either, as the owner has already decided: 5,000 fields that each hold
999 texts took 14 s and 3.7 GB, for a report of 745 MB.
