# Reviews

## 2027-01-08, of 78bef11

**No bug found.**

### What I tried
- 100,000 random types of up to seven alternatives, against a brute force written for this review
  from README.md's rules. It tries every storage, and the tests in every order. They covered each
  size of word, 0 to 3 spare bits, prices and counts of zero, many ties, `--pack` and
  `--sign-extend`. The cost, the number of immediates, the number of headers when packing, and a held
  type's width always agreed.
- Odd input: `#`, quotes and control characters in literals, keywords as names, CR LF, floats at
  their limits and at a rounding tie, ranges of 0 and 64 bits, and bad options.
- A file that's empty, cut short, doubled or behind a link, a report piped back in, and a full disk.
- Large input: 100,000 alternatives (up to about 5 s), a sample with a million objects (2.5 s), samples
  2,000 and 2,001 deep, 65,536 and 65,537 alternatives with 16-bit words, and 200 types that each
  hold two of the next. Nothing crashed.

### For the owner to decide
README.md or NOTES.md names each of these gaps, so none is a bug. But each could hurt a user.

1. **With `--sign-extend`, the report can be misread for a held type.** This is NOTES.md's open
   question.

       type Small { Int(n: i8) created 9 inspected 9  Nil created 1 inspected 1 }
       type Wrap { Wrap(v: Small) created 1 inspected 1 }
       sample Wrap: Wrap(Int(-1))

   The report says `signed n in bits 1-63` and `v in bits 0-8`, and the word is `00000000000001fe`. A
   compiler that takes out `v` and then reads `n` as shown gets 255, not -1. Only README.md says to
   extend the sign again. The report doesn't, and no longer shows that `n` has 8 bits.

2. **When the search gives up, a better machine can get a dearer scheme.** A high price for jumps
   makes it give up sooner than README.md's "several hundred alternatives".

       awk 'BEGIN { split("T u8 text i32 bool", k); print "type T {"
         for (i = 1; i <= 150; i++)
           printf "A%d(x: %s) created %d inspected %d\n", i, k[i % 5 + 1], 1e7 / i, 1e8 / i
         print "}" }' | tmp/main --jump 30 --tag-bits 4

   The total is 12,098,539,805. With `--tag-bits 3` it's 10,562,733,823, and that scheme would work
   with four bits too. The report does say that a cheaper one may exist, but someone who compares
   machines could conclude that a spare bit costs 15%.

3. **Narrowing a held type can make its jump table too large to build, and gain nothing.** Give `T`
   the alternatives `A1(x: u1)` to `A32(x: u32)`, each created and inspected 100 times. Its table has
   32 entries. Add `type H { H(t: T, s: text) created 1 inspected 1 }`, and it has 2,147,483,648,
   though `t` gets a whole word anyway. The report points out the size, but no option gets the small
   table back.

Made-up samples have no limit either, as the owner has already decided: 5,000 fields that each hold
999 texts took 14 s and 3.7 GB, for a report of 745 MB.

## 2027-01-08, of 7fed86b

**No bug found.** This review looked where the one above didn't.

### What I tried
- 49,000 random files of up to nine types that hold each other, each in two orders of declaration,
  with and without `--pack` and `--sign-extend`. A model of README.md's rules, written for this
  review, followed the printed test sequences. It worked out the tags' lengths, the fields' places,
  the costs, the lines about bytes and large tables, and every word of each sample. All agreed.
- 5,300 types of 8 to 120 alternatives. Where the search finished, 1,000 random changes to each plan
  never beat it, and shuffling the alternatives didn't change its cost. One more spare bit, a lower
  price or `--pack` never made it dearer.
- 4,700 runs on 60 to 1,500 alternatives at the usual prices. A tenth gave up, and none took over
  3 s or 220 MB.
- Every code point as a `char`, nearly all in texts, and 200,000 random floats of up to 200 digits.
  Each got the right bits, and what was printed read back as the same value.
- Which alternatives get made-up samples, in 3,000 files of random recursive types, and at the limit
  of 1,000 parts. Each of those files gave the same report twice.
- 30,000 damaged copies of examples/lisp.tags. Each gave a report, or just an error with its line.
- A FIFO, a folder, closed input and output, a file name that isn't UTF-8, a non-blocking output
  pipe, and a writer and a reader that each stall for a minute.
- Input that's large in two ways at once, such as 50,000 fields of a type with 50,000 alternatives,
  or 50,000 types in a ring. None took over 3 s.

### For the owner to decide
README.md names each of these gaps, so none is a bug. The owner's tickets asked for 2 and 3.

1. **`--pack` can make the search give up, and the scheme is then dearer than without it.** This is
   the second gap above, reached by another option.

       awk 'BEGIN { split("T u8 text i32 bool", k); print "type T {"
         for (i = 1; i <= 300; i++)
           printf "A%d(x: %s) created %d inspected %d\n", i, k[i % 5 + 1], 1e7 / i, 1e8 / i
         print "}" }' | tmp/main --jump 20 --pack

   The total is 12,547,854,201. Without `--pack` the search finishes, at 11,209,506,904, and packing
   that scheme couldn't cost more. The report does say that a cheaper one may exist, but someone who
   compares the two could conclude that packing costs 12%. At the usual prices, the most that I saw
   was 0.3%.

2. **The line about bytes can show a saving that padding takes back.** With `--pack --tag-bits 4`:

       type P { P(x: i32, y: i32) created 1000 inspected 1000  Nil created 1 inspected 1 }

   The report says "Its objects take 8,000 bytes, and would take 16,000 unpacked." But four spare
   bits put objects 16 bytes apart, so they use 16,000 either way. Only README.md says that padding
   isn't counted.

3. **A held type can save 1 and cost its holder millions.** With `--shift 5`:

       type Id { Id(n: u8) created 0 inspected 1 }
       type Use { Use(id: Id) created 1_000_000 inspected 0 }

   `Id` is an object, for 4 in place of 5. So `Use` is one too, for 11,000,000 in place of 5,000,000.
   The report says "No other choice of storage costs less" for both. Only README.md says that this
   isn't about the file's total.

The search's allowance is for each type, so a file with 20 types on which it gives up took 27 s.
