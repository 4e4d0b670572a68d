#!/bin/sh
# Runs the built program, $PROGRAM, on large inputs of each shape.
set -eu

expect_count() {
  found=$(grep -cF -- "$2" out) || true
  [ "$found" = "$1" ] || { echo "expected '$2' on $1 lines, but it's on $found"; exit 1; }
}

expect_total_at_most() {
  total=$(awk '$1 == "(total)" { gsub(",", ""); print $2 }' out)
  [ "$total" -le "$1" ] || { echo "expected a total of at most $1, but it's $total"; exit 1; }
}

# A type that's too large for the search to finish still gets a scheme that saves something.
awk 'BEGIN {
  split("u8 i61 T f64 text", kinds)
  print "type T { Nil created 1 inspected 1"
  for (i = 1; i <= 10000; i++)
    printf "A%d(x: %s) created %d inspected %d\n", i, kinds[i % 5 + 1], i * 7919 % 10007, i * 31 % 997
  print "}"
}' | "$PROGRAM" > out
expect_count 18001 '  decoded  '  # Two samples each, but one for Nil and for those that hold it.
expect_count 1 '% less than giving everything a header'

# A wide integer is nearly all of the profile. It needs the one tag that the headers leave, so rare
# alternatives mustn't take a sliver of that, whether or not the search finishes.
awk 'BEGIN {
  split("u8 u48 u56 text", kinds)
  print "type T { Fixnum(n: i63) created 100000000 inspected 100000000"
  for (i = 1; i <= 2000; i++)
    printf "A%d(x: %s) created %d inspected %d\n", i, kinds[i % 4 + 1], i * 7919 % 1009, i * 31 % 997
  print "}"
}' | "$PROGRAM" --tag-bits 1 > out
expect_count 1 'signed n in bits 1-63'

# Dear jumps make the search give up. The type is narrowed all the same, so two of it fit in a word.
awk 'BEGIN {
  print "type Two { Two(a: T, b: T) created 1 inspected 1 }"
  print "type T { Wide(n: u31) created 1 inspected 1"
  for (i = 1; i <= 1000; i++)
    printf "A%d(x: u%d) created %d inspected %d\n", i, i % 16 + 1, i * 7919 % 10007, i * 31 % 997
  print "}"
}' | "$PROGRAM" --jump 1000000 > out
expect_count 1 'There were too many choices to try them all'
expect_count 1 'a in bits 0-31, b in bits 32-63'

skewed() {
  awk -v count="$1" 'BEGIN {
    split("T u8 text i32 bool", kinds)
    print "type T {"
    for (i = 1; i <= count; i++)
      printf "A%d(x: %s) created %d inspected %d\n", i, kinds[i % 5 + 1], 1e7 / i, 1e8 / i
    print "}"
  }'
}

# One more spare bit makes the search give up, and so does packing. Neither makes the type dearer.
skewed 150 | "$PROGRAM" --jump 30 > out
expect_count 1 ' 10,562,733,823 '
skewed 150 | "$PROGRAM" --jump 30 --tag-bits 4 > out
expect_count 1 'a cheaper one may exist'
expect_total_at_most 10562733823

skewed 300 | "$PROGRAM" --jump 20 > out
expect_count 1 ' 11,209,506,904 '
skewed 300 | "$PROGRAM" --jump 20 --pack > out
expect_count 1 'a cheaper one may exist'
expect_total_at_most 11209506904

# The search finishes if the profile saw only a few alternatives, and all that fit are immediates.
awk 'BEGIN {
  split("u8 text", kinds)
  print "type T {"
  for (i = 0; i < 10000; i++)
    printf "A%d(x: %s) created %d inspected %d\n", i, kinds[i % 2 + 1], (i < 6), (i < 6) * 100
  print "}"
}' > in
"$PROGRAM" in > out
expect_count 5000 ' immediate '
expect_count 1 'No other choice of storage costs less'

# When packing, it also hands out the six tags that the immediates and the headers leave.
"$PROGRAM" in --pack > out
expect_count 5000 ' immediate '
expect_count 6 ' tagged '
expect_count 1 'No other choice of storage costs less'

# A search that gives up still packs.
awk 'BEGIN {
  print "type T { Boxed(a: u8, t: text, b: u8) created 1 inspected 1"
  for (i = 1; i <= 1000; i++)
    printf "A%d(x: u%d) created 0 inspected %d\n", i, i % 16 + 1, i * 31 % 997
  print "}"
}' | "$PROGRAM" --pack --jump 1000000 > out
expect_count 1 'There were too many choices to try them all'
expect_count 1 'Its objects take 16 bytes'

# Small counts make many ties. The search only finishes here because they have their own allowance.
awk 'BEGIN {
  print "type T {"
  for (i = 0; i < 700; i++)
    printf "A%d(x: u%d) created %d inspected %d\n", i, i % 31 + 2, i % 3, int(i / 3) % 2
  print "}"
}' | "$PROGRAM" --word-bits 32 > out
expect_count 1 'No other choice of storage costs less'

# Each of many types holds the next.
awk 'BEGIN {
  for (i = 0; i < 20000; i++)
    printf "type T%d { Some(x: T%d) created 5 inspected 9  None created 1 inspected 1 }\n", i, i + 1
  print "type T20000 { Unit created 1 inspected 1 }"
}' | "$PROGRAM" > out
expect_count 20001 'No other choice of storage costs less'

# A sign is carried to the top for each of many alternatives, and two of them still fit in a word.
awk 'BEGIN {
  print "type Two { Two(a: T, b: T) created 1 inspected 1 } type T {"
  for (i = 0; i < 20000; i++) printf "A%d(n: i%d) created 1 inspected 1\n", i, i % 16 + 1
  print "}"
}' | "$PROGRAM" --sign-extend > out
expect_count 20000 '-63'
expect_count 20000 'word     ffffffff'
expect_count 20001 ' immediate '

# The deepest sample, with the largest counts and prices.
awk 'BEGIN {
  most = "9223372036854775807"
  print "type T { More(n: u64, rest: T) created " most " inspected " most
  print "End created " most " inspected " most " } sample T:"
  for (i = 1; i < 2000; i++) printf "More(%d, ", i
  printf "End"
  for (i = 1; i < 2000; i++) printf ")"
}' | "$PROGRAM" --test 1000000 --load 1000000 --store 1000000 --allocate 1000000 > out
expect_count 1999 '      at '

# Each of 100,000 constants has a sample. This takes about two seconds.
awk 'BEGIN {
  print "type T {"
  for (i = 0; i < 100000; i++) printf "A%d created 1 inspected 1\n", i
  print "}"
  for (i = 0; i < 100000; i++) printf "sample T: A%d\n", i
}' | (ulimit -t 20; "$PROGRAM") > out
expect_count 100000 '  decoded  '
expect_count 1 'The jump table on the word has 131,072 entries'
