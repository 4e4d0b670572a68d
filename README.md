# tags

This command helps someone who is implementing a programming language decide how to store its values.
A reference to an aligned object has only a few spare bits, and there are usually more kinds of value
than those bits can tell apart.

You describe your variant types, and say how often each alternative is created and inspected. The
command then looks for the cheapest way to store the alternatives. It has three choices for each:

- An **immediate** keeps its fields in the word itself, so it needs no memory.
- A **tagged** reference points to an object, and its spare bits say which alternative that is.
- An object with a **header** says which alternative it is in its first word, so many can share a tag.

## A first run

Here is examples/basics/list.tags:

    # list.out is the report with no options.

    type List {
      Nil                          created 1_000  inspected 4_000
      Cons(head: i32, tail: List)  created 9_000  inspected 20_000
    }

    sample List: Cons(-1, Cons(2, Nil))

Build the command, and run it on that file:

    stet build
    tmp/main examples/basics/list.tags

It prints this report:

    Machine: 64-bit words, 3 spare bits in each reference
    Prices: test 1, jump 5, shift 1, load 4, store 1, allocate 10

    type List

      Encodings
        alternative  storage    tag  contents
        Nil          immediate    1
        Cons         tagged       0  signed head at +0 (low 32 bits), tail at +8

      Test sequence
        if word & 0x1 == 0x0: Cons
        otherwise: Nil

      Costs
        alternative  created  inspected  tests  jumps     cost  with all headers
        Nil            1,000      4,000      1      0    4,000            20,000
        Cons           9,000     20,000      1      0  288,000           377,000
        (total)                                        292,000           397,000
        This costs 26.4% less than giving everything a header.
        No other choice of storage costs less.

      Samples
        Cons(-1, Cons(2, Nil))
          word     0000000000001010
          at 1000  0000000000000002 0000000000000001
          at 1010  00000000ffffffff 0000000000001000
          decoded  Cons(-1, Cons(2, Nil)), after 1 test

The report says that `Nil` is just the word 1, and that a `Cons` is the address of an object of two
words. Testing the lowest bit tells them apart. It then compares the cost of that scheme with giving
everything a header, and shows the sample's word and objects.

You can add options to try another machine. For example, `--word-bits 32` makes the words smaller,
and `--pack` lets an object's small fields share words. `--help` lists them all. Each input in
examples/ has its report beside it, and a comment that says which options give that report.

The command reads standard input if you name no file. It exits with 1 for a mistake in the input, 2
for a bad option or a file that can't be read, and 3 if output was lost.

## The input

Types come first, and may refer to each other in any order. Samples follow them, and `#` starts a
comment.

| A field's type | In a sample |
|-|-|
| `u1` to `u64`, `i1` to `i64`, or a range such as `1..12`, with both ends included | `-5` |
| `bool` | `true` |
| `char`, which has 21 bits | `'a'`, `'\n'`, `'\u{3bb}'` |
| `f32`, `f64` | `1.5e3`, `Infinity`, `NaN` |
| `text`, which is always a reference | `"a \"word\""` |
| a type in the file | `Cons(1, Nil)` |

Samples are optional. A type that has none gets each alternative with its lowest and highest fields.
Each of those that doesn't fit in the described machine's memory is left out, and if none is left the
report says "None: its values are endless or very large." A sample that you wrote and that doesn't
fit is an error, and nothing is printed.

Made-up samples have no limit on their total size, so they can make a report very large: 1,000 fields
that each hold 999 texts give 148 MB. Writing one sample for the type avoids that.

## Reading the report

- Each type has its own tags, so the same word can mean different things in different types. For a
  dynamically typed language, write one type.
- A **tag** is a pattern in a word's lowest bits, shown in binary. Tags differ in length: an `i62`
  can have a tag of two bits while constants share a longer one. A reference's tag never has more
  than `--tag-bits`, and subtracting it gives the object's address.
- An **immediate** has its fields above its tag, and zeros above them. A `signed` field is in two's
  complement at its own width, unless [`--sign-extend`](#extending-signs) carries it to the top.
- A type is **held** if any field in the file has that type, whether the field ends up in an
  immediate or in an object. A held type that's all immediates is stored like a number, with no
  option needed. Its **width** is that of its widest alternative, with the tag.
- In an **object**, `at +8` is an offset in bytes. A field has whole words, lowest first, unless
  [`--pack`](#packing) has it share one. A text points to its size in bytes and then its UTF-8.
- A `signed` field that has whole words of an object, and doesn't fill them, is shown with its width:
  `signed n at +0 (low 8 bits)`, or `(low 40 bits of 2 words)`. Its sign is the highest of those
  bits, with zeros above it. Extending that sign after a load isn't priced.
- There are only three kinds of storage. So a wrapper around one reference, such as `Name(t: text)`,
  is an object of its own, even in a type with one alternative.
- In a **jump table**, an `x` stands for either bit. Samples' words and addresses are in hex.

## What things cost

| Storage | To create | To inspect, once it's recognized |
|-|-|-|
| immediate | `shift` for each field | `shift` for each field |
| tagged | `allocate`, and `store` for each word | `load` for each word |
| header | the same, and `store` for the header | `load` for each word of the fields |

Recognizing a value costs `test` for each test, `jump` for each jump table, and `load` if a header
has to be read. An alternative without fields is free to create, even with a header, since one
object serves every use. Padding, the size of a table and the bytes of a text aren't counted.

A jump table's size isn't limited either. One on the word has one more entry than its mask's value.
If that's over 4,096, the type's Costs section ends with a line that gives the exact number. A table
on the header gets no such line.

The prices are `--test 1 --jump 5 --shift 1 --load 4 --store 1 --allocate 10` unless you give others.
The machine has `--word-bits 64`, and `--tag-bits` is what aligning objects to a word leaves spare.

## Packing

With `--pack`, an object's small fields can share words, with each other and with the header. A field
is small if it can't be a reference and is narrower than a word. A type that's all immediates counts
at its width.

1. A header comes first, in the fewest low bits that can number all the type's alternatives, and at
   least one.
2. Fields that aren't small follow in declared order, with whole words to themselves.
3. Small fields are then placed, widest first, with ties in declared order. Each goes in the first
   word that has room and holds the header or small fields, just above what's there. Otherwise it
   starts a new word at the end. A field of no bits takes no room. Unused bits are zero, except in
   a word that holds just an [extended](#extending-signs) immediate.

Creating a packed object costs `allocate`, and `store` for each word. Inspecting it costs `load` for
each word that holds a field, except a header's word that the test sequence has already loaded. A
field that shares its word, or has no bits, also costs `shift` to create and to inspect.

**An object is packed only if that makes it shorter, though not empty, and costs no more on its
counts.** That's judged separately for each storage, and in the column "with all headers" too. A
type's only header is never loaded, and may still be chosen if the fields pack better beside it.

Whatever shares a word is shown with its bits, and whatever is alone is shown as usual. The load of a
type's header is masked, at no cost, if any of its headers shares a word. These lines are from
examples/packed/beside_header.out:

    header 1 at +0 bits 0-2, callee at +8, count at +0 bits 3-10, tail at +0 bit 11
    header = load(word - 0) & 0x7
    Its objects take 752 bytes, and would take 1,312 unpacked.

The last is given for each type that isn't all immediates. It adds up `created` times the object's
size, for the chosen storage. In both figures, each size is rounded up to a multiple of
2^(spare bits) bytes, since objects are aligned to that. Alternatives without fields and texts' own
objects aren't counted. Costs, and whether an object is packed, ignore that padding.

## Extending signs

With `--sign-extend`, if an immediate's last declared field is shown as `signed`, it runs to the top
of the word. It starts where it would have, and the zeros above it become copies of its sign bit, so
one arithmetic shift right gives its value. Here is `Fixnum(n: i32)`, from examples/signs/fixnum.tags:

| | Encodings | `Fixnum(-1)` |
|-|-|-|
| without the option | `signed n in bits 2-33` | `00000003fffffffc` |
| with it | `signed n in bits 2-63` | `fffffffffffffffc` |

A range such as `-8..7` is `signed`, but `-5..5` is shown with an offset and isn't. The field keeps
its declared range. Fields aren't reordered, so an immediate that ends in any other field keeps zeros
above it. An object's own signed fields aren't extended.

**The option changes no storage, tag, test sequence or cost.** The copies of a sign don't count
toward a type's width, so a type that's all immediates needs no more bits where it's held:

- A field that's alone in a word of an object has the whole extended word.
- One that's shown with its bits, in an immediate or a packed object, has that many of the extended
  word's low bits. The sign then runs only to the top of that field, so read it from there.
  Extending it again isn't priced.

If any field cuts an extended word short in that way, the held type's Encodings end with a line like
this one, from examples/signs/held.out:

    Where a field has only some bits of this word, the sign ends at bit 8, not 63.

## Which scheme is chosen

Each type gets its cheapest scheme, given the choices for the types in its fields. **Among the
cheapest, it gets one with the most immediates.** With `--pack`, a tie on both goes to the fewest
headers, if the search finishes. Any tie that's left goes the same way on every run.
A type that's all immediates needs only its width in the types that hold it, at any depth and in any
order of declaration.

**A type never takes a scheme that costs it more,** even if that would save more in a type that holds
it. So "No other choice of storage costs less" is about that one type, and not the file's total. If
a held type has an object, though all its alternatives could be immediates at once, the next line
gives its total if they were. This one is from examples/held/dear_to_holder.out:

    As all immediates it would cost 40, and its holders might cost less.

**A held type that's all immediates is as narrow as any choice of tags can make it.** So in
examples/held/pair.tags, `Full(k: u31)` gets a tag of one bit and two constants get two, and a pair
of them fits in a word. Narrowing changes neither the storage nor the cost of the type itself, and
is done even if the search gives up.

Within that width, the longest tag is as short as it can be. Each other tag has that length too if
there's room for it, and is otherwise as long as fits. A type that isn't held, or isn't all
immediates, follows that rule with the whole word, since even tags keep its jump table small.

**Narrowing a held type can make its jump table huge.** With 24 equally inspected alternatives that
hold `u1` to `u24`, the table grows from 32 entries to 8,388,608. Where the holder gives that field a
whole 64-bit word anyway, declaring the field as `u64` gets the small table back.

The search may give up on a type after about a second, and the report then says that a cheaper scheme
may exist. That usually takes several hundred alternatives. But 60 with many different widths can be
enough, and the search can then use 800 MB. The type gets a scheme from a quick method, unless one
that it would get with fewer spare bits or without `--pack` is better. It's still all immediates if
that fits and costs no more.

So **a type's total never rises with more spare bits or with `--pack`,** while its fields keep their
widths. Finding those other schemes can take a second or two for each spare bit, and twice that with
`--pack`. A type with 100,000 alternatives takes a few seconds besides.

A search that gives up still packs. Finding the fewest headers is a second search, which can take as
long again. If only that one gives up, the report says the same, but the cheapest scheme is kept.

## What's proved, checked and tested

The proofs start from the options, types and samples as they were read. They end at the chosen
scheme, the samples' words and objects, and the two totals. They rule out wrong answers, but not
crashes, except where a rule says so. **A cost in these rules is the command's own figure.** That its
figures follow [the prices above](#what-things-cost) is only tested.

These rules are proved:
- **No two different values of a type get the same word and objects.** That covers whole values, with
  nested types, texts and shared constants. A float counts as its bits, so 0 and -0 differ.
- **An encoded value never decodes to a different one.** The decoder takes the first branch of the
  test sequence that matches.
- **An immediate holds all its possible values.** Each field has the bits that it needs, and they end
  inside the word. A held type is stored like a number only if it's all immediates, and it then has
  room for its widest alternative, with the tag.
- **No other choice of tags would make a held type that's all immediates any narrower,** given the
  widths of its fields. That holds even if the search gives up.
- **With `--sign-extend`, one arithmetic shift of an immediate's word gives its signed last field.**
  Any other immediate has zeros above its fields, as all do without the option. This doesn't cover an
  immediate that's held in a field.
- An alternative is considered for an immediate exactly when none of its fields may be a reference,
  and their widths add up to a word or less.
- **There are always enough tags and bits for the chosen storage,** even if the search gives up. The
  command never crashes for lack of them.
- No word matches the tags of two alternatives, unless both have headers. A reference's tag uses only
  spare bits. A sample's objects are aligned and don't overlap, and its words fit the machine.
- **In an object, no bit belongs to two fields, or to a field and the header.** A field that may be
  a reference has a whole word to itself. A header that shares its word has the fewest bits that
  number the alternatives, and at least one.
- **Packing never makes an object longer, or dearer on your counts,** than whole words would for the
  same storage.
- A made-up sample never causes the error about memory. A sample that you wrote is either encoded or
  causes that error, and is never skipped.

These are checked on every run, so that a bug would stop the command before it prints anything:
- **Every sample decodes to itself.**
- **The chosen scheme never costs more than all headers,** so the first total in the table of costs
  is never above the second.
- If a type's alternatives can all be immediates at once, they are, unless the chosen scheme costs
  less.

The last two are proved for the quick method's scheme. Another replaces that one only after a check
that it's better.

The rest is only tested:
- The search finds the cheapest scheme, the most immediates among the cheapest, and with `--pack` the
  fewest headers among those. It's compared with trying them all for up to six alternatives, and with
  a plain search that has none of its shortcuts for up to fifty, or thirty with `--pack`. Both try
  the most inspected alternatives first, as it does.
- No total rises with more spare bits or with `--pack`. Types of up to 24 alternatives are tried with
  0 to 4 spare bits, with the search made to give up at many different points.
- A packed layout follows the three steps, and is used exactly when it should be. A shared word's
  unused bits are zero, and the line about bytes is right. A script works these out separately.
- `--sign-extend` changes no storage, tag, test sequence or cost. A script compares whole reports
  with and without it.
- The right ranges count as `signed`, an extended field is shown with the right bits, and a held
  immediate's sign runs as far as the report says.
- The quick method saves as much as taking the header off any one alternative would, leaving aside
  what the tests and jumps cost.
- Small types that hold each other are all immediates, whatever their depth and order, and each takes
  no more bits than its width.
- Narrowing changes no storage or cost, tags are as even as the width allows, and other types aren't
  narrowed.
- A sample that fits in memory is accepted and shown. The lines about a type's holders and about a
  large jump table are right.
- The costs, and a sample's count of tests, are those of encoding a value and running the tests one
  at a time. A script also works out each row's cost, both totals and the saving from the printed
  encodings and test sequences.
- The time outside the search grows in proportion to the input.
- The options and the input are read correctly, samples are made up as described, and the report
  prints the scheme that was chosen. A separate decoder follows the printed report alone, for every
  kind of field, as an immediate and in objects, on each size of word.
- The report alone is enough to read back every signed field. That decoder isn't told how any integer
  was declared, and meets negative numbers of every width in objects, on each size of word.

To check the proofs, run `stet prove --thorough`. To run the tests, run
`stet test --thorough --scripts`.
