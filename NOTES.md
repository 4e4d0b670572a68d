# Notes

## Open questions
1. Should a type's tags be chosen to make it narrow? Today the longest tag is made as short as it can
   be. So `Some(n: u62)` with two constants gets three tags of two bits, and is 64 bits wide, where a
   tag of one bit for `Some` would make it 63 at the same cost. An option of that type is then
   allocated, and cost 16,001 in place of 3,001 in one trial. Narrowing would change some printed tags.
2. Should a jump table's size be priced or limited? Today it's free. Forty equally common
   alternatives that hold `u63` down to `u24` get a table of 2^39 entries, which nobody could build.
   A limit would make such types cost more.
3. Should a made-up sample that doesn't fit in memory be left out? Today it stops the whole report,
   as for three `text` fields with `--word-bits 16 --tag-bits 14`.
4. Should a wrapper such as `type Name { Name(t: text) }` be stored as the reference that it holds?
   Today it's an object of its own. That would be a fourth kind of storage, and the spec has three.

## Rules that must always hold
1. No two different values of a type share an encoding.
2. Every sample decodes to exactly the value that was encoded.
3. An alternative is stored inside the word only if all its possible values fit there.
4. The chosen scheme never costs more, on my counts, than giving everything a header.
5. A reference's tag uses only the spare bits that I said there are.
6. The costs that I'm shown are those of the encodings and test sequences that I'm shown.
7. When the search finishes, no other scheme for that type costs less, or costs the same with more
   immediates.
8. When it gives up, a type is still all immediates if that fits and costs no more than the scheme
   found.
9. A type never takes a scheme that costs it more, even to help a type that holds it.

## Other rules
- Nothing is printed unless the whole report can be. So a sample that doesn't fit in the machine's
  memory is an error, even if it was made up. That memory starts at address 0x1000.
- The input is UTF-8, and may start with a byte-order mark.
- A sample may nest 2,000 deep.
- No sample is made up for an alternative if a field's smallest value has over 1,000 parts, or if
  it has no finite value.
- A count is from 0 to 2^63 - 1, and a price from 0 to 1,000,000.
- A header holds its alternative's position in the type, from 0. A type with more alternatives than
  a word can number is refused.
- A field that may be a reference is never part of an immediate, even in a type with one alternative.
- A `char` is any code point up to U+10FFFF, including the surrogates. A `text` can't hold those.
