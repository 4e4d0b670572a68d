# Notes

## Rules that must always hold
1. No two different values of a type share an encoding.
2. Every sample decodes to exactly the value that was encoded.
3. An alternative is stored inside the word only if all its possible values fit there.
4. The chosen scheme never costs more, on my counts, than giving everything a header.
5. A reference's tag uses only the spare bits that I said there are.
6. The costs that I'm shown are those of the encodings and test sequences that I'm shown.
7. When the search finishes, no other scheme for that type costs less, or costs the same with more
   immediates. With `--pack`, none that ties on both has fewer headers.
8. When it gives up, a type is still all immediates if that fits and costs no more than the scheme
   found.
9. A type never takes a scheme that costs it more, even to help a type that holds it.
10. No other choice of tags would make a held type that's all immediates any narrower. A type is held
    if any field in the file has that type.
11. A sample that I didn't write never keeps me from getting my report by not fitting in the
    described machine's memory.
12. In an object, no bit belongs to two fields, or to a field and the header, and a field that may be
    a reference has a whole word to itself.
13. Packing never makes an object longer, or dearer on my counts, than the unpacked layout for the
    same storage.
14. `--sign-extend` changes no alternative's storage or tag, no test sequence and no cost. So the
    copies of a sign don't count toward a type's width, in rule 10 or anywhere else.
15. The report alone is enough to read back every signed field, with no exception, and without the
    field's declaration. That includes the fields of a value that's held in another.
16. A type's total never rises with more spare bits or with `--pack`, while its fields keep their
    widths, even when the search gives up.
17. The bytes that I'm shown include the padding that my spare bits force on each object.

## Other rules
- Nothing is printed unless the whole report can be. So a sample that I wrote and that doesn't fit in
  the machine's memory is an error. Each sample has that memory to itself, from address 0x1000.
- The input is UTF-8, and may start with a byte-order mark.
- A sample may nest 2,000 deep.
- No sample is made up for an alternative if a field's smallest value has over 1,000 parts, or if
  it has no finite value.
- A count is from 0 to 2^63 - 1, and a price from 0 to 1,000,000.
- A header holds its alternative's position in the type, from 0. A type with more alternatives than
  a word can number is refused.
- A packed field of no bits is in no word. So it needs no load, and doesn't make a header or another
  field count as sharing its word.
- With `--sign-extend`, a field that's alone in a word of an object holds an immediate's whole
  extended word, even if its type is all immediates or the object is packed.
- A field that may be a reference is never part of an immediate.
- A `char` is any code point up to U+10FFFF, including the surrogates. A `text` can't hold those.
