# Notes

## Rules that must always hold
1. No two different values of a type share an encoding, and every sample decodes to exactly the value
   that was encoded.
2. An alternative is stored inside the word only if all its possible values fit there.
3. A field that may be a reference has a whole word of an object to itself. No bit of an object
   belongs to two fields, or to a field and the header.
4. A reference's tag uses only the spare bits that I said there are.
5. The chosen scheme never costs more, on my counts, than giving everything a header.
6. A type never takes a scheme that costs it more, even to help a type that holds it. When the search
   finishes, no other scheme costs that type less, or the same with more immediates, and with
   `--pack` none that ties on both has fewer headers. When it gives up, the type is still all
   immediates if that fits and costs no more than the scheme found.
7. A type's total never rises with more spare bits or with `--pack`, while its fields keep their
   widths, even when the search gives up.
8. Packing never makes an object longer, or dearer on my counts, than the unpacked layout for the
   same storage.
9. No other choice of tags would make a held type that's all immediates any narrower. A type is held
   if any field in the file has that type.
10. `--sign-extend` changes no alternative's storage or tag, no test sequence and no cost. So the
    copies of a sign never count toward a type's width.
11. The figures that I'm shown are those of the encodings and test sequences that I'm shown. The
    bytes include the padding that my spare bits force on each object.
12. The report alone is enough to read back every signed field, without the field's declaration.
    That includes the fields of a value that's held in another.
13. A sample that I didn't write never keeps me from getting my report by not fitting in the
    described machine's memory.

## Other rules
- Nothing is printed unless the whole report can be.
- The input is UTF-8, and may start with a byte-order mark.
- A count is from 0 to 2^63 - 1, and a price from 0 to 1,000,000.
- A `char` is any code point up to U+10FFFF, including the surrogates. A `text` can't hold those.
- A sample may nest 2,000 deep.
- Each sample has the machine's memory to itself, from address 0x1000.
- No sample is made up for an alternative if a field's smallest value has over 1,000 parts, or if
  it has no finite value.
- A header holds its alternative's position in the type, from 0. A type with more alternatives than
  a word can number is refused.
- In a packed object, a field of no bits needs no load, and doesn't make a header or another field
  count as sharing its word.
