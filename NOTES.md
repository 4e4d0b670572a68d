# Notes

## Open questions
- **Must values of different types have different encodings?** The spec says that no two different
  values share one. This is taken to mean two values of one type, as in ML or Haskell, where the
  compiler knows each word's type. So each type has all the tags to itself. For a dynamically typed
  language, list every kind of value as an alternative of one type.
- **Where do the sample values come from?** The spec doesn't list them as input. A file may give
  some, and the command makes them up for each type that has none.
- **What does "cost" mean?** The spec has no prices. README.md gives the ones that were chosen, and
  options change them.

## Rules that must always hold
1. No two different values of a type share an encoding.
2. Every sample decodes to exactly the value that was encoded.
3. An alternative is stored inside the word only if all its possible values fit there.
4. The chosen scheme never costs more, on my counts, than giving everything a header.
5. A reference's tag uses only the spare bits that I said there are.
6. The costs that I'm shown are those of the encodings and test sequences that I'm shown.
