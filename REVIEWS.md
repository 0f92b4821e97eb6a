# Reviews

## 2027-01-08, after insertions were added
**No bug found.** I read all of the library's code, and tried these through built callers:
- 31,000 loops from a new random writer, compared with the interpreter on real threads. They had
  items of up to 19 words, neighbors up to 65 apart, steps of -3 to 3, provided operations, every
  Float function, and rare insertions and removals. 1,000 had 100,000 items and the usual thresholds.
- 30,000 insertions of values, slices and the whole array into itself, compared with a list. Some had
  a bad index, too little room, or registers beyond the first 256.
- The demo's sort on 1,500,001 records, with keys that were equal, sorted, reversed, random, of three
  values, or 0 and -0. Each result was in order and stable.
- Twenty kinds of syntax and types nested 10,000 deep, the ends of an Int, and arrays of up to
  2^63 - 1 empty records.
- 100,000 small changes beside an array of four million items (0.5 s), 100,000 arrays (0.4 s), and a
  room raised step by step toward a limit of 400 MB (a peak of 760 MB, within the promised double).

### For the owner to decide
README.md or NOTES.md allows each of these, but they could hurt a user.
1. **A very long expression panics in the host.** `int(0)` with `.add(int(1))` applied 20,000 times
   gives 20000. At 30,000 the host's program stops, with "The recursion is too deep". A generated sum
   could be that long. Should it fail with `Invalid`?
2. **An endless recursion can take gigabytes, whatever `Limits.max_words` is.** With a limit of 1,000
   words, a function of 1,500 statements `a[a[i]] = a[a[i]]` that then calls itself took 2.4 GB and
   6 s to reach its `too_deep` fault. Should registers count toward the limit?
3. **Checking a nested type with provided operations takes exponential time.** Give `Dual<T>` one
   field, and provide `add` and `subtract` by functions that each ask for both of `T`. One `add` of a
   `Dual<Dual<…<Float>>>`, which is a single word, takes 4 s at 24 levels and 66 s at 28. With two
   fields and four operations it takes 1.3 s at 12 levels and 21 s at 14. NOTES.md says that nothing
   limits the cost of checking, but doesn't give this case.
4. **So does a tie in a derived `less`,** for vectors as well as records. One Float inside 28 vectors
   of length 1 takes 16 s.
5. **Twenty calls that each make a pair of the last result** take 760 MB.
6. **An array and a vector differ when a later argument writes to them.** Let `set` store 9 in item 0
   of its writable array, and `first` return item 0 of its read-only one. With `a` all zeros,
   `first(a, set(a))` gives 0 if `a` is a vector, and 9 if it's an array, with no fault. That follows
   from "an array isn't a value", but "evaluation goes from left to right" suggests 0 for both.
