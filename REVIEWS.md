# Reviews

## 2027-01-08, after insertions were added
**No bug found.** I read all of the library's code, and tried these through built callers:
- 31,000 loops from a new random writer, compared with the interpreter on real threads. They had
  items of up to 19 words, neighbors up to 65 apart, steps of -3 to 3, provided operations, every
  Float function, and rare insertions and removals. 1,000 had 100,000 items and the usual thresholds.
- 30,000 insertions of values, slices and the whole array into itself, compared with a list. Some had
  a bad index, too little room, or registers beyond the first 256.
- The demo's sort on 1,500,001 records, with keys that were equal, sorted, reversed, random, of three
  values, or 0 and -0. Each result was in order and stable.
- Twenty kinds of syntax and types nested 10,000 deep, the ends of an Int, and arrays of up to
  2^63 - 1 empty records.
- 100,000 small changes beside an array of four million items (0.5 s), 100,000 arrays (0.4 s), and a
  room raised step by step toward a limit of 400 MB (a peak of 760 MB, within the promised double).

### For the owner to decide
README.md or NOTES.md allows each of these, but they could hurt a user.
1. **A very long expression panics in the host.** `int(0)` with `.add(int(1))` applied 20,000 times
   gives 20000. At 30,000 the host's program stops, with "The recursion is too deep". A generated sum
   could be that long. Should it fail with `Invalid`?
2. **An endless recursion can take gigabytes, whatever `Limits.max_words` is.** With a limit of 1,000
   words, a function of 1,500 statements `a[a[i]] = a[a[i]]` that then calls itself took 2.4 GB and
   6 s to reach its `too_deep` fault. Should registers count toward the limit?
3. **Checking a nested type with provided operations takes exponential time.** Give `Dual<T>` one
   field, and provide `add` and `subtract` by functions that each ask for both of `T`. One `add` of a
   `Dual<Dual<…<Float>>>`, which is a single word, takes 4 s at 24 levels and 66 s at 28. With two
   fields and four operations it takes 1.3 s at 12 levels and 21 s at 14. NOTES.md says that nothing
   limits the cost of checking, but doesn't give this case.
4. **So does a tie in a derived `less`,** for vectors as well as records. One Float inside 28 vectors
   of length 1 takes 16 s.
5. **Twenty calls that each make a pair of the last result** take 760 MB.
6. **An array and a vector differ when a later argument writes to them.** Let `set` store 9 in item 0
   of its writable array, and `first` return item 0 of its read-only one. With `a` all zeros,
   `first(a, set(a))` gives 0 if `a` is a vector, and 9 if it's an array, with no fault. That follows
   from "an array isn't a value", but "evaluation goes from left to right" suggests 0 for both.

## 2027-01-08, a second look
**One bug found, in speed.** I saw no wrong answer and no panic. I read all of the library's code,
and tried what the review above didn't, through built callers:
- Loops for which a faster way might be slower than the interpreter. That found the bug.
- 9,000 random programs, grown by offering the checker arbitrary code and keeping what it accepted.
  They had generic and empty records, field requirements, provided and declared operations, hidden
  names and tight limits. The faster ways agreed with the interpreter.
- A million calls of those programs' functions, each compared with a copy that was written out for
  its types. They differed only six times, when `max_words` was under 550 and just the generic one
  ran out of memory.
- The tests' random series of calls and merges on real threads, with 10,000 seeds and 27,000 calls
  made early. Each left what the interpreter did.
- 2,000 records with a provided operation each (1.1 s), a derived `add` and `less` of a record with
  20,000 fields (4.7 s), and a chain of 50,000 functions (0.1 s).

### Bug: a costly branch that's seldom taken makes a loop take minutes
**Input.** On a plain `Machine.new()`, `xs` has 2,000,000 Floats. Every 10,000th is -1, and the rest
are 1. It's the shape of a simulation that gives its few close particles many small steps.

```stet
(xs, i) = (variable("xs"), variable("i"))
machine.run([
  for_range("step", int(0), int(100), [
    for_range("i", int(0), xs.length(), [
      when(xs.at(i).less(float(0.0)), [
        for_range("k", int(0), int(500), [assign(xs.at(i), call("sin", [xs.at(i)]))]),
      ]),
    ]),
  ]),
])
```

**Right.** It should take about 2 s, since it has only 200 million comparisons and 10 million sines.
It does take that (1.5 s and 1.9 s) if the 500 is first put in a variable by `declare`. README.md
calls running passes side by side a faster way, says that such a loop may branch, and only warns of
a slowdown for guessed calls.

**Seen.** It took 109 s and 116 s, with all four cores busy, and gave the same numbers.

Other loops do it too. These are single sweeps of 2,000,000 particles, of which 200 take the branch:

| In the branch | As committed | With the faster ways off |
|-|-:|-:|
| 10 steps of a pendulum | 0.12 s | 0.03 s |
| 100 steps of a pendulum | 1.2 s | 0.04 s |
| 1,000 steps of a pendulum | 11 s | 0.04 s |
| 500 steps of softened gravity, with no sine | 1.7 s | 0.03 s |

Likewise, 20,000 searches that each `break` within three passes, of 500 sines each, took 1.8 s and
3.0 s. With the 500 in a variable, they took 0.3 s.

### For the owner to decide
The six items above are still open. This one follows on from them.

7. **A large read-only field is copied for every call that writes another field of its variable.**
   A `World` has a `grid` of 262,144 Floats and `xs` of 100,000, both vectors, and `w` is one in a
   host's array. `push(writable x: Float, grid: [Float])` adds `grid[7]` to `x`. A million calls of
   `push(w.xs[i], w.grid)` take 137 s. With `w.grid.slice(0, 262144)` as the argument, they take
   0.03 s and give the same sum. README.md's "What's proved" and a claim both give this copy, so I
   haven't called it a bug. But NOTES.md says only that a value which *overlaps* is copied, these two
   don't, and nothing warns of the cost. Should parts that are plainly apart be passed as they lie?
