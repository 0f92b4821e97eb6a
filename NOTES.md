# Notes

## Open questions
- **Is a frame laid out again at every call?** SPEC.md says that the machine "lays out the frame
  when the function is called". We lay it out at the first call with each list of descriptors, and
  keep that layout, with its offsets already in the instructions, for later calls. The function is
  checked and compiled only once, whatever types it's given.
- **May a read-only argument overlap a writable one?** SPEC.md only refuses two writable ones. We
  pass a copy of a read-only value, so the function sees it as it was before the call. A read-only
  *array* could be millions of items, so we refuse that call and don't copy it behind the
  programmer's back.
- **May the machine allocate in order to run a script faster?** SPEC.md says that inner loops
  "allocate nothing". No pass of a loop does. But we allocate once to plan a busy loop, and keep up
  to 8 MB for the cores to run it in, which later loops reuse. A series of large calls, such as a
  sort's, also borrows up to 32 MB for copies until its script ends, if `Limits.max_words` has that to
  spare, and makes a few small allocations for each of those calls. Raising `min_call_words` in
  src/tuning.stet turns that off.
- **Will a machine be given scripts that can't be trusted?** We assume not, so these have no limit:
  - Registers and layouts aren't counted in `Limits.max_words`. A call's registers are 16 words, and
    about one more for each of its scalars, arguments and indexed items. So an endless recursion in
    a function with 3,000 of those takes 2.3 GB before `max_call_depth` stops it.
  - Checking recurses over a script's syntax and types, so one that's nested over 10,000 deep may
    overflow the host's stack, which is a panic.
  - The checker writes each type out in full. Twenty calls that each make a pair of the last result
    take 850 MB to check.

  Limits on these would refuse some scripts that run today.
- **Will deeply nested records be compared?** A derived `less` asks each part both ways, so a tie
  takes twice as long for each level of nesting, and 4 s at 26 levels. A three-way comparison would
  end that, but needs a new built-in operation.

## Rules that must always hold
1. What I assign is a copy. It has the value that the source had before the assignment, even if the
   two overlap, and changing one never changes the other.
2. The same type arguments always give me the same descriptor, and different types never share one.
3. A call whose writable arguments overlap is refused before it starts, and a call whose arguments
   don't overlap is never refused for that.
4. A value takes just the words of its numbers, and my loops allocate nothing.
5. A script changes only what it names. Writing a field leaves the other fields alone, and an index
   that's out of range stops the script.
6. A generic function gives the answer that it would if I'd written it for my type, and a type that
   doesn't suit it is refused before anything runs.

## Other rules
- Evaluation goes from left to right. An assignment finds its place first, and then its value.
- An assignment that faults changes nothing. What was assigned before it stays assigned, including
  what a call had written to its writable arguments.
- An overlap is found when the call is reached, and not when its caller is defined. Empty slices and
  empty records overlap nothing. `swap_places` isn't a call, and may be given one place twice.
- Records are told apart by name, and can't contain themselves. One with no fields takes no words.
- An array isn't a value: it can't be a field, an item, a type argument or a result. A function only
  reaches the host's arrays through its arguments.
- Records, functions and operations can't be replaced or removed. Functions and operations share one
  set of names, which includes the built-in ones.
- An Int that overflows or is divided by zero is a fault. Division rounds toward zero, as does
  `to_int`. Floats follow IEEE 754, and a NaN's payload isn't kept.
- A derived `less` compares parts in order, and a part with a NaN counts as a tie. A derived `dot`
  adds up its parts' products in order, starting from 0.
- Only a record can be provided an operation. Wrap a number or a vector in one to give it another.
- A function with a result has to return on every path, and a loop is assumed to be able to end.
- One value, and one frame, take fewer than 2^32 words. An array may take more.
- Removed arrays are reclaimed in batches, so memory can reach twice `Limits.max_words`. It's reused,
  and isn't given back until the machine is dropped.
- A large script, or a large column, may use every core. `STET_CORES` limits that.
