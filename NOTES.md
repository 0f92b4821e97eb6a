# Notes

## Rules that must always hold
1. What I assign or insert is a copy. It has the value that the source had before, even if the two
   overlap, and changing one never changes the other.
2. The same type arguments always give me the same descriptor, and different types never share one.
3. A call whose writable arguments overlap is refused before it starts, and a call whose arguments
   don't overlap is never refused for that.
4. A value takes just the words of its numbers. A script's loops and resizes allocate nothing.
5. A script changes only what it names. Writing a field leaves the other fields alone, and a resize
   changes no other array or variable. A resize that fails changes nothing.
6. A generic function gives the answer that it would if I'd written it for my type, and a type that
   doesn't suit it is refused before anything runs.
7. An array shows exactly its present items. An index that's out of range stops the script, nothing
   beyond the length can be read or written, and a removed item never comes back.
8. After an insertion, every item that my array had is still there, in the same order.
9. A read-only value reaches my function as it was when its argument was evaluated.
10. However deep my code or its calls go, the machine answers, refuses or faults, and I can go on
    using it.

## Other rules
These are the ones that neither SPEC.md nor README.md gives.

### Order and faults
- Evaluation goes from left to right. An assignment finds its place before its value, a local array's
  length comes before its room, and a counted loop evaluates its end once.
- An append or an insertion evaluates its index and its new items first. Then the index is checked,
  even for an empty run, and then the room. Their faults give the present length, and the whole
  length wanted. If that wouldn't fit in an Int, the fault is `overflow`.
- An assignment that faults changes nothing. What was assigned before it stays assigned, including
  what a call had written to its writable arguments.
- An overlap is found when the call is reached, and not when its caller is defined. Empty slices and
  empty records overlap nothing. `swap_places` isn't a call, and may be given one place twice.
- A resizable argument counts as a writable one. It also overlaps the same whole array, passed again
  in any way, even when that's empty or its items take no words.
- A call that's too deep faults for that, even if it wouldn't fit in memory either.

### Types and functions
- Records are told apart by name, and can't contain themselves. One with no fields takes no words.
- An array isn't a value: it can't be a field, an item, a type argument or a result. A function only
  reaches the host's arrays through its arguments.
- Records, functions and operations can't be replaced or removed. Functions and operations share one
  set of names, which includes the built-in ones.
- An Int that overflows or is divided by zero is a fault. Division rounds toward zero, as does
  `to_int`. Floats follow IEEE 754, and a NaN's payload isn't kept.
- A derived `less` compares parts in order, and a part with a NaN counts as a tie. A derived `dot`
  adds up its parts' products in order, starting from 0.
- Only a record can be provided an operation, by a function with the same resizable parameters. Wrap
  a number or a vector in a record to give it another.
- A function with a result has to return on every path, and a loop is assumed to be able to end.
- A record that's too deep is refused when it's defined. A function that calls itself with ever
  deeper types isn't held to `max_nesting`, but only to the limits on its calls.

### Rooms
- A room is the array's first length unless it's given. Only an array that can be resized can be
  asked for its room, or passed as resizable.
- A local array whose length is above its room faults as a resize would, even if the room is
  negative. A host's array is refused for that, and for a room over 2^56.
- Only the host can change a room, and only the new total has to fit the limit.

### Memory and time
- An array's whole room counts toward `Limits.max_words`, and a host's array's toward `words_in_use`.
  Registers count toward neither. Their own bound leaves out the script's, and counts at least 256
  for the innermost call.
- One value, and one frame, take fewer than 2^32 words. An array may take more.
- Removed arrays and old rooms are reclaimed in batches, so memory can reach twice `Limits.max_words`.
  It's reused, and isn't given back until the machine is dropped.
- A frame is laid out at the first call with each list of descriptors, and that layout is kept.
- The machine may allocate a bounded amount for speed, but never for each pass of a loop. It allocates
  to plan a busy loop, and keeps up to 8 MB for the cores, which later loops reuse. A series of
  large calls, such as a sort's, borrows up to 32 MB until its script ends, if `Limits.max_words` has
  that to spare, and makes a few small allocations for each of those calls.
- Appending, removing an item, inserting an empty run, and reading or writing a range of a column
  take no longer in a longer array.
- A large script, or a large column, may use every core. `STET_CORES` limits that.
- Checking a type's provided operations takes no longer for a level than for the one inside it,
  unless they ask for fields, which are compared whole.
- Scripts are trusted, so nothing limits the cost of checking them. Twenty calls that each make a
  pair of the last result take 850 MB to check, and 2,000 that each put it in a vector take 390 MB,
  which grows with the square of their number.
