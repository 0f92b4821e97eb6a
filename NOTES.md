# Notes

## Rules that must always hold
1. What I assign is a copy. It has the value that the source had before the assignment, even if the
   two overlap, and changing one never changes the other.
2. The same type arguments always give me the same descriptor, and different types never share one.
3. A call whose writable arguments overlap is refused before it starts, and a call whose arguments
   don't overlap is never refused for that.
4. A value takes just the words of its numbers, and my loops allocate nothing.
5. A script changes only what it names. Writing a field leaves the other fields alone, and an index
   that's out of range stops the script.
6. A generic function gives the answer that it would if I'd written it for my type, and a type that
   doesn't suit it is refused before anything runs.
7. An array shows exactly its present items. Nothing beyond its length can be read or written, and a
   removed item never comes back.
8. A resize changes no other array or variable, and one that fails changes nothing. In a script it
   allocates nothing.
9. After an insertion, every item that my array had is still there, in the same order.
10. A read-only value reaches my function as it was when its argument was evaluated.
11. However deep my code or its calls go, the machine answers, refuses or faults, and I can go on
    using it.

## Other rules
- Evaluation goes from left to right. An assignment finds its place first, and then its value.
- An assignment that faults changes nothing. What was assigned before it stays assigned, including
  what a call had written to its writable arguments.
- An overlap is found when the call is reached, and not when its caller is defined. Empty slices and
  empty records overlap nothing. `swap_places` isn't a call, and may be given one place twice.
- A resizable argument counts as a writable one. It also overlaps the same whole array, passed again
  in any way, even when that's empty or its items take no words.
- An array's room is the most items that it can hold, and is its first length unless it's given. The
  whole room counts toward `Limits.max_words`, and a host's array's toward `words_in_use`.
- Indexes, slices, assignments and columns go by the present length, which lasts between scripts,
  even after a fault. A counted loop evaluates its end once.
- An appended value is evaluated before the room is checked. Removing an item moves the last one into
  its place. Neither takes longer in a longer array. Setting the length adds items that are all zero.
- A value or a run can be inserted in any array that can be appended to, at an index from 0 to its
  length. The index is evaluated, and then the value or the run. Then the index is checked, even for
  an empty run, and then the room. Their faults give the present length, and the whole length
  wanted.
- What's inserted is a copy, as it was before the insertion, even if it's a part or all of that
  array. The time depends only on the new items and those that move, and an empty run moves none.
- Appending or inserting is an `overflow` fault if the new length wouldn't fit in an Int. Only items
  that take no words can be that many.
- A local array's length is evaluated before its room. A length above the room faults as a resize
  would, even if the room is negative. A host's array is refused for that, and for a room over 2^56.
- Only a whole host's array, local array or resizable parameter can be resized, passed as resizable or
  asked for its room. A call with a resizable argument has to be a statement, or the whole value of a
  `declare` or a return. A function that's provided for an operation has the same resizable parameters.
- Only the host can change a room. That keeps the items, and only the new total has to fit the limit.
  A column's range takes time that depends on that range alone.
- A busy loop that resizes nothing is as fast on a resizable array as on any other. Its plan may assume
  the length of a host's array. It's then made again when that changes, up to 16 times in a script,
  and after that the loop runs as it would on a local array or a parameter.
- Records are told apart by name, and can't contain themselves. One with no fields takes no words.
- An array isn't a value: it can't be a field, an item, a type argument or a result. A function only
  reaches the host's arrays through its arguments.
- Records, functions and operations can't be replaced or removed. Functions and operations share one
  set of names, which includes the built-in ones.
- An Int that overflows or is divided by zero is a fault. Division rounds toward zero, as does
  `to_int`. Floats follow IEEE 754, and a NaN's payload isn't kept.
- A derived `less` compares parts in order, and a part with a NaN counts as a tie. A derived `dot`
  adds up its parts' products in order, starting from 0.
- Only a record can be provided an operation. Wrap a number or a vector in one to give it another.
- A function with a result has to return on every path, and a loop is assumed to be able to end.
- One value, and one frame, take fewer than 2^32 words. An array may take more.
- Removed arrays and old rooms are reclaimed in batches, so memory can reach twice `Limits.max_words`.
  It's reused, and isn't given back until the machine is dropped.
- A frame is laid out at the first call with each list of descriptors, and that layout is kept.
- The machine may allocate a bounded amount for speed, but never for each pass of a loop. It allocates
  to plan a busy loop, and keeps up to 8 MB for the cores, which later loops reuse. A series of
  large calls, such as a sort's, borrows up to 32 MB until its script ends, if `Limits.max_words` has
  that to spare, and makes a few small allocations for each of those calls.
- The bound on registers leaves out the script's own, and counts at least 256 for the innermost
  call. They aren't among the `words_in_use`. A call that's also too deep faults for its depth.
- Checking a type's provided operations takes no longer for a level than for the one inside it,
  unless they ask for fields, which are compared whole.
- A record that's too deep is refused when it's defined. A function that calls itself with ever
  deeper types isn't held to `max_nesting`, but only to the limits on its calls.
- Scripts are trusted, so nothing limits their layouts or the cost of checking them. Twenty calls
  that each make a pair of the last result take 850 MB to check, and 2,000 that each put it in a
  vector take 390 MB, which grows with the square of their number.
- A large script, or a large column, may use every core. `STET_CORES` limits that.
