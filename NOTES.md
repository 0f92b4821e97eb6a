# Notes

## Open questions
- **Is a frame laid out again at every call?** SPEC.md says that the machine "lays out the frame
  when the function is called". We lay it out at the first call with each list of descriptors, and
  keep that layout, with its offsets already in the instructions, for later calls. The function is
  checked and compiled only once, whatever types it's given.
- **May a read-only argument overlap a writable one?** SPEC.md only refuses two writable ones. We
  pass a copy of a read-only value, so the function sees it as it was before the call. A read-only
  *array* could be millions of items, so we refuse that call and don't copy it behind the
  programmer's back.

## Rules that must always hold
1. What I assign is a copy. It has the value that the source had before the assignment, even if the
   two overlap, and changing one never changes the other.
2. The same type arguments always give me the same descriptor, and different types never share one.
3. A call whose writable arguments overlap is refused before it starts, and a call whose arguments
   don't overlap is never refused for that.
4. A value takes just the words of its numbers, and my loops allocate nothing.
5. A script changes only what it names. Writing a field leaves the other fields alone, and an index
   that's out of range stops the script.
6. A generic function gives the answer that it would if I'd written it for my type, and a type that
   doesn't suit it is refused before anything runs.
