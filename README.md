# unboxed

A bytecode machine that keeps vectors and nested records directly in its frames and arrays, and runs
generic functions through layout descriptors. SPEC.md describes it, and NOTES.md has its rules.
