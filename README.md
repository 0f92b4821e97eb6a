# unboxed

A bytecode machine for scripts that handle millions of small vectors. Vectors and nested records lie
directly in its frames and arrays, so two million bodies of six Floats take 96 MB and no heap object
of their own. You build record types and generic functions by calls. A function is checked and
compiled once, and a call passes it a descriptor for each type argument, with that type's size,
field offsets and operations. The first call with those descriptors lays out the frame, and turns
each path such as `body.position.x` into one offset.

Add it to a project with `stet add DIR physics/unboxed`, where DIR is this folder.

```stet
import physics/unboxed { Machine }
import physics/unboxed/script {
  Function, Record, array, assign, field, float, for_range, generic, int, perform, read_only,
  record, type_parameter, variable, vector, writable,
}

fn main() {
  var machine = Machine.new()
  space = vector(:float, 3)
  machine.define_record(Record {
    name: "Particle",
    fields: [field("id", :int), field("position", space), field("velocity", space)],
  })

  // This moves anything whose position and velocity can be added and scaled.
  (t, v) = (generic("T"), generic("V"))
  (items, dt) = (variable("items"), variable("dt"))
  position = items.at(variable("i")).field("position")
  velocity = items.at(variable("i")).field("velocity")
  machine.define(Function {
    name: "drift",
    type_parameters: [
      type_parameter("T", fields: [field("position", v), field("velocity", v)]),
      type_parameter("V", ["add", "scale"]),
    ],
    parameters: [writable("items", array(t)), read_only("dt", :float)],
    body: [
      for_range("i", int(0), items.length(), [assign(position, position.add(velocity.scale(dt)))]),
    ],
  })

  machine.add_array("dust", record("Particle"), 2)
  machine.write_floats("dust", ["velocity"], [1.0, 2.0, 3.0, 4.0, 5.0, 6.0])
  machine.run([perform("drift", [variable("dust").as_writable(), float(0.5)])])
  Console.print("{machine.read_floats("dust", ["position"])}")  // [0.5, 1, 1.5, 2, 2.5, 3]
}
```

demo/ has a generic merge sort and a Runge-Kutta integrator, which it runs on orbits in two and in
three dimensions. Build it with `stet build demo/main.stet -o tmp/demo`, and run `tmp/demo`.

## Arrays that grow and shrink
An array has a length, and a room, which is the most items that it can hold. Its whole room is set
aside, so a script resizes it without allocating. Here particles die as they burn out, and a new one
is born at each step.

```stet
import physics/unboxed { Machine }
import physics/unboxed/script {
  Function, Record, append, array, assign, declare, field, for_range, int, make, perform, read_only,
  record, remove_item, resizable, variable, when, while_true,
}

fn main() {
  var machine = Machine.new()
  machine.define_record(Record { name: "Spark", fields: [field("id", :int), field("fuel", :int)] })

  (sparks, i, spark) = (variable("sparks"), variable("i"), record("Spark"))
  fuel = sparks.at(i).field("fuel")
  machine.define(Function {
    name: "step",
    parameters: [resizable("sparks", array(spark)), read_only("id", :int)],
    body: [
      // The last spark takes the place of one that dies, so `i` stays to look at that one.
      declare("i", int(0)),
      while_true(i.less(sparks.length()), [
        assign(fuel, fuel.subtract(int(1))),
        when(fuel.equal(int(0)), [remove_item(sparks, i)], [assign(i, i.add(int(1)))]),
      ]),
      when(sparks.length().less(sparks.room()), [
        append(sparks, make(spark, [variable("id"), int(3)])),
      ]),
    ],
  })

  machine.add_array("sparks", spark, 0, room: 1000)
  machine.run([for_range("i", int(0), int(5), [perform("step", [sparks.as_resizable(), i])])])
  Console.print("{machine.read_ints("sparks", ["id"])}")  // [2, 3, 4]
  Console.print("{machine.read_ints("sparks", ["fuel"], start: 1, end: 3)}")  // [2, 3]
}
```

Only a whole host's array, local array or resizable parameter can be resized, and going beyond its
room is a fault. A call with a resizable argument has to be a statement, or the whole value of a
`declare` or a return. A host's array keeps its length between scripts, even after a fault, and the
host can change its room with `set_room`.

Where the order matters, `insert` puts in a value at an index, and `insert_run` puts in all the
items of an array, a slice or a vector. The index may be from 0 to the length, and the items from
there on move up. The time depends only on the new items and those that move.

```stet
import physics/unboxed { Machine }
import physics/unboxed/script { insert, insert_run, int, make, variable, vector }

fn main() {
  var machine = Machine.new()
  machine.add_array("beads", :int, 0, room: 8)
  beads = variable("beads")
  machine.run([
    insert_run(beads, int(0), make(vector(:int, 2), [int(1), int(3)])),  // [1, 3]
    insert(beads, int(1), int(2)),  // [1, 2, 3]

    // The array's own items are copied as they were before the insertion.
    insert_run(beads, int(1), beads.slice(int(0), int(3))),
  ])

  Console.print("{machine.read_ints("beads", [])}")  // [1, 1, 2, 3, 2, 3]
}
```

## When a read-only argument is copied
A read-only value reaches its function as it was when its argument was evaluated. It's passed where
it lies, unless the call or a later argument writes a part of the same variable that might overlap
it. Then all of it is copied for each call, which takes time and room in the caller's frame. That's
decided by the names of the fields alone, and never by the indexes.

| Call | Its read-only argument |
|-|-|
| `push(w.xs[i], w.grid)` | isn't copied, since different fields can't overlap |
| `push(ws[j].xs[i], ws[k].grid)` | isn't either, whatever the indexes are |
| `push(w.grid[i], w.grid)` | is copied, since it's written |
| `push(ws[0].grid[i], ws[1].grid)` | is copied, since only the indexes differ |
| `push(w.xs[i], w)` | is copied, since it holds the field that's written |

To avoid a large copy, pass just the fields that the function reads, or keep what it writes in
another field or variable. For an array parameter, you can also pass a slice of the vector. An array
or a slice is never copied, so a call that would write a part of it is refused. And it shows what a
later argument wrote to it, while a whole vector doesn't: if `set` changes `a[0]`, then
`first(a, set(a))` gives the new item for an array or a slice, and the old one for a vector.

## The calls
script.stet has the calls that build types and code, and unboxed.stet has the machine's.

| To | Call |
|-|-|
| Name a type | `:int`, `:float`, `:bool`, `vector`, `record`, `generic`, `array` |
| Reach a place | `variable`, `.field`, `.at`, `.slice` |
| Make a value | `int`, `float`, `:bool(…)`, `make`, `zero`, `.length`, `.room`, `call`, `both`, `either`, `opposite` |
| Write a statement | `declare`, `declare_array`, `assign`, `swap_places`, `perform`, `when`, `while_true`, `for_range`, `:break`, `:continue`, `return_value` |
| Resize an array in a script | `append`, `insert`, `insert_run`, `remove_item`, `set_length` |
| Pass an argument | `read_only`, `writable` with `.as_writable`, `resizable` with `.as_resizable` |
| Define things | `define_record`, `define`, `define_all`, `declare_operation`, `provide` |
| Keep data | `add_array`, `remove_array`, `read_floats`, `write_floats`, `read_ints`, `write_ints` |
| Resize an array from the host | `length`, `room`, `set_length`, `set_room` |
| Run code | `run`, `evaluate` |
| See a layout | `describe`, `descriptor` |

An operation is called like a function, and the common ones have methods, as in `a.add(b)`.

| Operations | Built in for |
|-|-|
| `add`, `subtract`, `multiply`, `divide`, `negate`, `less`, `equal` | Ints, Floats and vectors of them, and `equal` for Bools too |
| `scale`, `dot` | Floats and vectors of them |
| `at_most` | Ints and Floats |
| `remainder`, `to_float` | Ints |
| `sqrt`, `abs`, `floor`, `sin`, `cos`, `exp`, `ln`, `to_int` | Floats |

A record gets those in the first two rows by listing them in its `derives`. With `provide`, it gets
any operation from a function of yours, including one that you've declared yourself. A derived `less`
asks each part both ways, so in deeply nested records a tie takes twice as long for each level, and
4 s at 26 levels.

Code whose types are wrong fails with `Invalid`, before any of it runs. A script that goes wrong as
it runs fails with `Fault`, and the machine can still be used. Both are in errors.stet. A call whose
writable arguments overlap is a `Fault`, which comes before the function's first statement. `Limits`
bounds the memory for arrays and frames (8 GiB unless you change it) and the depth of calls
(100,000). The registers of the calls in progress have a bound of their own, which is as many words
as the memory limit, or 32 MB if that's more. A call that would go beyond it faults with
`out_of_memory`, before its first statement. A call's registers are 16 words, and about one more for
each of its scalars, arguments and indexed items. Nothing bounds the layouts, or a script's time.

Code and types may be nested 10,100 deep, which is `max_nesting`. So anything that's 10,000 deep fits
in a few statements. What goes beyond the limit is `Invalid`, with the mistake `too_deep`. In code,
blocks and expressions count together, and each call, `.field`,
`.at` and the like is a level. In a type, each vector and record is a level, including those that a
record has in its fields. That also goes for a type that's only inferred. The deepest code needs
most of the 64 MiB of stack that a Stet program has by default.

## Speed
The machine has faster ways to run some scripts. None changes an answer, a Float's rounding, a fault,
or what had been assigned before a fault.
- **A busy loop runs 64 passes side by side,** if its indexes move steadily. It may branch, call
  functions, add to totals and share items with its neighbors. A long one is spread over the cores,
  if none of its passes could fault or leave it.
- **A loop that merges two runs** has each item's key worked out once, and a long one is spread too.
- **A series of calls on separate large slices,** as in a recursive sort, is made on four cores,
  unless they nest many hundreds deep. The later calls are guessed, and a wrong guess can make a short
  script several times slower.

Everything else is interpreted. That includes a loop in which each pass needs the last one's answer,
an index that's read from an array or multiplies two variables, and a loop that takes slices or has
another loop of unknown length in it, though that inner loop may still be fast. So is a loop whose
passes each hold hundreds of numbers at once.

Passes that run side by side all work out both sides of each branch, and carry on past a `break`. So
the machine estimates what that costs and what it saves, and interprets a loop for as long as too
few of its passes reach a costly part, or it keeps ending early. It goes back to the faster way when
the data changes, though it may miss short busy spells.

A busy loop therefore usually takes at most twice as long as interpreting it would, apart from a
millisecond or so when it's first seen or its data changes. These are the known exceptions:
- **A single core.** The estimates are fixed, and assume two or three cores. On one core, a loop that
  only just gains from them can take about 2.5 times as long as the interpreter. That happens when
  about one item in a dozen needs a costly calculation.
- **Short runs that shrink a number many times.** One script swept 300,000 Floats four times, in runs
  of 20. For one item in 12, it divided a copy by 1.01 150 times and added that to a total. It took
  4 s, against 0.2 s interpreted. Dividing by 1 instead took 0.5 s.

A loop that resizes nothing is as fast on a resizable array as on any other. In one that may resize,
the passes that do are interpreted, and the others are run side by side on one core. A call with a
resizable argument is never made early, though the calls inside it may be. An inner loop over a short
host's array is unrolled for its length, and is interpreted once a script has changed that about 16
times.

bench/simulation.stet times these, for two million bodies in three dimensions and then in two, on a
shared Xeon. Its peak is 240 MB. bench/unusual.stet times scripts that gain less, or nothing.

| Job | Four cores | `STET_CORES=1` |
|-|-:|-:|
| Loading and reading the bodies | 0.17 s | 0.32 s |
| 20 steps: a drift, Runge-Kutta, springs and the energy | 0.58 s | 1.5 s |
| Two sorts of bodies, by a script's function | 0.60 s | 1.3 s |
| Two sorts of Ints | 0.28 s | 0.80 s |
| Gravity between every pair of 5,000 bodies, twice | 0.17 s | 0.21 s |
| In all | 1.8 s | 4.2 s |

## What's proved
The proofs are about single steps, such as a copy or the check of an index, and cover the calls that
return. For every step below, it's *only tested* that a script reaches it at the right time, with the
right addresses and sizes. So are the order of evaluation, which fault is given, which code is
refused, how long anything takes, and that nothing panics. `stet prove --list-claims` has the exact
words.

**Descriptors.** Two types that one machine describes get the same id exactly when they're the same
type, whatever it did in between. A type that's reached through type parameters gets the id that it
has when it's written out. The offsets that are worked out from a record's field sizes never overlap,
and leave no padding. *Only tested:* that a call is given the right type arguments, and that a
descriptor ends up with the right sizes, offsets and operations.

**The host's arrays.**
- No array shares a word with another or with the stack, and no length is above its room.
- `words_in_use` is the sum of the rooms' sizes, and is within `Limits.max_words`. The gaps between
  arrays never add up to more than that sum.
- Adding an array, removing one, or changing a room keeps the items of every array that's left. A new
  array is all zeros.
- A room of up to 2^56 is accepted exactly when the items and the new total fit.
- The host can set just the lengths from 0 to the room. The items that stay are kept, the new ones are
  zero, and no other array changes. A refused length or room changes nothing.
- A range for `read_floats` and the like is accepted exactly when it's within the array's length.
- The stack may grow exactly when it would still fit in the limit.

*Only tested:* that frames stay inside the stack, that nothing else cuts memory short of the arrays'
end, and that `read_floats` and the like move the right numbers.

**A script's resizes.** A new length is accepted exactly when it's from 0 to the room. A removal copies
the last item over the removed one and changes no other word, and one that fails changes none. Setting
a length clears just the new items. *Only tested:* storing an appended value, and that a new length,
after any resize or insertion, reaches the caller and the host.

**Insertions.** One is accepted exactly when its index is from 0 to the length and the new length fits
the room. The items before the index stay, the others move up in order, and no word outside the
array's new length changes. The gap gets what the source had before, even if that's the array's own
items. *Only tested:* that a source never lies in the array's spare room, which the proof assumes.

**Copies.** The interpreter's copy of a value or a slice gives the destination what the source had
before, however the two overlap, and changes no other word. The compiler's check for building a new
value directly in a variable says no if the value's expression names that variable. *Only tested:*
`swap_places`, and arithmetic that writes over its own operands.

**Indexes and slices.** The interpreter's check accepts one exactly when it's in range, and then finds
the right words, which lie inside the array. *Only tested:* that the compiler only leaves the check out
for a constant that's in range, or for an item already found with no resize since.

**Overlapping arguments.**
- The interpreter's check finds an overlap exactly when two arguments share a word.
- The compiler adds that check for just those pairs that are parts of one variable, where one is
  writable or resizable, and the other is too or is an array. If both are the same whole array and one
  is resizable, it adds a plain refusal instead.
- The compiler adds a copy for a read-only value if the call, or a later argument, writes a part of
  its variable that isn't in a different field.

*Only tested:* that different variables or fields never overlap, that such a copy is of the right
value and goes to a free slot, and that no other is made.

**The faster ways.** That they give the interpreter's answers is only tested. These parts of them are
proved, some on the assumption that no index or address that they work out is beyond 2^62:
- A busy loop's plan records checks in place of the interpreter's. Those for an index hold exactly
  when it's in range, and those for two arguments exactly when they share no word.
- If the loop's counters move as the plan says, every pass that it lets through meets every check.
- Every address that's recorded for a pass lies in one of the plan's ranges. Two ranges that pass its
  check of their distance share no word, in any two passes that run side by side.
- Side by side, each load gets the words at its addresses. Each store changes just its own words,
  provided that fields which are stored together end before the next item.
- The check for spreading a loop over the cores passes only if the items that it changes stay clear of
  the other runs that it steps through.
- A merge lets through only passes that meet its checks, and that write over no item that it has yet
  to take. It copies each item exactly.
- A rising merge of plain Ints stores what a simple merge would, if it's too short to be spread. A
  long one is only tested, even with `STET_CORES=1`.
- A call that was made early is only used if its arguments, and the words that were copied for it,
  are those of the real call. Otherwise it changes nothing.

*Only tested:* that a plan is true to its loop and uses all of these checks, that the faster ways are
ever taken, their arithmetic and the order of their stores, any other merge's order, the places where
two cores' shares meet, and what an early call computes and stores.

**Allocation.** The interpreter's loop never allocates, even when it resizes an array, runs passes
side by side or merges. The compiler checks that in this package's own build, but not again in a
program that imports it, or for JavaScript. The loop pauses to lay out a frame at a first call, grow
the stack, plan a busy loop or use other cores. Those do allocate, and how much is only tested.

## What's tested
Nothing proves that the steps above add up to a whole script. So but for the one about descriptors,
the rules in NOTES.md are, as a whole, only tested:
- Thousands of random scripts with generic functions are compared with a plain version that boxes
  every value. That covers assignment, overlapping arguments, resizing, insertion, faults and
  generic calls.
- Thousands of random loops, loops of random calls, merges and series of calls are run in the faster
  ways and compared with the interpreter, faults included. Short loops are compared with the plain
  version too.
- Random loops that resize now and then are compared with the interpreter, and the host's random
  changes to lengths and rooms with a list for each array.
- Every pair of parts of a small array, and of slices, is tried as two writable arguments.
- Once it has run before, an integrator allocates as much for 300,000 bodies as for one.
- A sort of 160,000 bodies asks for at most 32 MB in all. So do nine calls with the largest arguments
  that a helper takes, or with a deep recursion, beyond that recursion's own stack.
- Loops over vectors of up to 27,000 Floats are cheap to plan, and a guessed call that would never
  end is soon given up.
- Loops of seven shapes, whose costly part is reached from never to always, do work in proportion to
  what their passes need. That counts steps, and no test judges a time.
- Each pair of an item's parts is tried with one read while the other is written.
- Recursions of many widths stop at the bound on registers, and random nestings of provided
  operations are cheap to check.
- Each kind of syntax and type is nested 10,000 deep, and far beyond the limit, in a built program.
- Only five scripts in test/ use real threads. Two compare the demo's functions with compiled
  Stet on two million items, and the benchmark's on fewer. The third has loops, a merge and series of
  calls that fault or are refused for an overlap, and compares what's left with the interpreter's.
  The fourth resizes arrays of millions of particles, and inserts in one. The fifth has loops with
  a costly part, on two million items.

Each access to the machine's memory is also checked against its bounds at run time.
