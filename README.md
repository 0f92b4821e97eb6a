# unboxed

This package runs small scripts over millions of vectors, such as the particles of a physics
simulation. Your Stet program, which is called the host, builds record types, functions and scripts
by ordinary calls. A `Machine` checks them, keeps their data and runs them.

A value takes just the memory of its numbers, so two million bodies of six Floats take 96 MB, and a
loop over them creates no objects. A function can be generic, so one sort or one integrator serves
every type that suits it. An assignment always makes an independent copy, and a call is refused if
two of the arguments that it may write overlap.

## Your first script
Make a project, and add this package to it. DIR stands for the folder that this file is in.

```sh
stet new dust tool empty
cd dust
stet add DIR physics/unboxed
```

Save this as src/main.stet, and run it with `stet run src/main.stet`. It moves two particles for
half a second, and prints their positions.

```stet
import physics/unboxed { Machine }
import physics/unboxed/script {
  Function, Record, array, assign, field, float, for_range, generic, int, perform, read_only,
  record, type_parameter, variable, vector, writable,
}

fn main() {
  var machine = Machine.new()
  space = vector(:float, 3)
  machine.define_record(Record {
    name: "Particle",
    fields: [field("id", :int), field("position", space), field("velocity", space)],
  })

  // This moves anything whose position and velocity can be added and scaled.
  (t, v) = (generic("T"), generic("V"))
  (items, dt) = (variable("items"), variable("dt"))
  position = items.at(variable("i")).field("position")
  velocity = items.at(variable("i")).field("velocity")
  machine.define(Function {
    name: "drift",
    type_parameters: [
      type_parameter("T", fields: [field("position", v), field("velocity", v)]),
      type_parameter("V", ["add", "scale"]),
    ],
    parameters: [writable("items", array(t)), read_only("dt", :float)],
    body: [
      for_range("i", int(0), items.length(), [assign(position, position.add(velocity.scale(dt)))]),
    ],
  })

  machine.add_array("dust", record("Particle"), 2)
  machine.write_floats("dust", ["velocity"], [1.0, 2.0, 3.0, 4.0, 5.0, 6.0])
  machine.run([perform("drift", [variable("dust").as_writable(), float(0.5)])])
  Console.print("{machine.read_floats("dust", ["position"])}")  // [0.5, 1, 1.5, 2, 2.5, 3]
}
```

demo/ has a larger example, which runs a generic merge sort and a Runge-Kutta integrator on orbits
in two and in three dimensions. In this folder, run it with `stet run demo/main.stet`.

## Reading a result
`read_floats` and `read_ints` copy numbers out of an array. For anything else, `evaluate` returns
the `Value` of an expression, and `run` returns that of a script's `return_value`, or none.

You can't interpolate a `Value` in a string, so take it apart with a pattern. It's an `:int`, a
`:float`, a `:bool`, or the `:parts` of a record or a vector, which are its fields or items in
order.

```stet
import physics/unboxed { Machine, Value }
import physics/unboxed/script { float, make, vector }

fn text_of(value: Value) -> Text {
  match value {
    :int(number) => "{number}"
    :float(number) => "{number}"
    :bool(truth) => "{truth}"
    :parts(parts) => "({parts.map(part => text_of(part)).join(", ")})"
  }
}

fn main() {
  var machine = Machine.new()
  velocity = make(vector(:float, 2), [float(3.0), float(4.0)])

  // If you know the type, one pattern is enough.
  :float(speed) = machine.evaluate(velocity.dot(velocity).sqrt()) else panic("it's a Float")
  Console.print("{speed}")  // 5

  Console.print(text_of(machine.evaluate(velocity.scale(float(0.5)))))  // (1.5, 2)
}
```

## The calls
script.stet has the calls that build types and code, and unboxed.stet has the machine's.

| To | Call |
|-|-|
| Name a type | `:int`, `:float`, `:bool`, `vector`, `record`, `generic`, `array` |
| Reach a place | `variable`, `.field`, `.at`, `.slice` |
| Make a value | `int`, `float`, `:bool(…)`, `make`, `zero`, `.length`, `.room`, `call`, `both`, `either`, `opposite` |
| Write a statement | `declare`, `declare_array`, `assign`, `swap_places`, `perform`, `when`, `while_true`, `for_range`, `:break`, `:continue`, `return_value` |
| Resize an array in a script | `append`, `insert`, `insert_run`, `remove_item`, `set_length` |
| Pass an argument | `read_only`, `writable` with `.as_writable`, `resizable` with `.as_resizable` |
| Define things | `define_record`, `define`, `define_all`, `declare_operation`, `provide` |
| Keep data | `add_array`, `remove_array`, `read_floats`, `write_floats`, `read_ints`, `write_ints` |
| Resize an array from the host | `length`, `room`, `set_length`, `set_room` |
| Run code | `run`, `evaluate` |
| See a layout | `describe`, `descriptor` |

An operation is called like a function, and the common ones have methods, as in `a.add(b)`.

| Operations | Built in for |
|-|-|
| `add`, `subtract`, `multiply`, `divide`, `negate`, `less`, `equal` | Ints, Floats and vectors of them, and `equal` for Bools too |
| `scale`, `dot` | Floats and vectors of them |
| `at_most` | Ints and Floats |
| `remainder`, `to_float` | Ints |
| `sqrt`, `abs`, `floor`, `sin`, `cos`, `exp`, `ln`, `to_int` | Floats |

A record gets those in the first two rows by listing them in its `derives`. With `provide`, it gets
any operation from a function of yours, including one that you've declared yourself. A derived
`less` asks each part both ways, so in deeply nested records a tie takes twice as long for each
level, and 4 s at 26 levels.

The machine keeps one descriptor for each type, which gives its size, the offsets of its fields and
its operations. That's how a generic function can be checked and compiled once, and still work on
values where they lie. `describe` returns a descriptor's id, and `descriptor` lets you read it.

## Failures and limits
Code whose types are wrong is refused before any of it runs, and the call fails with `Invalid`. A
script that goes wrong as it runs stops with a `Fault`, and you can go on using the machine. For
example, a call whose writable arguments overlap faults before the function's first statement. Both
failures are in errors.stet, and both print as a sentence.

You can give `Machine.new` a `Limits`. Its `max_words` bounds the memory for arrays and local
variables, in words of 8 bytes, and is 8 GiB unless you change it. Its `max_call_depth` bounds the
calls in progress, and is 100,000. Nothing bounds a script's time, or the memory for compiled code.

Each call in progress also has registers: 16 words, and about one more for each of its lone numbers,
arguments and indexed items. Together they may take as many words again as `max_words`, or 32 MB if
that's more. A call that would go beyond that faults with `out_of_memory`, before its first
statement.

Code and types may be nested 10,100 deep, which is `max_nesting`, so anything that's 10,000 deep
fits in a few statements. What goes beyond the limit is `Invalid`, with the mistake `too_deep`. In
code, blocks and expressions count together, and each call, `.field`, `.at` and the like is a level.
In a type, each vector and record is a level, including those that a record has in its fields. That
also goes for a type that's only inferred. The deepest code needs most of the 64 MiB of stack that a
Stet program has by default.

## Arrays that grow and shrink
An array has a length, and a room, which is the most items that it can hold. Its whole room is set
aside, so a script resizes it without allocating. Here particles die as they burn out, and a new one
is born at each step.

```stet
import physics/unboxed { Machine }
import physics/unboxed/script {
  Function, Record, append, array, assign, declare, field, for_range, int, make, perform, read_only,
  record, remove_item, resizable, variable, when, while_true,
}

fn main() {
  var machine = Machine.new()
  machine.define_record(Record { name: "Spark", fields: [field("id", :int), field("fuel", :int)] })

  (sparks, i, spark) = (variable("sparks"), variable("i"), record("Spark"))
  fuel = sparks.at(i).field("fuel")
  machine.define(Function {
    name: "step",
    parameters: [resizable("sparks", array(spark)), read_only("id", :int)],
    body: [
      // The last spark takes the place of one that dies, so `i` stays to look at that one.
      declare("i", int(0)),
      while_true(i.less(sparks.length()), [
        assign(fuel, fuel.subtract(int(1))),
        when(fuel.equal(int(0)), [remove_item(sparks, i)], [assign(i, i.add(int(1)))]),
      ]),
      when(sparks.length().less(sparks.room()), [
        append(sparks, make(spark, [variable("id"), int(3)])),
      ]),
    ],
  })

  machine.add_array("sparks", spark, 0, room: 1000)
  machine.run([for_range("i", int(0), int(5), [perform("step", [sparks.as_resizable(), i])])])
  Console.print("{machine.read_ints("sparks", ["id"])}")  // [2, 3, 4]
  Console.print("{machine.read_ints("sparks", ["fuel"], start: 1, end: 3)}")  // [2, 3]
}
```

Only a whole host's array, local array or resizable parameter can be resized, and going beyond its
room is a fault. A call with a resizable argument has to be a statement, or the whole value of a
`declare` or a return. A host's array keeps its length between scripts, even after a fault, and the
host can change its room with `set_room`.

Where the order matters, `insert` puts in a value at an index, and `insert_run` puts in all the
items of an array, a slice or a vector. The index may be from 0 to the length, and the items from
there on move up. The time depends only on the new items and those that move.

```stet
import physics/unboxed { Machine }
import physics/unboxed/script { insert, insert_run, int, make, variable, vector }

fn main() {
  var machine = Machine.new()
  machine.add_array("beads", :int, 0, room: 8)
  beads = variable("beads")
  machine.run([
    insert_run(beads, int(0), make(vector(:int, 2), [int(1), int(3)])),  // [1, 3]
    insert(beads, int(1), int(2)),  // [1, 2, 3]

    // The array's own items are copied as they were before the insertion.
    insert_run(beads, int(1), beads.slice(int(0), int(3))),
  ])

  Console.print("{machine.read_ints("beads", [])}")  // [1, 1, 2, 3, 2, 3]
}
```

## When a read-only argument is copied
A read-only value reaches its function as it was when its argument was evaluated. It's passed where
it lies, unless the call or a later argument writes a part of the same variable that might overlap
it. Then all of it is copied for each call, which takes time and room in the caller's frame. That's
decided by the names of the fields alone, and never by the indexes.

| Call | Its read-only argument |
|-|-|
| `push(w.xs[i], w.grid)` | isn't copied, since different fields can't overlap |
| `push(ws[j].xs[i], ws[k].grid)` | isn't either, whatever the indexes are |
| `push(w.grid[i], w.grid)` | is copied, since it's written |
| `push(ws[0].grid[i], ws[1].grid)` | is copied, since only the indexes differ |
| `push(w.xs[i], w)` | is copied, since it holds the field that's written |

To avoid a large copy, pass just the fields that the function reads, or keep what it writes in
another field or variable. For an array parameter, you can also pass a slice of the vector. An array
or a slice is never copied, so a call that would write a part of it is refused. And it shows what a
later argument wrote to it, while a whole vector doesn't: if `set` changes `a[0]`, then
`first(a, set(a))` gives the new item for an array or a slice, and the old one for a vector.

## Speed
The machine interprets a script one step at a time, but it has faster ways to run some loops and
calls. None changes an answer, a Float's rounding, a fault, or what had been assigned before a
fault.
- **A busy loop runs 64 passes side by side,** if its indexes move steadily. It may branch, call
  functions, add to totals and share items with its neighbors. A long one is spread over the cores,
  if none of its passes could fault or leave it.
- **A loop that merges two runs** has each item's key worked out once, and a long one is spread too.
- **A series of calls on separate large slices,** as in a recursive sort, is made on four cores,
  unless they nest many hundreds deep. The later calls are guessed, and a wrong guess can make a
  short script several times slower.

Everything else is interpreted. That includes a loop in which each pass needs the last one's answer,
an index that's read from an array or multiplies two variables, and a loop that takes slices or has
another loop of unknown length in it, though that inner loop may still be fast. So is a loop whose
passes each hold hundreds of numbers at once.

Passes that run side by side all work out both sides of each branch, and carry on past a `break`. So
the machine estimates what that costs and what it saves, and interprets a loop for as long as too
few of its passes reach a costly part, or it keeps ending early. It goes back to the faster way when
the data changes, though it may miss short busy spells.

A busy loop therefore usually takes at most twice as long as interpreting it would, apart from a
millisecond or so when it's first seen or its data changes. These are the known exceptions:
- **A single core.** The estimates are fixed, and assume two or three cores. On one core, a loop
  that only just gains from them can take about 2.5 times as long as the interpreter. That happens
  when about one item in a dozen needs a costly calculation.
- **Short runs that shrink a number many times.** One script swept 300,000 Floats four times, in
  runs of 20. For one item in 12, it divided a copy by 1.01 150 times and added that to a total. It
  took 4 s, against 0.2 s interpreted. Dividing by 1 instead took 0.5 s.

A loop that resizes nothing is as fast on a resizable array as on any other. In one that may resize,
the passes that do are interpreted, and the others are run side by side on one core. A call with a
resizable argument is never made early, though the calls inside it may be. An inner loop over a
short host's array is unrolled for its length. Once a script has changed that about 16 times, the
loop runs as it would on a local array or a parameter.

bench/simulation.stet times these, for two million bodies in three dimensions and then in two, on a
shared Xeon. Its peak is 240 MB. bench/unusual.stet times scripts that gain less, or nothing.

| Job | Four cores | `STET_CORES=1` |
|-|-:|-:|
| Loading and reading the bodies | 0.17 s | 0.32 s |
| 20 steps: a drift, Runge-Kutta, springs and the energy | 0.58 s | 1.5 s |
| Two sorts of bodies, by a script's function | 0.60 s | 1.3 s |
| Two sorts of Ints | 0.28 s | 0.80 s |
| Gravity between every pair of 5,000 bodies, twice | 0.17 s | 0.21 s |
| In all | 1.8 s | 4.2 s |

## What's proved, and what's only tested
The proofs are about single steps, such as one copy or the check of one index, and they cover the
calls that return. Nothing proves that the steps add up to a whole script. So it's only tested that
a script takes the right step at the right time, on the right data. `stet prove --list-claims` gives
the exact words of each proof.

These things are proved:
- **Types.** Two types get the same descriptor exactly when they're the same type, even if one is
  reached through type parameters. The offsets that are worked out from a record's field sizes never
  overlap, and leave no padding. That a descriptor ends up with the right sizes, offsets and
  operations is only tested.
- **Copies.** The interpreter's copy of a value or a slice gives the destination what the source had
  before, however the two overlap, and changes nothing else. Swaps, and arithmetic that writes over
  its own operands, are only tested.
- **Indexes.** The check of an index or a slice accepts it exactly when it's in range, and then
  finds the right items. It's only tested that the check is left out just where it isn't needed.
- **Overlapping arguments.** The check of two arguments finds an overlap exactly when they share
  memory. A call gets that check, or a plain refusal, for each pair from one variable in which one
  is writable and the other is writable or an array. That different variables never overlap is only
  tested.
- **Read-only values.** A copy is made if the call, or a later argument, writes a part of the same
  variable that isn't in a different field. It's only tested that the right value is copied, and
  that no other is.
- **Resizing in a script.** A new length is accepted exactly when it's from 0 to the room, and
  setting it clears just the new items. A removal moves the last item into the gap, and changes no
  other. Storing an appended value, and getting a new length back to the caller, are only tested.
- **Insertions.** One is accepted exactly when its index is from 0 to the length and the new items
  fit. The old items keep their order, and nothing outside the array changes. The new ones are what
  the source had before, even if it's that same array. The proof assumes that the source isn't in
  the array's unused room, which is only tested.
- **The host's arrays.** No two share memory, and together they stay within `max_words`. A new one
  is all zeros. Adding or removing one, or changing its room, keeps the items of all that are left.
  Setting a length changes only that array, and a length or a room that's refused changes nothing.
  It's only tested that `read_floats` and the like move the right numbers, and that nothing else
  frees an array's memory.

The compiler also checks that the interpreter's inner loop never allocates, though only in this
package's own build, and not for JavaScript. The machine does allocate outside that loop, as when it
first calls a function, speeds up a loop or uses other cores, and how much is only tested.

These things are only tested:
- **Whole scripts give the right answers and faults.** Thousands of random scripts, with generic
  calls, overlapping arguments, resizes and insertions, are compared with a plain version that boxes
  every value. Other tests cover the order of evaluation, and which code is refused.
- **The faster ways change no answer.** Some of the checks that keep them within their arrays are
  proved, but their answers aren't. Thousands of random loops, merges and series of calls are
  compared with the interpreter, faults included. Only the scripts in test/ use real threads, on up
  to millions of items.
- **The faster ways are taken when they pay.** The tests count steps and bytes, and none judges a
  time. The times in this file were measured by hand.
- **Memory doesn't grow with a loop's passes.** Once it has run before, an integrator allocates as
  much for 300,000 bodies as for one. A sort of 160,000 bodies asks for at most 32 MB.
- **Nothing panics.** Each kind of syntax and type is nested 10,000 deep, and far beyond the limit,
  and recursions of many widths are run until they fault. Each access to the machine's memory is
  also checked against its bounds as it runs.

## Changing the package
`stet prove` checks the proofs, and `stet test --scripts` runs the tests. NOTES.md has the rules
that a change must keep, and AGENTS.md says where things are.
