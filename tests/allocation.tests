// What a script asks the heap for, at the sizes where the machine uses its faster ways. These use
// the real thresholds, and count bytes whether or not they're freed again.

import random
import sim
import unboxed { Limits, Machine }
import unboxed/errors { Fault }
import unboxed/script {
  Function, Statement, array, assign, float, for_range, int, perform, read_only, variable, when,
  writable,
}
import ../demo/algorithms { define_algorithms }
import ../demo/orbits { define_orbiter, orbiter }
import ../src/tunings { replays_of, tally_of }

// NOTES.md allows this much for making large calls early.
const borrowed_bytes = 32 << 20

const items = variable("items")
const spare = variable("spare")
const n = variable("n")

data Cost { bytes: Int, early_calls: Int }

// The first run lays out the frames, plans the loops and grows the stack, so it isn't counted.
fn cost_of(edit machine: Machine, script: [Statement]) -> Cost {
  machine.run(script)
  before = replays_of(machine)
  bytes = sim.bytes_allocated(() => { machine.run(script) })
  Cost { bytes, early_calls: replays_of(machine) - before }
}

fn with_orbiters(count: Size, limits: Limits = Limits {}) -> Machine {
  var machine = Machine.new(limits), rng = random.new(1)
  define_algorithms(edit machine)
  define_orbiter(edit machine)
  machine.add_array("items", orbiter(3), count)
  machine.write_floats("items", [], List.filled_by(count * 6, _ => rng.float() + 0.5))
  machine
}

test "a step that's spread over the cores allocates no more than it does for one body" {
  set_time_limit(120s)
  step = perform(each("drift", "midpoint_step"), [items.as_writable(), float(0.1)])
  var large = with_orbiters(300_000), small = with_orbiters(1)
  expect cost_of(edit large, [step]) == cost_of(edit small, [step])
  expect tally_of(large).spread > 500_000
}

test "a large sort borrows no more than the notes allow" {
  set_time_limit(120s)
  var machine = with_orbiters(each(40_000, 160_000))
  cost = cost_of(edit machine, [perform("sort", [items.as_writable()])])
  expect cost.early_calls >= 4
  expect cost.bytes <= borrowed_bytes
}

test "a large sort borrows nothing if the limit has no room for that" {
  set_time_limit(120s)
  var machine = with_orbiters(40_000, Limits { max_words: borrowed_bytes / 8 })
  cost = cost_of(edit machine, [perform("sort", [items.as_writable()])])
  expect cost.early_calls == 0
  expect cost.bytes <= 32 << 10
}

// `work` goes `n` calls deep, and then fills all of `spare` from its items, a piece at a time.
fn with_work(size: Size, spare_size: Size, table_size: Size) -> Machine {
  var machine = Machine.new()
  start = variable("piece").multiply(int(1024))
  machine.define_all([
    Function {
      name: "descend",
      parameters: [read_only("n", :int)],
      body: [when(int(0).less(n), [perform("descend", [n.subtract(int(1))])])],
    },
    Function {
      name: "work",
      parameters: [
        writable("items", array(:int)),
        writable("spare", array(:int)),
        read_only("table", array(:int)),
        read_only("n", :int),
      ],
      body: [
        perform("descend", [n]),
        for_range("piece", int(0), spare.length().divide(int(1024)), [
          assign(spare.slice(start, start.add(int(1024))), items.slice(int(0), int(1024))),
        ]),
      ],
    },
  ])

  machine.add_array("items", :int, call_count * size)
  machine.add_array("table", :int, table_size)
  machine.add_array("spare", :int, spare_size)
  machine
}

const call_count = 9

fn series(size: Size, depth: Int) -> Statement {
  start = n.multiply(int(size))
  own = items.slice(start, start.add(int(size)))
  for_range("n", int(0), int(call_count), [
    perform("work", [own.as_writable(), spare.as_writable(), variable("table"), int(depth)]),
  ])
}

test "calls with the largest arguments, or larger ones, borrow no more than the notes allow" {
  set_time_limit(120s)
  size = each(100_000, (1 << 17) - 1)
  (spare_size, table_size, fits) =
    each((1 << 18, size, true), (1 << 19, size, false), (1 << 18, 1 << 19, false))
  var machine = with_work(size, spare_size, table_size)
  cost = cost_of(edit machine, [series(size, 0)])
  expect (cost.early_calls > 0) == fits
  expect cost.bytes <= borrowed_bytes
}

test "a deep recursion, before the large calls or inside them, isn't paid for again by each" {
  set_time_limit(120s)
  (size, depth) = (1 << 14, 80_000)
  descent = perform("descend", [int(depth)])
  script = each<List<Statement>>([descent, series(size, 0)], [series(size, depth)])
  var machine = with_work(size, size, size)
  expect cost_of(edit machine, script).bytes - cost_of(edit machine, [descent]).bytes
    <= borrowed_bytes
}

// If the helpers' copies were kept, the next script wouldn't have to ask for as many bytes.
test "what a script borrowed is given back when it ends, even by a fault" {
  size = 1 << 14
  var machine = with_work(size, size, size)
  script = [series(size, 0)].list()
  expect cost_of(edit machine, script).bytes > 4 * size * 8
  expect machine.run(script + [assign(items.at(int(-1)), int(0))]) fails Fault { .. }
  expect sim.bytes_allocated(() => { machine.run(script) }) > 4 * size * 8
}
