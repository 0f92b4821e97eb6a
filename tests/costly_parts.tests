// Passes that are run side by side all pay for a costly part, whether or not they reach it. So that
// should only be done where enough of them do.

import random
import sim
import unboxed { Limits, Machine }
import unboxed/script {
  Expr, Function, Statement, append, array, assign, both, call, declare, float, for_range, int,
  opposite, perform, read_only, resizable, return_value, set_length, variable, when, while_true,
  writable,
}
import ../src/tunings { Tuning, eager, interpreted, lane_steps_of, tally_of, tuned_machine }
import ./snippets { each_item, is_negative, sines }

const xs = variable("xs")
const i = variable("i")
const y = variable("y")
const item = xs.at(i)

// Its "xs" has -1 at the positions that pass a test, and 1 at the others.
fn machine_where(count: Size, is_chosen: fn(Int) -> Bool) -> Machine {
  var machine = Machine.new()
  machine.add_array("xs", :float, count)
  machine.write_floats("xs", [], List.filled_by(count, at => if is_chosen(at) {
    -1.0
  } else {
    1.0
  }))

  machine
}

fn fast_passes(machine: Machine) -> Int { tally_of(machine).batched + tally_of(machine).spread }

test "a sweep doesn't give every item the sines that one in 10,000 needs" {
  set_time_limit(120s)
  var machine = machine_where(50_000, at => at % 10_000 == 0)
  machine.define(Function {
    name: "step",
    parameters: [writable("y", :float)],
    body: [sines(y, 500)],
  })

  pass = each<List<Statement>>(
    [when(is_negative(item), [sines(item, 500)])],
    [when(is_negative(item), [perform("step", [item.as_writable()])])],
    [when(opposite(is_negative(item)), [:continue]), sines(item, 500)],
  )

  machine.run([for_range("sweep", int(0), int(10), [each_item(pass)])])
  numbers = machine.read_floats("xs", [])
  expect numbers[10_000].to_fixed(7) == "-0.0244764" and numbers[1] == 1.0
  expect fast_passes(machine) < 2000
}

test "a sweep in which every item needs them is still spread over the cores" {
  set_time_limit(120s)
  var machine = machine_where(100_000, _ => true)
  pass = [when(is_negative(item), [sines(item, 10)])]
  machine.run([for_range("sweep", int(0), int(10), [each_item(pass)])])
  expect tally_of(machine).spread > 980_000
}

test "a search that ends at its third item doesn't keep working out a batch of them" {
  set_time_limit(120s)
  var machine = machine_where(1000, at => at == 2)
  search = each_item([declare("y", item), sines(y, 500), when(is_negative(y), [:break])])
  machine.run([for_range("search", int(0), int(4000), [search])])
  expect fast_passes(machine) < 200
}

test "a total is exact, though its loop is spread over the cores and stops paying partway" {
  set_time_limit(120s)
  var machine = Machine.new()
  total = variable("total")
  machine.add_array("xs", :float, 2_000_000)
  machine.write_floats("xs", [], List.filled(700_000, -1.0), end: 700_000)
  work = [
    declare("y", item),
    for_range("k", int(0), int(500), [assign(y, y.add(float(1.0)))]),
    assign(total, total.add(y)),
  ]

  expect machine.run([
    declare("total", float(0.0)),
    each_item([when(is_negative(item), work)]),
    return_value(total),
  ]) == :float(349_300_000.0)

  expect 0 < tally_of(machine).spread < 1_000_000
}

const length = 40_000
const sine_count = 100

// The costly part is a loop of sines, or as many written out.
fn costly(place: Expr, is_written_out: Bool) -> List<Statement> {
  if is_written_out {
    List.filled(sine_count, assign(place, call("sin", [place])))
  } else {
    [sines(place, sine_count)]
  }
}

// The ways in which a loop may give the costly part to just the negative items.
type Shape =
  | branch
  | other_branch
  | second_branch
  | instead_of_append
  | until_break
  | before_break
  | same_for_short_loop

fn Shape.body(self, is_written_out: Bool) -> List<Statement> {
  (work, is_positive) = (costly(item, is_written_out), opposite(is_negative(item)))
  (start, others) = (variable("start"), variable("others"))

  // This goes through the items in several loops, each of which starts where the last one ended.
  (declaration, advance) = (declare("i", int(0)), assign(i, i.add(int(1))))
  is_left = i.less(xs.length())
  match self {
    :branch => [each_item([when(is_negative(item), work)])]
    :other_branch => [each_item([when(is_positive, [assign(item, item.add(item))], work)])]
    :second_branch => [
      each_item([when(item.less(float(2.0)), [when(is_negative(item), work)], [:continue])]),
    ]
    :instead_of_append => [
      set_length(others, int(0)),
      each_item([when(is_positive, [append(others, item)], work)]),
    ]
    :until_break => [
      declaration,
      while_true(is_left, [
        while_true(is_left, [when(is_positive, [:break])] + work + [advance]),
        advance,
      ]),
    ]

    // A search only starts at a negative item, and gives the work to the next positive one too.
    :before_break => [
      declaration,
      while_true(is_left, [
        when(is_negative(item), [
          while_true(is_left, work + [when(is_positive, [:break]), advance]),
        ]),
        advance,
      ]),
    ]
    :same_for_short_loop => [
      for_range("start", int(0), xs.length().divide(int(10)), [
        for_range("i", start.multiply(int(10)), start.add(int(1)).multiply(int(10)), [
          when(
            is_negative(item),
            [declare("y", start.to_float())] + costly(y, is_written_out) + [assign(item, y)],
          ),
        ]),
      ]),
    ]
  }
}

fn with_sweep(shape: Shape, is_written_out: Bool, tuning: Tuning = Tuning {}) -> Machine {
  var machine = tuned_machine(tuning, Limits {})
  machine.add_array("xs", :float, length)
  machine.add_array("others", :float, 0, room: length)
  machine.define(Function {
    name: "sweep",
    parameters: [writable("xs", array(:float)), resizable("others", array(:float))],
    body: shape.body(is_written_out),
  })

  machine
}

// Runs of this many negative items start at one in every so many places.
data Pattern { run: Int, rarity: Int }

const patterns = [
  Pattern { run: 0, rarity: 1 },
  Pattern { run: 1, rarity: 10_000 },
  Pattern { run: 1, rarity: 100 },
  Pattern { run: 3, rarity: 100 },
  Pattern { run: 100, rarity: 50 },
  Pattern { run: 2000, rarity: 10 },
]

const all_negative = Pattern { run: 1, rarity: 1 }

// Sweeps new items, and returns how many were negative.
fn sweep(edit machine: Machine, pattern: Pattern) -> Int {
  var rng = random.new(1), numbers = List<F64>()
  while numbers.size < length {
    is_chosen = pattern.run > 0 and rng.below(pattern.rarity) == 0
    numbers.grow_by(max(1, pattern.run), if is_chosen { -1.0 } else { 1.0 })
  }

  machine.write_floats("xs", [], numbers[..length])
  machine.run([perform("sweep", [xs.as_writable(), variable("others").as_resizable()])])
  numbers[..length].count(number => number < 0.0)
}

// A sine takes about a third as long in a batch as it does in the interpreter, and the cores share
// the batches. So a loop that does no more than this for each sine and each pass has lost little.
const fair_steps = 10

// What a loop may waste on finding out that its data has changed, which takes about a millisecond.
const spare_steps = 1_000_000

test "no loop does far more than it needs to, wherever its costly part is and whatever came before" {
  set_time_limit(120s)
  var machine = with_sweep(each(Shape.all), each(false, true))
  for pattern in patterns {
    for is_after_busy_sweep in [false, true] {
      if is_after_busy_sweep { _ = sweep(edit machine, all_negative) }
      before = lane_steps_of(machine)
      needed = sweep(edit machine, pattern) * sine_count + length
      expect lane_steps_of(machine) - before <= fair_steps * needed + spare_steps
    }
  }
}

test "a loop gains again once its costly part is reached by most passes" {
  set_time_limit(120s)

  // This shape never gains, whatever its data. Its passes all share one costly part, which a batch
  // works out in all 64 lanes, and that takes longer than interpreting the loop's ten passes.
  shape = each(Shape.all.filter(kind => kind != :same_for_short_loop))
  is_written_out = each(false, true)
  var machine = with_sweep(shape, is_written_out)
  for pattern in [all_negative, Pattern { run: 3, rarity: 100 }] {
    _ = sweep(edit machine, pattern)
  }

  before = fast_passes(machine)
  _ = sweep(edit machine, all_negative)
  expect fast_passes(machine) - before > length * 9 / 10
}

// A negative item needs 7 of the 20 steps, and a positive one needs 1. Finding that out takes as
// long as the steps themselves.
fn with_solver(tuning: Tuning, per_loop: Int) -> Machine {
  var machine = tuned_machine(tuning, Limits {})
  machine.add_array("xs", :float, length)
  machine.add_array("others", :float, 0)
  step = [assign(item, call("sin", [item])), when(float(-0.55).less(item), [:break])]
  start = variable("loop").multiply(int(per_loop))
  machine.define(Function {
    name: "sweep",
    parameters: [writable("xs", array(:float)), resizable("others", array(:float))],
    body: [
      for_range("loop", int(0), int(length / per_loop), [
        for_range("i", start, start.add(int(per_loop)), [for_range("k", int(0), int(20), step)]),
      ]),
    ],
  })

  machine
}

test "a loop whose conditions are themselves costly keeps its gain, or stops if it has none" {
  set_time_limit(120s)
  per_loop = each(50, 2000, length)
  var machine = with_solver(Tuning {}, per_loop), unchecked = with_solver(eager, per_loop)
  _ = (sweep(edit machine, all_negative), sweep(edit unchecked, all_negative))
  (passes, steps) = (fast_passes(machine), lane_steps_of(machine))
  _ = sweep(edit machine, all_negative)
  expect fast_passes(machine) - passes > length * 9 / 10
  expect lane_steps_of(machine) - steps < lane_steps_of(unchecked) * 11 / 10

  for _ in 0..2 { _ = sweep(edit machine, patterns[0]) }
  before = fast_passes(machine)
  _ = sweep(edit machine, patterns[0])
  expect fast_passes(machine) - before < length / 10
}

test "a loop that keeps starting and stopping leaves what the interpreter does" {
  set_time_limit(120s)
  (shape, is_written_out) = (each(Shape.all), each(false, true))
  var fast = with_sweep(shape, is_written_out)
  var slow = with_sweep(shape, is_written_out, interpreted)
  for pattern in [Pattern { run: 2000, rarity: 2 }, Pattern { run: 100, rarity: 10 }] {
    _ = (sweep(edit fast, pattern), sweep(edit slow, pattern))
    for name in ["xs", "others"] {
      expect fast.read_floats(name, []) == slow.read_floats(name, [])
    }
  }

  expect fast_passes(fast) > 0
}

test "a merge that ends at once doesn't keep working out costly keys for a batch of items" {
  set_time_limit(120s)
  var machine = machine_where(1000, at => at == 0)
  machine.add_array("merged", :float, 1000)
  machine.define(Function {
    name: "key",
    parameters: [read_only("x", :float)],
    result: :float,
    body: [declare("y", variable("x")), sines(y, sine_count), return_value(y)],
  })

  (a, b, merges) = (variable("a"), variable("b"), 10_000)
  [from_first, from_second] = [a, b].map(side => {
    [assign(variable("merged").at(i), xs.at(side)), assign(side, side.add(int(1)))]
  }) else panic("there are two")

  machine.define(Function {
    name: "merge",
    parameters: [read_only("xs", array(:float)), writable("merged", array(:float))],
    body: [
      declare("a", int(1)),
      declare("b", int(0)),
      declare("i", int(0)),
      while_true(both(a.less(xs.length()), b.less(int(1))), [
        when(call("key", [xs.at(a)]).less(call("key", [xs.at(b)])), from_first, from_second),
        assign(i, i.add(int(1))),
      ]),
    ],
  })

  merge = perform("merge", [xs, variable("merged").as_writable()])
  machine.run([for_range("i", int(0), int(merges), [merge])])
  expect tally_of(machine).merged > 0
  expect lane_steps_of(machine) <= fair_steps * merges * 2 * sine_count
}

// Each script's own loops are planned afresh. Each step of a plan allocates, so the bytes stand for
// its time as well.
test "a short sweep doesn't take longer to plan for a costly part that it never reaches" {
  var machine = machine_where(each(5000, 20_000), _ => false)
  [cheap, dear] = [10, 1000].map(count => {
    script = [each_item([when(is_negative(item), [sines(item, count)])])]
    sim.bytes_allocated(() => { machine.run(script) })
  }) else panic("there are two")

  expect dear <= 2 * cheap
}
