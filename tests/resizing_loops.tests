// The faster ways to run a script, on arrays that are resized.

import random
import sim
import unboxed { Machine }
import unboxed/script {
  Expr, Function, Statement, append, array, assign, declare, declare_array, for_range, insert,
  insert_run, int, make, perform, read_only, remove_item, resizable, set_length, variable, vector,
  when, while_true, writable,
}
import ../demo/algorithms { define_algorithms }
import ../src/tunings { Tuning, eager, interpreted, on_cores, replays_of, tally_of, with_helpers }
import ./comparison { Outcome, compare_with_interpreter, no_result, outcome_of }
import ./dice { Dice }
import ./fixtures { new_machine }
import ./snippets { each_item }

const xs = variable("xs")
const ys = variable("ys")
const i = variable("i")
const item = xs.at(i)
const increase = assign(item, item.add(int(1)))
const on_resizable = perform("work", [xs.as_resizable()])

// `work` has this body, and `step` adds 1 to an item, and then appends it if it's negative.
fn machine_for(tuning: Tuning, numbers: [Int], body: [Statement] = []) -> Machine {
  var machine = new_machine(tuning: tuning)
  define_algorithms(edit machine)
  machine.define_all([
    Function {
      name: "step",
      parameters: [resizable("xs", array(:int)), read_only("i", :int)],
      body: [increase, when(item.less(int(0)), [append(xs, item)])],
    },
    Function { name: "work", parameters: [resizable("xs", array(:int))], body },
  ])

  machine.add_array("xs", :int, numbers.size, room: numbers.size * 9 / 8)
  machine.write_ints("xs", [], numbers)
  machine
}

test "a busy loop that resizes nothing is run side by side, even if it might have" {
  body = [
    append(xs, int(0)),
    each_item(
      each<List<Statement>>(
        [increase],
        [increase, when(item.less(int(0)), [remove_item(xs, i)])],
        [increase, when(item.less(int(0)), [insert(xs, i, i), insert_run(xs, i, xs)])],
        [perform("step", [xs.as_resizable(), i])],
      )
    ),
  ].list()

  var machine = machine_for(Tuning {}, List.filled(20_000, 0), body)
  machine.run(each(body, [on_resizable]))
  expect machine.read_ints("xs", []) == List.filled(20_001, 1)
  expect tally_of(machine).batched > 15_000
}

test "a resizable array is spread over the cores and sorted as any other is" {
  var rng = random.new(1)
  numbers = List.filled_by(200, _ => rng.below(1000))
  body = [each_item([increase]), perform("sort", [xs.as_writable()])].list()
  tuning = each(on_cores, with_helpers)
  var fixed = machine_for(tuning, numbers + [5])
  var resized = machine_for(tuning, numbers, [append(xs, int(5))] + body)
  fixed.run(body)
  resized.run([on_resizable])
  expect resized.read_ints("xs", []) == fixed.read_ints("xs", [])
  expect (tally_of(resized), replays_of(resized)) == (tally_of(fixed), replays_of(fixed))
}

// At each step, the script resizes arrays and then adds each of "ys" to each of "xs".
fn after_steps(tuning: Tuning, steps: Int, resizes: [Statement]) -> Machine {
  var machine = machine_for(tuning, List.filled(1000, 1))
  machine.add_array("ys", :int, 0, room: 100)
  inner = for_range("j", int(0), ys.length(), [assign(item, item.add(ys.at(variable("j"))))])
  machine.run([
    append(ys, int(7)),
    for_range("i", int(0), int(steps), resizes + [each_item([inner])]),
  ])
  machine
}

test "a loop over a short array is unrolled, whichever length the script has given it" {
  (steps, resizes) = each<(Int, List<Statement>)>(
    (1, []),
    (40, [append(xs, i)]),
    (10, [append(ys, i), remove_item(xs, i)]),
    (10, [set_length(ys, i.add(int(1)).remainder(int(3)))]),
  )

  fast = after_steps(eager, steps, resizes)
  expect fast.read_ints("xs", []) == after_steps(interpreted, steps, resizes).read_ints("xs", [])
  expect tally_of(fast).batched > steps * 950
}

test "a loop isn't planned again for ever, though a length keeps changing" {
  resizes = [set_length(ys, i.remainder(int(2)).add(int(1)))].list()
  costs =
    [40, 80].map(steps => sim.bytes_allocated(() => { _ = after_steps(eager, steps, resizes) }))
  expect costs[0] == costs[1]
  expect after_steps(eager, 40, resizes).read_ints("xs", []) == List.filled(1000, 1 + 40 * 7)
}

// Runs a loop in which an item that's negative leads to a resize.
fn outcome(tuning: Tuning, seed: u32) -> Outcome {
  var dice = Dice.new(seed)
  rarity = dice.pick([3, 30, 300])
  numbers = List.filled_by(300, _ => if dice.chance(rarity) { -5 } else { dice.below(99) })
  last = xs.length().subtract(int(1))
  resizes: List<Statement> = [
    append(xs, i),
    remove_item(xs, i),
    remove_item(xs, int(0)),
    set_length(xs, last),
    set_length(xs, last.add(int(3))),
    perform("step", [xs.as_resizable(), i]),
    insert(xs, i.add(int(1)), i),
    insert(xs, int(0), xs.at(last)),
    insert_run(xs, i, make(vector(:int, 2), [i, item])),
  ]

  pieces: List<Statement> = [
    increase,
    assign(item, item.add(xs.length())),
    assign(xs.at(last), xs.at(last).add(item)),
    assign(item, xs.at(int(290)).subtract(item)),
    for_range("j", int(296), xs.length(), [increase]),
    resizes[5],
  ]

  var pass = List.filled_by(dice.below(3), _ => dice.pick(pieces))
  pass.insert(dice.below(pass.size + 1), when(item.less(int(0)), [dice.pick(resizes)]))
  body: List<Statement> = if dice.chance(2) {
    [each_item(pass)]
  } else {
    [declare("i", int(0)), while_true(i.less(xs.length()), pass + [assign(i, i.add(int(1)))])]
  }

  var machine = machine_for(tuning, numbers, body)
  outcome_of(edit machine, if dice.chance(2) { body } else { [on_resizable] }, ["xs"])
}

test "a loop that resizes now and then does what the interpreter does" (seed: u32) {
  compare_with_interpreter(each(eager, on_cores), tuning => outcome(tuning, seed))
}

test "many of those loops are mostly run side by side" {
  tallies = List.filled_by(200, seed => outcome(eager, u32(seed)).tally)
  expect tallies.count(tally => tally.batched > 150) > 50
}

test "large calls that resize their own arrays are made early, between resizes of the host's" {
  (own, start) = (variable("own"), i.multiply(int(10)))
  shift = Function {
    name: "shift",
    parameters: [writable("xs", array(:int))],
    body: [
      declare_array("own", :int, int(0), room: int(20)),
      each_item([append(own, item), perform("step", [own.as_resizable(), i])]),
      remove_item(own, int(0)),
      set_length(own, xs.length()),
      assign(xs, own),
    ],
  }

  between = each<List<Statement>>([], [append(xs, i)], [remove_item(xs, int(5))], [on_resizable])
  call = perform("shift", [xs.slice(start, start.add(int(10))).as_writable()])
  found = compare_with_interpreter(with_helpers, tuning => {
    var machine =
      machine_for(tuning, List.filled_by(200, at => at % 7 - 3), [set_length(xs, int(190))])
    machine.define(shift)
    outcome_of(edit machine, [for_range("i", int(0), int(16), [call] + between)], ["xs"])
  })

  expect found.ending == no_result
  expect found.replays > 0 or not between.is_empty()
}

test "a large call that inserts in its own array is made early, unless it reads what's shared" {
  (own, start) = (variable("own"), i.multiply(int(10)))
  (source, is_early) = each((own, true), (xs, true), (ys, false))
  mix = Function {
    name: "mix",
    parameters: [writable("xs", array(:int)), writable("ys", array(:int))],
    body: [
      declare_array("own", :int, int(0), room: int(20)),
      each_item([insert(own, int(0), item)]),
      insert_run(own, int(2), source.slice(int(1), int(5))),
      assign(xs, own.slice(int(0), int(10))),
      assign(ys, xs),
    ],
  }

  call = perform("mix", [xs.slice(start, start.add(int(10))).as_writable(), ys.as_writable()])
  found = compare_with_interpreter(with_helpers, tuning => {
    var machine = machine_for(tuning, List.filled_by(200, at => at))
    machine.add_array("ys", :int, 10)
    machine.define(mix)
    outcome_of(edit machine, [for_range("i", int(0), int(16), [call])], ["xs"])
  })

  expect found.ending == no_result
  expect (found.replays > 0) == is_early
}

test "a large call that resizes its argument is never made early" {
  var machine = machine_for(with_helpers, [], [append(xs, int(1))])
  names = ["a", "b", "c", "d", "e"]
  for name in names { machine.add_array(name, :int, 10, room: 12) }
  machine.run(names.map(name => perform("work", [variable(name).as_resizable()])))
  expect names.all(name => machine.read_ints(name, []) == List.filled(10, 0) + [1])
}

test "many resizes allocate no more than a few do" {
  count = variable("count")
  costs = [5000, 100_000].map(times => {
    var machine = machine_for(Tuning {}, List.filled(800_000, 1), [
      declare("count", xs.at(int(0))),
      for_range("i", int(0), count, [append(xs, i)]),
      for_range("i", int(0), count, [remove_item(xs, i.add(int(1)))]),
      set_length(xs, xs.length().add(count)),
      set_length(xs, xs.length().subtract(count)),
    ])

    machine.write_ints("xs", [], [times], end: 1)
    machine.run([on_resizable])
    sim.bytes_allocated(() => { machine.run([on_resizable]) })
  })

  expect costs[0] == costs[1]
}

test "many insertions, or long ones, allocate no more than a few short ones do" {
  count = variable("count")
  costs = [5000, 50_000].map(times => {
    var machine = machine_for(Tuning {}, List.filled(800_000, 1), [
      declare("count", xs.at(int(0))),
      for_range("i", int(0), count, [insert(xs, xs.length().subtract(int(3)), i)]),
      insert_run(xs, int(100), xs.slice(int(0), count)),
      set_length(xs, int(800_000)),
    ])

    machine.write_ints("xs", [], [times], end: 1)
    machine.run([on_resizable])
    sim.bytes_allocated(() => { machine.run([on_resizable]) })
  })

  expect costs[0] == costs[1]
}
