// Large calls may be made ahead of their turn, and a script mustn't be able to tell.

import random
import unboxed { Limits }
import unboxed/script {
  Expr, Function, Statement, array, assign, both, call, declare, declare_array, for_range, int,
  perform, read_only, return_value, swap_places, variable, vector, when, while_true, writable, zero,
  make,
}
import ../demo/algorithms { define_algorithms }
import ../src/tunings { Tuning, with_helpers }
import ./comparison { Outcome, compare_with_interpreter, outcome_of }
import ./fixtures { new_machine }

const xs = variable("xs")
const items = variable("items")
const spare = variable("spare")
const i = variable("i")
const n = variable("n")

// This is too large for a helper's stack.
const ballast = declare("ballast", zero(vector(:int, 130)))

const first_two = Function {
  name: "first_two",
  parameters: [writable("items", array(:int))],
  result: vector(:int, 2),
  body: [return_value(make(vector(:int, 2), [items.at(int(0)), items.at(int(1))]))],
}

// Calls `first_two` on the ten items from `i`, once it's `n` calls deep.
const descend = Function {
  name: "descend",
  parameters: [writable("xs", array(:int)), read_only("i", :int), read_only("n", :int)],
  body: [
    when(
      n.equal(int(0)),
      [perform("first_two", [xs.slice(i, i.add(int(10))).as_writable()])],
      [perform("descend", [xs.as_writable(), i, n.subtract(int(1))])],
    ),
  ],
}

// Runs a script on a machine whose function `work` has this body.
fn outcome(tuning: Tuning, limits: Limits, body: [Statement], script: [Statement]) -> Outcome {
  var machine = new_machine(limits, tuning), rng = random.new(1)
  define_algorithms(edit machine)
  machine.define_all([first_two, descend, Function { name: "large_frame", body: [ballast] }])
  machine.define(Function {
    name: "work",
    parameters: [
      writable("items", array(:int)),
      writable("spare", array(:int)),
      read_only("xs", array(:int)),
      read_only("n", :int),
    ],
    result: :int,
    body: body + [return_value(items.at(int(1)))],
  })

  for (name, length) in [("spare", 100), ("xs", 200)] {
    machine.add_array(name, :int, length)
    machine.write_ints(name, [], List.filled_by(length, _ => rng.below(1000)))
  }

  outcome_of(edit machine, script, ["xs", "spare"])
}

// Returns how many calls were replayed.
fn compare(
  body: [Statement],
  script: [Statement],
  limits: Limits = Limits {},
  tuning: Tuning = with_helpers,
) -> Int {
  compare_with_interpreter(tuning, tried => outcome(tried, limits, body, script)).replays
}

// Calls `work` on slices of 10 items that start `step` apart, and adds up its results.
fn on_slices(step: Int, afterward: [Statement] = []) -> List<Statement> {
  (start, total) = (n.multiply(int(step)), variable("total"))
  arguments = [
    xs.slice(start, start.add(int(10))).as_writable(),
    spare.as_writable(),
    xs.slice(int(190), int(200)),
    n,
  ]
  [
    declare("total", int(0)),
    for_range(
      "n",
      int(0),
      int(16),
      [assign(total, total.add(call("work", arguments)))] + afterward,
    ),
    return_value(total),
  ]
}

fn pieces() -> List<Statement> {
  (first, length) = (items.at(int(0)), items.length())
  [
    assign(spare.slice(int(0), length), items),
    assign(items, spare.slice(int(0), length)),
    for_range("i", int(0), n, [assign(spare.at(i), first.add(i))]),
    for_range("i", int(0), length, [assign(items.at(i), items.at(i).add(spare.at(i)))]),
    for_range("i", int(0), length, [when(int(3).less(i), [assign(items.at(i), spare.at(n))])]),
    for_range("i", int(0), length, [assign(items.at(i), items.at(i).add(xs.at(i)))]),
    swap_places(spare.at(n), first),
    assign(first, first.divide(n.subtract(int(13)))),
    perform("merge_sort", [items.as_writable(), spare.as_writable()]),
    perform("sort", [items.as_writable()]),
  ]
}

test "most of a sort is done by helpers, and it leaves the same words in its spare room" {
  expect compare([], [perform("merge_sort", [xs.as_writable(), spare.as_writable()])]) >= 8
}

test "calls do what they would have, whatever they do with the array that they share" {
  set_time_limit(120s)
  var replays = 0
  for first in pieces() {
    for second in pieces() { replays += compare([first, second], on_slices(10)) }
  }

  expect replays > 300
}

test "calls on slices that overlap do what they would have" {
  _ = compare([each(pieces())], on_slices(each(0, 5, 9)))
}

test "a call is made again if its items have changed since it was guessed" {
  change =
    when(int(3000).less(variable("total")), [assign(xs.at(n.multiply(int(10)).add(int(11))), n)])
  expect compare([], on_slices(10, [change])) > 0
}

test "a guessed call that would never end doesn't hold up a fault that comes before it" {
  body = [
    while_true(n.equal(int(15)), []),
    assign(items.at(int(0)), int(1).divide(n.subtract(int(14)))),
  ]
  expect compare(body, on_slices(10)) > 0
}

test "a guessed call that would never end is given up, though it has hundreds of variables" {
  passes = n.divide(int(15)).multiply(int(1 << 60))
  body = List.filled(250, declare("unused", n)) + [
    for_range("i", int(0), passes, []),
    assign(items.at(int(0)), int(1).divide(n.subtract(int(14)))),
  ]

  _ = compare(body, on_slices(10), tuning: Tuning { ..with_helpers, max_call_words: 256 })
}

test "a helper's calls are held to the machine's limits" {
  limits =
    each(Limits { max_call_depth: 12 }, Limits { max_words: 400 }, Limits { max_words: 5000 })
  deeper = call("work", [items.as_writable(), spare.as_writable(), xs, n.subtract(int(1))])
  body = [
    declare_array("room", :int, each(int(0), n.multiply(n).multiply(n))),
    when(int(0).less(n), [return_value(deeper)]),
    assign(items.at(int(0)), int(-1)),
  ]
  _ = compare(body, on_slices(10), limits)
}

test "a frame that's too large for a helper doesn't spill into its copies" {
  body = [each(ballast, perform("large_frame", [])), assign(items.at(int(0)), n)]
  expect compare(body, on_slices(10)) == 0
}

test "a local array that's too large for a helper doesn't spill into its copies" {
  body = [declare_array("room", :int, int(each(90..130))), assign(items.at(int(0)), n)]
  _ = compare(body, on_slices(10))
}

test "a vector that an early call returns reaches its caller" {
  results = List.filled_by(12, at => {
    call("first_two", [xs.slice(int(10 * at), int(10 * at + 10)).as_writable()])
  })

  expect compare([], [return_value(make(vector(vector(:int, 2), 12), results))]) > 4
}

test "a guessed call's result may lie in a frame that there's no memory for yet" {
  calls = List.filled_by(8, at => {
    perform("descend", [xs.as_writable(), int(10 * at), int(1 + 5 * at)])
  })

  _ = compare([], calls)
}

test "a helper's merge doesn't compare by a word of scratch that it hasn't written" {
  (a, b) = (variable("a"), variable("b"))
  [take_a, take_b] = [a, b].map(side => {
    [assign(spare.at(a.add(b).subtract(int(5))), items.at(side)), assign(side, side.add(int(1)))]
  }) else panic("there are two")

  is_a = items.at(a).to_float().less(items.at(b).to_float().add(spare.at(int(99)).to_float()))
  body = [
    assign(spare.slice(int(0), int(10)), items),
    declare("a", int(0)),
    declare("b", int(5)),
    while_true(both(a.less(int(5)), b.less(int(10))), [when(is_a, take_a, take_b)]),
  ]

  expect compare(body, on_slices(10)) == 0
}

// Makes 40 calls that are large by the real thresholds. Each is given an `n` of 1, which is read
// from memory, and so is 0 in a guess.
fn run_misguessed(body: [Statement], setting: Expr) -> List<Int> {
  var machine = new_machine()
  (size, start) = (int(1 << 14), i.multiply(int(1 << 14)))
  machine.define_all([
    Function {
      name: "first",
      parameters: [read_only("items", array(:int))],
      result: :int,
      body: [return_value(items.at(int(0)))],
    },
    Function {
      name: "work",
      parameters: [writable("items", array(:int)), read_only("n", :int)],
      result: :int,
      body: body + [assign(items.at(int(0)), n), return_value(items.at(int(0)))],
    },
  ])

  machine.add_array("xs", :int, 40 << 14)
  machine.add_array("settings", :int, 1)
  machine.write_ints("settings", [], [1])
  own = xs.slice(start, start.add(size)).as_writable()
  machine.run([
    declare("n", int(1)),
    for_range("i", int(0), int(40), [assign(n, call("work", [own, setting]))]),
  ])

  machine.read_ints("xs", [])
}

test "a step that's guessed to be 0 doesn't hold up a short script" {
  strides = while_true(i.less(items.length()), [assign(items.at(i), n), assign(i, i.add(n))])
  setting = call("first", [variable("settings")])
  expect run_misguessed([declare("i", int(0)), strides], setting).sum() == 40 << 14
}

test "a short script stays short, whatever work its wrongly guessed calls would do" {
  again = perform("work", [items.as_writable(), n.subtract(int(1))])
  endless = each(
    for_range("i", int(0), int(1 << 60), []),
    when(int(-100).less(n), [again, again]),
    while_true(:bool(true), [assign(items, items)]),
    while_true(:bool(true), [declare_array("room", :int, int(1000))]),
    while_true(:bool(true), [for_range("i", int(0), items.length(), [assign(items.at(i), i)])]),
  )

  setting = each(n, call("first", [variable("settings")]))
  expect run_misguessed([when(n.less(int(1)), [endless])], setting).sum() == 40
}
