// Large calls may be made ahead of their turn, and a script mustn't be able to tell.

import random
import unboxed { Limits }
import unboxed/errors { Fault }
import unboxed/script {
  Function, Statement, array, assign, call, declare, declare_array, for_range, int, perform,
  read_only, return_value, swap_places, variable, when, while_true, writable,
}
import ../demo/algorithms { define_algorithms }
import ../src/tunings { Tuning, interpreted, replays_of, with_helpers }
import ./fixtures { new_machine }

const xs = variable("xs")
const items = variable("items")
const spare = variable("spare")
const i = variable("i")
const n = variable("n")

// Returns all that the host can see after a script, and how many calls were replayed.
fn outcome(tuning: Tuning, limits: Limits, body: [Statement], script: [Statement]) -> (Text, Int) {
  var machine = new_machine(limits, tuning), rng = random.new(1)
  define_algorithms(edit machine)
  machine.define(Function {
    name: "work",
    parameters: [
      writable("items", array(:int)),
      writable("spare", array(:int)),
      read_only("xs", array(:int)),
      read_only("n", :int),
    ],
    result: :int,
    body: body + [return_value(items.at(int(1)))],
  })

  for (name, length) in [("spare", 100), ("xs", 200)] {
    machine.add_array(name, :int, length)
    machine.write_ints(name, [], List.filled_by(length, _ => rng.below(1000)))
  }

  ending = "{machine.run(script) else :bool(true)}" catch Fault(fault) { "{fault}" }
  (
    "{ending} {machine.read_ints("xs", [])} {machine.read_ints("spare", [])} {machine.layout_count()}",
    replays_of(machine),
  )
}

// Returns how many calls were replayed.
fn compare(body: [Statement], script: [Statement], limits: Limits = Limits {}) -> Int {
  (found, replays) = outcome(with_helpers, limits, body, script)
  expect found == outcome(interpreted, limits, body, script).0
  replays
}

// Calls `work` on slices of 10 items that start `step` apart, and adds up its results.
fn on_slices(step: Int, afterward: [Statement] = []) -> List<Statement> {
  (start, total) = (n.multiply(int(step)), variable("total"))
  arguments = [
    xs.slice(start, start.add(int(10))).as_writable(),
    spare.as_writable(),
    xs.slice(int(190), int(200)),
    n,
  ]
  [
    declare("total", int(0)),
    for_range(
      "n",
      int(0),
      int(16),
      [assign(total, total.add(call("work", arguments)))] + afterward,
    ),
    return_value(total),
  ]
}

fn pieces() -> List<Statement> {
  (first, length) = (items.at(int(0)), items.length())
  [
    assign(spare.slice(int(0), length), items),
    assign(items, spare.slice(int(0), length)),
    for_range("i", int(0), n, [assign(spare.at(i), first.add(i))]),
    for_range("i", int(0), length, [assign(items.at(i), items.at(i).add(spare.at(i)))]),
    for_range("i", int(0), length, [when(int(3).less(i), [assign(items.at(i), spare.at(n))])]),
    for_range("i", int(0), length, [assign(items.at(i), items.at(i).add(xs.at(i)))]),
    swap_places(spare.at(n), first),
    assign(first, first.divide(n.subtract(int(13)))),
    perform("merge_sort", [items.as_writable(), spare.as_writable()]),
    perform("sort", [items.as_writable()]),
  ]
}

test "most of a sort is done by helpers, and it leaves the same words in its spare room" {
  expect compare([], [perform("merge_sort", [xs.as_writable(), spare.as_writable()])]) >= 8
}

test "calls do what they would have, whatever they do with the array that they share" {
  set_time_limit(120s)
  var replays = 0
  for first in pieces() {
    for second in pieces() { replays += compare([first, second], on_slices(10)) }
  }

  expect replays > 300
}

test "calls on slices that overlap do what they would have" {
  _ = compare([each(pieces())], on_slices(each(0, 5, 9)))
}

test "a call is made again if its items have changed since it was guessed" {
  change =
    when(int(3000).less(variable("total")), [assign(xs.at(n.multiply(int(10)).add(int(11))), n)])
  expect compare([], on_slices(10, [change])) > 0
}

test "a guessed call that would never end doesn't hold up a fault that comes before it" {
  body = [
    while_true(n.equal(int(15)), []),
    assign(items.at(int(0)), int(1).divide(n.subtract(int(14)))),
  ]
  expect compare(body, on_slices(10)) > 0
}

test "a helper's calls are held to the machine's limits" {
  limits =
    each(Limits { max_call_depth: 12 }, Limits { max_words: 400 }, Limits { max_words: 5000 })
  deeper = call("work", [items.as_writable(), spare.as_writable(), xs, n.subtract(int(1))])
  body = [
    declare_array("room", :int, each(int(0), n.multiply(n).multiply(n))),
    when(int(0).less(n), [return_value(deeper)]),
    assign(items.at(int(0)), int(-1)),
  ]
  _ = compare(body, on_slices(10), limits)
}
