// A merge is run without the interpreter, and has to do just what that would, however it's written
// and wherever its three runs lie.

import random
import unboxed { Machine }
import unboxed/script {
  Expr, Function, Statement, Type, assign, both, call, declare, declare_array, either, float,
  for_range, int, make, opposite, perform, read_only, return_value, variable, vector, when,
  while_true,
}
import ../demo/algorithms { define_algorithms }
import ../src/tunings { Tuning, eager, on_cores, tally_of }
import ./comparison { Outcome, compare_with_interpreter, no_result, outcome_of }
import ./fixtures { new_machine }
import ./snippets { advance }

const xs = variable("xs")
const a = variable("a")
const b = variable("b")
const to = variable("to")
const length = 400

type Spelling = until_one_ends | counted | through_a_local

// A type of item, and a test of whether `a` comes first.
fn orders() -> List<(Type, Expr)> {
  center = variable("center")
  (from_a, from_b) = (a.subtract(center), b.subtract(center))
  [Type.int, Type.float].flat_map(type => {
    [a.less(b), b.less(a), a.at_most(b), b.at_most(a), opposite(b.less(a))].map(
      test => (type, test)
    )
  })
    + [2, 3, 4, 5, 6, 7, 8, 11].map(size => {
      (vector(:float, u32(size)), from_a.dot(from_a).sqrt().less(from_b.dot(from_b).sqrt()))
    })
    + [(vector(:int, 2), a.at(int(1)).less(b.at(int(0)))), (Type.float, a.less(b.add(float(1.0))))]
}

fn merge_loop(spelling: Spelling, a_end: Expr, b_end: Expr, center: Expr) -> List<Statement> {
  is_a = call("is_first", [xs.at(a), xs.at(b), center])
  (has_a, has_b) = (a.less(a_end), b.less(b_end))
  match spelling {
    :until_one_ends => [
      while_true(both(has_a, has_b), [when(is_a, move(a, to), move(b, to)), advance(to)]),
    ]
    :counted => {
      place = to.add(variable("n"))
      count = a_end.subtract(a).add(b_end.subtract(b))
      [
        for_range("n", int(0), count, [
          when(both(has_a, either(b_end.at_most(b), is_a)), move(a, place), move(b, place)),
        ]),
      ]
    }
    :through_a_local => [
      while_true(opposite(a.equal(a_end)), [
        declare("next", xs.at(b)),
        when(is_a, [assign(variable("next"), xs.at(a)), advance(a)], [advance(b)]),
        advance(to),
        assign(xs.at(to.subtract(int(1))), variable("next")),
        when(b.equal(b_end), [:break]),
      ]),
    ]
  }
}

fn move(from: Expr, place: Expr) -> List<Statement> {
  [assign(xs.at(place), xs.at(from)), advance(from)]
}

// Where each run starts, how long the two that are read are, and the item that comparisons are
// given.
data Runs { a: u8, b: u8, to: u8, a_size: u8, b_size: u8, center: u8 }

fn outcome(tuning: Tuning, spelling: Spelling, order: (Type, Expr), runs: Runs) -> Outcome {
  var machine = new_machine(tuning: tuning)
  (item, test) = order
  parameters = ["a", "b", "center"].map(name => read_only(name, item))
  machine.define(Function {
    name: "is_first",
    parameters,
    result: :bool,
    body: [return_value(test)],
  })

  fill(edit machine, item)
  starts = [declare("a", int(runs.a)), declare("b", int(runs.b)), declare("to", int(runs.to))]
  (a_end, b_end) = (int(Int(runs.a) + runs.a_size), int(Int(runs.b) + runs.b_size))
  script = starts.list()
    + merge_loop(spelling, a_end, b_end, xs.at(int(runs.center)))
    + [return_value(make(vector(:int, 3), [a, b, to]))]
  outcome_of(edit machine, script, ["xs"])
}

// Returns how many passes were merged.
fn compare(tuning: Tuning, spelling: Spelling, order: (Type, Expr), runs: Runs) -> ignorable Int {
  tally = compare_with_interpreter(tuning, tried => outcome(tried, spelling, order, runs)).tally
  tally.merged + tally.merged_on_cores
}

fn fill(edit machine: Machine, item: Type) {
  var rng = random.new(1)
  machine.add_array("xs", item, length)
  if item == :int or item == vector(:int, 2) {
    choices = [Int.min_value(), -2, -1, 0, 1, 2, Int.max_value()]
    machine.write_ints("xs", [], List.filled_by(machine.words_in_use(), at => {
      if rng.below(40) == 0 { choices[rng.below(7)] } else { at % 100 / 2 - rng.below(9) }
    }))
  } else {
    choices = [F64.nan(), -F64.infinity(), F64.infinity(), -0.0]
    machine.write_floats("xs", [], List.filled_by(machine.words_in_use(), at => {
      if rng.below(40) == 0 { choices[rng.below(4)] } else { F64(at % 100 / 8 - rng.below(9)) }
    }))
  }
}

test "each way of writing a merge is recognized, for each kind of comparison" {
  (spelling, order) = (each(Spelling.all), each(orders()))
  runs = Runs { a: 1, b: 100, to: 200, a_size: 99, b_size: 100, center: 0 }
  expect compare(each(eager, on_cores), spelling, order, runs) > 90
}

test "a merge whose runs overlap, or run off the end, does what the interpreter does" {
  set_time_limit(120s)
  var rng = random.new(1)
  tuning = each(eager, on_cores)
  for order in orders() {
    for _ in 0..60 {
      [a_start, b_start, start, a_size, b_size, center] =
        List.filled_by(6, _ => u8(rng.below(256))) else panic("there are six")
      runs = Runs { a: a_start, b: b_start, to: start, a_size, b_size, center }
      spelling = Spelling.all[rng.below(3)]
      compare(tuning, spelling, order, runs)
    }
  }
}

test "a generated merge does what the interpreter does" (
  spelling: Spelling,
  choice: u8,
  runs: Runs,
) {
  tuning = each(eager, on_cores)
  order = orders()[choice % orders().size]
  compare(tuning, spelling, order, runs)
}

test "a merge of sorted sides is mostly shared among the cores, ties and all" {
  var machine = new_machine(tuning: Tuning { ..on_cores, parts: 3 }), rng = random.new(1)
  numbers = List.filled_by(2000, _ => rng.below(100))
  define_algorithms(edit machine)
  machine.add_array("xs", :int, numbers.size)
  machine.write_ints("xs", [], numbers)
  machine.run([perform("sort", [xs.as_writable()])])
  expect machine.read_ints("xs", []) == numbers.sorted()
  expect tally_of(machine).merged_on_cores > 2 * tally_of(machine).merged
}

test "a loop that also divides, or that looks beyond its next item, isn't taken for a merge" {
  pass = each<List<Statement>>(
    [
      declare("unused", int(1).divide(a.subtract(int(20)))),
      when(xs.at(a).less(xs.at(b)), move(a, to), move(b, to)),
    ],
    [when(xs.at(a.add(int(199))).less(xs.at(b)), move(a, to), move(b, to))],
  )

  script = [
    declare("a", int(0)),
    declare("b", int(100)),
    declare("to", int(200)),
    while_true(both(a.less(int(100)), b.less(int(200))), pass + [advance(to)]),
  ]

  found = compare_with_interpreter(eager, tuning => outcome_on_items(tuning, :int, script))
  expect found.tally.merged == 0
}

fn outcome_on_items(tuning: Tuning, item: Type, script: [Statement]) -> Outcome {
  var machine = new_machine(tuning: tuning)
  fill(edit machine, item)
  outcome_of(edit machine, script, ["xs"])
}

test "a merge may index a local by a variable to compare, and may end at the last word of memory" {
  (row, ys, one) = (variable("row"), variable("ys"), variable("one"))
  (key, is_merged) = each((call("key", [xs.at(a), one]), false), (xs.at(a), true))
  var machine = new_machine(tuning: each(eager, on_cores))
  machine.define(Function {
    name: "key",
    parameters: [read_only("a", :int), read_only("one", :int)],
    result: :int,
    body: [declare("row", make(vector(:int, 2), [int(-1), a])), return_value(row.at(one))],
  })

  machine.add_array("xs", :int, 100)
  machine.add_array("merged", :int, 150)
  machine.write_ints("xs", [], List.filled_by(100, at => 2 * at))
  place = variable("merged").at(to)
  machine.run(
    ["a", "b", "to"].map(name => declare(name, int(0))) + [
      declare("one", int(1)),
      declare_array("ys", :int, int(50)),
      for_range("b", int(0), ys.length(), [assign(ys.at(b), b.add(b).add(one))]),
      while_true(both(a.less(xs.length()), b.less(ys.length())), [
        when(
          key.less(ys.at(b)),
          [assign(place, xs.at(a)), advance(a)],
          [assign(place, ys.at(b)), advance(b)],
        ),
        advance(to),
      ]),
    ]
  )

  expect machine.read_ints("merged", []) == List.filled_by(100, at => at) + List.filled(50, 0)
  expect (tally_of(machine).merged + tally_of(machine).merged_on_cores > 0) == is_merged
}

test "a loop that's only nearly a merge does what the interpreter does" {
  is_a = xs.at(a).at(int(0)).less(xs.at(b).at(int(0)))
  doubled = make(vector(:int, 2), [xs.at(a).at(int(0)), xs.at(a).at(int(0))])
  (take_a, take_b) = (move(a, to), move(b, to))
  pass = each<List<Statement>>(
    [when(is_a, take_a, take_b)],
    [when(is_a, take_a + [advance(a)], take_b)],
    [when(is_a, [declare("unused", xs.at(a)), assign(xs.at(to), doubled), advance(a)], take_b)],
    [when(is_a, take_a, move(b, b))],
    [when(is_a, take_a, take_b), when(b.subtract(a).equal(int(152)), [:break])],
    [when(is_a, take_a, take_b), when(int(700).less(a.add(b).add(b)), [:break])],
  )

  script = [
    declare("a", int(100)),
    declare("b", int(250)),
    declare("to", int(each(0, 70, 190))),
    while_true(both(a.less(int(180)), b.less(int(330))), pass + [advance(to)]),
  ]

  found = compare_with_interpreter(each(eager, on_cores), tuning => {
    outcome_on_items(tuning, vector(:int, 2), script)
  })

  expect found.ending == no_result
}
