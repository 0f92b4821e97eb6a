// Runs loops with a costly part on millions of items and real threads, and logs how long each took
// beside the interpreter. Each has to leave the same numbers, and mustn't have done far more work.

import ../bench/stopwatch { Stopwatch }
import ../script {
  Function, Statement, declare, for_range, int, opposite, perform, variable, when, writable,
}
import ../src/tuning { Tuning, interpreted }
import ../tests/snippets { each_item, is_negative, sines }
import ../unboxed { Limits, Machine }

const xs = variable("xs")
const y = variable("y")
const item = xs.at(variable("i"))

// Its items are -1 where they pass `is_chosen`, and otherwise 1.
data Case {
  name: Text,
  length: Size = 2_000_000,
  is_chosen: fn(Int) -> Bool,
  repeats: Int = 10,
  pass: List<Statement>,
  // The sines that the interpreter works out each time.
  sine_count: Int,
}

data Mismatch { case: Text, what: Text }

fn main() {
  var watch = Stopwatch.new()
  for case in cases() {
    var fast = new_machine(Tuning {}, case)
    var slow = new_machine(interpreted, case)
    script = [for_range("repeat", int(0), int(case.repeats), [each_item(case.pass)])]
    watch.lap("load")
    fast.run(script)
    watch.lap(case.name)
    slow.run(script)
    watch.lap("{case.name}, interpreted")

    if fast.read_floats("xs", []) != slow.read_floats("xs", []) {
      fail Mismatch { case: case.name, what: "the numbers" }
    }

    if fast.lane_steps() > 2 * case.repeats * (case.sine_count + case.length) {
      fail Mismatch { case: case.name, what: "the work" }
    }
  }

  watch.report()
}

fn cases() -> List<Case> {
  in_branch = [when(is_negative(item), [sines(item, 500)])].list()
  rare = Case { name: "rare", is_chosen: is_rare(_), pass: in_branch, sine_count: 200 * 500 }
  [
    rare,
    Case {
      ..rare,
      name: "rare call",
      pass: [when(is_negative(item), [perform("step", [item.as_writable()])])],
    },
    Case {
      ..rare,
      name: "rare after continue",
      pass: [when(opposite(is_negative(item)), [:continue]), sines(item, 500)],
    },
    Case { ..rare, name: "clusters", is_chosen: is_in_cluster(_), sine_count: 10_000 * 500 },
    Case {
      name: "every item",
      is_chosen: is_any(_),
      pass: [when(is_negative(item), [sines(item, 10)])],
      sine_count: 2_000_000 * 10,
    },
    Case {
      name: "search",
      length: 1000,
      is_chosen: is_third(_),
      repeats: 20_000,
      pass: [declare("y", item), sines(y, 500), when(is_negative(y), [:break])],
      sine_count: 3 * 500,
    },
  ]
}

fn is_rare(at: Int) -> Bool { at % 10_000 == 0 }

fn is_in_cluster(at: Int) -> Bool { at % 1_000_000 < 5000 }

fn is_any(_at: Int) -> Bool { true }

fn is_third(at: Int) -> Bool { at == 2 }

fn new_machine(tuning: Tuning, case: Case) -> Machine {
  var machine = Machine.tuned(tuning, Limits {})
  machine.define(Function {
    name: "step",
    parameters: [writable("y", :float)],
    body: [sines(y, 500)],
  })

  machine.add_array("xs", :float, case.length)
  numbers = List.filled_by(case.length, at => if case.is_chosen(at) { -1.0 } else { 1.0 })
  machine.write_floats("xs", [], numbers)
  machine
}
