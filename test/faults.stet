// Runs scripts that fault or are refused while they're using real threads, which `stet test` never
// does. Each has to stop with the right fault, and leave just what the interpreter would have.

import random
import ../demo/algorithms { define_algorithms }
import ../errors { Fault }
import ../script {
  Expr, Function, Statement, array, assign, both, declare, float, for_range, int, perform,
  read_only, variable, when, while_true, writable,
}
import ../src/tuning { Tuning, interpreted }
import ../unboxed { Limits, Machine }

const length = 400_000
const slice_size = 20_000
const xs = variable("xs")
const ys = variable("ys")
const a = variable("a")
const b = variable("b")
const i = variable("i")

// How a script has to have used the cores before it stops.
type Way = spread_passes | merged_passes | early_calls

data Case { name: Text, script: List<Statement>, fault: Fault, way: Way }

data Mismatch { case: Text, what: Text }

fn main() {
  // The machines are kept, so each case also shows that they still work after the last one's fault.
  var fast = new_machine(Tuning {})
  var slow = new_machine(interpreted)
  for case in loop_cases() + call_cases() {
    fill(edit fast, case.way)
    fill(edit slow, case.way)
    before = count_of(fast, case.way)
    if fault_of(edit fast, case) != case.fault or fault_of(edit slow, case) != case.fault {
      fail Mismatch { case: case.name, what: "the fault" }
    }

    if count_of(fast, case.way) == before { fail Mismatch { case: case.name, what: case.way.name } }
    for name in ["xs", "ys"] {
      if fast.read_floats(name, []) != slow.read_floats(name, []) {
        fail Mismatch { case: case.name, what: name }
      }
    }
  }
}

fn loop_cases() -> List<Case> {
  half = length / 2
  [
    Case {
      name: "a loop runs off the end",
      script: [
        for_range("i", int(0), int(2 * length), [assign(xs.at(i), xs.at(i).add(i.to_float()))]),
      ],
      fault: Fault { function: "script", cause: :index_out_of_range(length, length) },
      way: :spread_passes,
    },
    Case {
      name: "a loop's two arguments meet",
      script: [
        for_range("i", int(0), int(length), [
          perform("double_first", [xs.at(i).as_writable(), xs.at(int(300_001)).as_writable()]),
        ]),
      ],
      fault: Fault { function: "script", cause: :overlapping_arguments(0, 1) },
      way: :spread_passes,
    },
    Case {
      name: "a merge runs out of room",
      script: [
        declare("a", int(0)),
        declare("b", int(half)),
        declare("i", int(half + 1)),
        while_true(both(a.less(int(half)), b.less(int(length))), [
          when(xs.at(a).less(xs.at(b)), take_next(a), take_next(b)),
          assign(i, i.add(int(1))),
        ]),
      ],
      fault: Fault { function: "script", cause: :index_out_of_range(length, length) },
      way: :merged_passes,
    },
  ]
}

fn take_next(side: Expr) -> List<Statement> {
  [assign(ys.at(i), xs.at(side)), assign(side, side.add(int(1)))]
}

// Four calls are made at once, so the bad one is tried in each of the four places.
fn call_cases() -> List<Case> {
  spare = ys.slice(int(0), int(slice_size))
  [9, 10, 11, 12].flat_map(bad => {
    distance = i.subtract(int(bad))
    [
      Case {
        name: "call {bad} faults after it has written",
        script: series(spare, int(slice_size).add(distance)),
        fault: Fault { function: "work", cause: :index_out_of_range(slice_size, slice_size) },
        way: :early_calls,
      },
      Case {
        name: "call {bad} makes a call that's refused",
        script: series(spare, distance.multiply(distance)),
        fault: Fault { function: "work", cause: :overlapping_arguments(0, 1) },
        way: :early_calls,
      },
      Case {
        name: "call {bad} is refused, since it shares one item with its scratch",
        script: series(
          variable("xs").slice(int((bad + 1) * slice_size - 1), int((bad + 2) * slice_size)),
          int(1),
        ),
        fault: Fault { function: "script", cause: :overlapping_arguments(0, 1) },
        way: :early_calls,
      },
    ]
  })
}

fn series(spare: Expr, index: Expr) -> List<Statement> {
  start = i.multiply(int(slice_size))
  own = xs.slice(start, start.add(int(slice_size)))
  [
    for_range("i", int(0), int(length / slice_size), [
      perform("work", [own.as_writable(), spare.as_writable(), index]),
    ]),
  ]
}

fn new_machine(tuning: Tuning) -> Machine {
  var machine = Machine.tuned(tuning, Limits {})
  define_algorithms(edit machine)
  machine.define_all([
    Function {
      name: "double_first",
      parameters: [writable("a", :float), writable("b", :float)],
      body: [assign(a, a.multiply(float(2.0)))],
    },
    Function {
      name: "work",
      parameters: [
        writable("xs", array(:float)),
        writable("ys", array(:float)),
        read_only("i", :int),
      ],
      body: [
        perform("merge_sort", [xs.as_writable(), ys.as_writable()]),
        perform("double_first", [xs.at(int(0)).as_writable(), xs.at(i).as_writable()]),
      ],
    },
  ])

  for name in ["xs", "ys"] { machine.add_array(name, :float, length) }
  machine
}

// A merge is only spread if its sides are sorted.
fn fill(edit machine: Machine, way: Way) {
  var rng = random.new(1)
  var numbers = List.filled_by(length, _ => rng.float())
  machine.write_floats("ys", [], numbers)
  if way == :merged_passes {
    numbers[..length / 2].sort_by(number => number)
    numbers[length / 2..].sort_by(number => number)
  }

  machine.write_floats("xs", [], numbers)
}

fn fault_of(edit machine: Machine, case: Case) -> Fault? {
  _ = machine.run(case.script) catch Fault(fault) { return fault }
  none
}

fn count_of(machine: Machine, way: Way) -> Int {
  match way {
    :spread_passes => machine.tally().spread
    :merged_passes => machine.tally().merged_on_cores
    :early_calls => machine.replay_count()
  }
}
