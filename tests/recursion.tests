// The registers of the calls in progress have a bound of their own.

import sim
import unboxed { Limits, Machine }
import unboxed/errors { Fault }
import unboxed/script {
  Function, Statement, array, assign, int, perform, read_only, variable, when, writable,
}
import ./fixtures { new_machine }

const a = variable("a")
const i = variable("i")
const indexed = a.at(a.at(i))

// Each call has about 3,000 registers. It counts itself in `n`, and stops once that's `end`.
fn with_wide_recursion(limits: Limits) -> Machine {
  var machine = new_machine(limits)
  (n, end) = (variable("n"), variable("end"))
  machine.define(Function {
    name: "wide",
    parameters: [
      writable("a", array(:int)),
      read_only("i", :int),
      writable("n", :int),
      read_only("end", :int),
    ],
    body: [assign(n, n.add(int(1)))]
      + List.filled(1500, assign(indexed, indexed))
      + [when(n.less(end), [perform("wide", [a.as_writable(), i, n.as_writable(), end])])],
  })

  machine.add_array("a", :int, 4)
  machine.add_array("n", :int, 1)
  machine
}

fn wide_recursion(end: Int) -> List<Statement> {
  [perform("wide", [a.as_writable(), int(0), variable("n").at(int(0)).as_writable(), int(end)])]
}

test "an endless recursion runs out of memory before it has taken much" {
  set_time_limit(120s)
  var machine = new_machine(Limits { max_words: 1000 })
  machine.define(Function {
    name: "endless",
    parameters: [writable("a", array(:int)), read_only("i", :int)],
    body: List.filled(1500, assign(indexed, indexed)) + [perform("endless", [a.as_writable(), i])],
  })

  machine.add_array("a", :int, 4)
  bytes = sim.bytes_allocated(() => {
    expect machine.run([perform("endless", [a.as_writable(), int(0)])]) fails Fault {
      function: "endless",
      cause: :out_of_memory,
    }
  })

  expect bytes < 200_000_000
}

test "a function that only calls itself faults for its depth" {
  var machine = new_machine(Limits { max_words: 1000 })
  machine.define(Function { name: "endless", body: [perform("endless", [])] })
  expect machine.run([perform("endless", [])]) fails Fault { cause: :too_deep, .. }
}

test "registers take nothing from the words that arrays and frames may use" {
  var machine = with_wide_recursion(Limits { max_words: 100_000 })
  machine.run(wide_recursion(500))
  expect machine.read_ints("n", []) == [500]
  expect machine.words_in_use() == 5
}
