// The registers of the calls in progress have a bound of their own.

import sim
import unboxed { Limits, Machine }
import unboxed/errors { Cause, Fault }
import unboxed/script {
  Function, Statement, array, assign, declare, for_range, int, perform, read_only, variable, vector,
  when, writable, zero,
}
import ../src/tunings { Tuning, interpreted, tally_of }
import ./fixtures { new_machine }

const a = variable("a")
const i = variable("i")
const indexed = a.at(a.at(i))

// Each call has about 3,000 registers. It counts itself in `n`, and stops once that's `end`.
fn with_wide_recursion(limits: Limits) -> Machine {
  var machine = new_machine(limits)
  (n, end) = (variable("n"), variable("end"))
  machine.define(Function {
    name: "wide",
    parameters: [
      writable("a", array(:int)),
      read_only("i", :int),
      writable("n", :int),
      read_only("end", :int),
    ],
    body: [assign(n, n.add(int(1)))]
      + List.filled(1500, assign(indexed, indexed))
      + [when(n.less(end), [perform("wide", [a.as_writable(), i, n.as_writable(), end])])],
  })

  machine.add_array("a", :int, 4)
  machine.add_array("n", :int, 1)
  machine
}

fn wide_recursion(end: Int) -> List<Statement> {
  [perform("wide", [a.as_writable(), int(0), variable("n").at(int(0)).as_writable(), int(end)])]
}

test "an endless recursion runs out of memory before it has taken much" {
  set_time_limit(120s)
  var machine = new_machine(Limits { max_words: 1000 })
  machine.define(Function {
    name: "endless",
    parameters: [writable("a", array(:int)), read_only("i", :int)],
    body: List.filled(1500, assign(indexed, indexed)) + [perform("endless", [a.as_writable(), i])],
  })

  machine.add_array("a", :int, 4)
  bytes = sim.bytes_allocated(() => {
    expect machine.run([perform("endless", [a.as_writable(), int(0)])]) fails Fault {
      function: "endless",
      cause: :out_of_memory,
    }
  })

  expect bytes < 200_000_000
}

test "a function that only calls itself faults for its depth" {
  var machine = new_machine(Limits { max_words: 1000 })
  machine.define(Function { name: "endless", body: [perform("endless", [])] })
  expect machine.run([perform("endless", [])]) fails Fault { cause: :too_deep, .. }
}

test "a call that's too deep faults for that, even if it wouldn't fit in memory either" {
  (max_call_depth, cause) = each((3, Cause.too_deep), (4, Cause.out_of_memory))
  var machine = new_machine(Limits { max_words: 1000, max_call_depth })
  machine.define(Function {
    name: "down",
    parameters: [writable("a", :int)],
    body: [
      declare("ballast", zero(vector(:int, 300))),
      assign(a, a.add(int(1))),
      perform("down", [a.as_writable()]),
    ],
  })

  machine.add_array("a", :int, 1)
  expect machine.run([perform("down", [a.at(int(0)).as_writable()])]) fails Fault {
    function: "down",
    cause,
  }

  expect machine.read_ints("a", []) == [3]
}

test "registers take nothing from the words that arrays and frames may use" {
  var machine = with_wide_recursion(Limits { max_words: 100_000 })
  machine.run(wide_recursion(500))
  expect machine.read_ints("n", []) == [500]
  expect machine.words_in_use() == 5
}

// Each call of `down` adds 1 to every item of `a`, by a call for each. It has `width` more
// registers than it needs for that. Returns the machine once such a recursion has run out of
// memory.
fn after_descent(width: Size, max_words: Size, tuning: Tuning) -> Machine {
  var machine = new_machine(Limits { max_words }, tuning)
  unreached = List.filled(width / 2, assign(indexed, indexed))
  machine.define_all([
    // It has no constants, since a loop isn't run side by side while its calls need a larger stack.
    Function {
      name: "bump",
      parameters: [writable("a", :int), read_only("i", :int)],
      body: [assign(a, a.add(i))],
    },
    Function {
      name: "down",
      parameters: [writable("a", array(:int))],
      body: [for_range("i", int(0), a.length(), [perform("bump", [a.at(i).as_writable(), int(1)])])]
        + [for_range("i", int(0), int(0), unreached), perform("down", [a.as_writable()])],
    },
  ])

  machine.add_array("a", :int, 10)
  expect machine.run([perform("down", [a.as_writable()])]) fails Fault {
    function: "down",
    cause: :out_of_memory,
  }

  machine
}

// A call has fewer registers than this, besides those that it's given as its width.
const own_registers = 32

test "calls get 32 MB of registers, or as many words as the limit, however wide each one is" {
  set_time_limit(120s)
  (width, max_words) = (each(100, 300, 3000, 100_000), each(1_000_000, 6_000_000))
  var machine = after_descent(width, max_words, Tuning {})
  (calls, bound) = (machine.read_ints("a", [])[0], max(max_words, (32 << 20) / 8))
  expect calls * width <= bound < (calls + 2) * (width + own_registers)
  expect machine.evaluate(int(1).add(int(2))) == :int(3)
}

test "a call is held to that bound even if its loop is run side by side" {
  set_time_limit(120s)
  fast = after_descent(100, 1_000_000, Tuning {})
  expect fast.read_ints("a", []) == after_descent(100, 1_000_000, interpreted).read_ints("a", [])
  expect tally_of(fast).batched > 100_000
}
