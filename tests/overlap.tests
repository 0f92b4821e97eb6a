import unboxed { Machine }
import unboxed/errors { Fault, Invalid }
import unboxed/script {
  Expr, Function, array, assign, call, declare, generic, int, perform, read_only, return_value,
  type_parameter, variable, vector, writable, zero,
}
import ./fixtures { machine_with, pair }

const a = variable("a")
const b = variable("b")
const xs = variable("xs")
const t = generic("T")
const u = generic("U")

// Zeroes both of its arguments, whatever their types.
const clear_both = Function {
  name: "clear_both",
  type_parameters: [type_parameter("T"), type_parameter("U")],
  parameters: [writable("a", t), writable("b", u)],
  body: [assign(a, zero(t)), assign(b, zero(u))],
}

const add_twice = Function {
  name: "add_twice",
  parameters: [writable("a", :int), read_only("b", :int)],
  result: :int,
  body: [assign(a, a.add(b)), assign(a, a.add(b)), return_value(b)],
}

const take_first = Function {
  name: "take_first",
  parameters: [read_only("xs", array(:int)), writable("a", :int)],
  body: [assign(a, xs.at(int(0)))],
}

fn machine_for(numbers: [Int]) -> Machine {
  var machine = machine_with(numbers)
  machine.define_all([clear_both, add_twice, take_first])
  machine
}

// A place in an array of two Pair<Int, [Int; 2]>, with the range of the six Ints that it covers.
data Part { place: Expr, start: Int, end: Int }

fn parts() -> List<Part> {
  [0, 1].flat_map(index => {
    (item, start) = (a.at(int(index)), index * 3)
    [
      Part { place: item, start, end: start + 3 },
      Part { place: item.field("first"), start, end: start + 1 },
      Part { place: item.field("second"), start: start + 1, end: start + 3 },
      Part { place: item.field("second").at(int(0)), start: start + 1, end: start + 2 },
      Part { place: item.field("second").at(xs.length()), start: start + 2, end: start + 3 },
    ]
  })
}

test "two writable arguments are refused exactly when they overlap, and then nothing changes" {
  var machine = machine_for([0])
  machine.add_array("a", pair(:int, vector(:int, 2)), 2)
  machine.write_ints("a", [], [1; 6])
  (first, second) = (each(parts()), each(parts()))
  body = [perform("clear_both", [first.place.as_writable(), second.place.as_writable()])]
  passes = List.filled_by(6, at => [first, second].count(part => part.start <= at < part.end))
  if passes.has(2) {
    expect machine.run(body) fails Fault { function: "script", cause: :overlapping_arguments(0, 1) }
    expect machine.read_ints("a", []) == [1; 6]
  } else {
    machine.run(body)
    expect machine.read_ints("a", []) == passes.map(count => 1 - count)
  }
}

test "a function's own calls are checked, with the indexes that they turn out to have" {
  var machine = machine_for([1, 2, 3])
  machine.define(Function {
    name: "clear_at",
    parameters: [writable("xs", array(:int)), read_only("a", :int), read_only("b", :int)],
    body: [perform("clear_both", [xs.at(a).as_writable(), xs.at(b).as_writable()])],
  })

  expect machine.run([perform("clear_at", [xs.as_writable(), int(1), int(1)])]) fails Fault {
    function: "clear_at",
    cause: :overlapping_arguments(0, 1),
  }

  machine.run([perform("clear_at", [xs.as_writable(), int(0), int(2)])])
  expect machine.read_ints("xs", []) == [0, 2, 0]
}

test "a read-only value stays as it was, even if it's also passed to be written" {
  var machine = machine_for([5])
  expect machine.evaluate(call("add_twice", [xs.at(int(0)).as_writable(), xs.at(int(0))]))
    == :int(5)
  expect machine.read_ints("xs", []) == [15]
}

test "an operand keeps the value that it had before a later one changed it" {
  var machine = machine_for([])
  sum = a.add(call("add_twice", [a.as_writable(), int(10)])).add(a)
  expect machine.run([declare("a", int(1)), assign(a, sum), return_value(a)]) == :int(1 + 10 + 21)
}

test "a slice starts where it did before its end changed that" {
  var machine = machine_for([0, 0, 0, 0])
  length = xs.slice(a, call("add_twice", [a.as_writable(), int(3)])).length()
  expect machine.run([declare("a", int(1)), return_value(length)]) == :int(2)
}

test "a read-only array can't overlap a writable argument" {
  var machine = machine_for([1, 2])
  expect machine.run([perform("take_first", [xs, xs.at(int(1)).as_writable()])]) fails Fault {
    cause: :overlapping_arguments(0, 1),
    ..,
  }
}

test "a call that has no result isn't a value" {
  var machine = machine_for([1, 2])
  expect machine.evaluate(call("clear_both", [
    xs.at(int(0)).as_writable(),
    xs.at(int(1)).as_writable(),
  ])) fails Invalid { mistake: :no_result("clear_both"), .. }
}

test "just the arguments for writable parameters are marked, and they have to be writable places" {
  var machine = machine_for([1])
  item = xs.at(int(0))
  expect machine.evaluate(call("add_twice", [item, item])) fails Invalid {
    mistake: :needs_writable("a"),
    ..,
  }

  expect machine.evaluate(item.add(item.as_writable())) fails Invalid {
    mistake: :misplaced_writable,
    ..,
  }

  expect machine.evaluate(call("add_twice", [int(1).as_writable(), item])) fails Invalid {
    mistake: :not_a_place,
    ..,
  }

  expect machine.define(Function {
    ..take_first,
    name: "leak",
    body: [perform("add_twice", [item.as_writable(), a])],
  }) fails Invalid { mistake: :read_only("xs"), .. }
}
