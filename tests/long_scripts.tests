// A program may write a script that's far longer than a person would. If checking one took time in
// proportion to the square of its length, these tests would run out of time.

import unboxed/script {
  Expr, Statement, Type, assign, declare, declare_array, for_range, int, return_value, set_length,
  variable, vector, when, zero,
}
import ./fixtures { machine_with, new_machine }

const count = 100_000
const first = variable("first")

test "a script may have many variables that each use the first" {
  var machine = new_machine()
  terms = List.filled_by(count, at => declare("term{at}", first.add(first)))
  script = [declare("first", int(1))] + terms + [return_value(variable("term0"))]
  expect machine.run(script) == :int(2)
}

test "each kind of statement may be repeated many times, among many variables" {
  var machine = machine_with([0])
  item = variable("xs").at(int(0))
  statement = each(
    assign(first, int(1)),
    assign(item, item),
    declare_array("room", :int, first),
    for_range("i", int(0), int(1), [set_length(variable("xs"), first)]),
    when(first.less(item), [declare("first", int(2))]),
    for_range("i", int(0), int(1), [assign(first, first)]),
  )

  repeats = List.filled_by(count, at => [declare("term{at}", int(at)), statement].list())
  expect machine.run([declare("first", int(1))] + repeats.flatten() + [return_value(first)])
    == :int(1)
}

// README.md promises this much.
const depth = 10_000

type Nesting = sum | comparison | index | loop | vector

test "each kind of syntax may be nested as deep as the README says" {
  var machine = machine_with([0]), number = int(0), truth = Expr.bool(true), type = Type.int
  var statement = declare("first", int(0))
  nesting = each(Nesting.all)
  for _ in 0..depth {
    match nesting {
      :sum => number = number.add(int(0))
      :comparison => truth = truth.equal(:bool(true))
      :index => number = variable("xs").at(number)
      :loop => statement = Statement.for("i", int(0), int(1), [statement])
      :vector => type = vector(type, 1)
    }
  }

  is_right = truth.equal(number.equal(int(0))).equal(zero(type).equal(zero(type)))
  expect machine.run([statement, return_value(is_right)]) == :bool(true)
}
