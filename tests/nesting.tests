// Where the limit on depth lies: that code and types within it give the right answer, that those
// beyond it are refused, and that the machine then carries on. test/nesting.stet tries many more
// ways to nest, but only for whether the stack holds out.

import unboxed { Machine }
import unboxed/errors { Fault, Invalid }
import unboxed/script {
  Expr, Function, Record, Statement, Type, assign, call, declare, field, generic, int, max_nesting,
  read_only, record, return_value, type_parameter, variable, vector, when, zero,
}
import ./fixtures { machine_with, refusal_of }
import ./snippets { promised_depth }

type Nesting = sum | comparison | index | loop | vector

test "syntax that's nested as deep as promised gives the right answer" {
  var machine = machine_with([0]), number = int(0), truth = Expr.bool(true), type = Type.int
  var statement = declare("first", int(0))
  nesting = each(Nesting.all)
  for _ in 0..promised_depth {
    match nesting {
      :sum => number = number.add(int(0))
      :comparison => truth = truth.equal(:bool(true))
      :index => number = variable("xs").at(number)
      :loop => statement = Statement.for("i", int(0), int(1), [statement])
      :vector => type = vector(type, 1)
    }
  }

  is_right = truth.equal(number.equal(int(0))).equal(zero(type).equal(zero(type)))
  expect machine.run([statement, return_value(is_right)]) == :bool(true)
}

fn sum(additions: Int) -> Expr {
  var total = int(0)
  for _ in 0..additions { total = total.add(int(1)) }
  total
}

// Expects work of the promised depth to be done, and any that's far deeper to be refused.
fn expect_done_or_refused(
  edit machine: Machine,
  depth: Int,
  work: fn(edit Machine) fails Invalid | Fault,
) {
  refusal = refusal_of(() => work(edit machine))
  expect (refusal is none) == (depth <= promised_depth)
  expect machine.evaluate(sum(3)) == :int(3)
}

test "a long sum is added up or refused, in a script or in a function" {
  set_time_limit(120s)
  var machine = Machine.new()
  (additions, is_function) = (each(promised_depth, 30_000, 1_000_000), each(false, true))
  expect_done_or_refused(edit machine, additions, (edit own) => {
    total = sum(additions)
    if is_function {
      own.define(Function { name: "sum", result: :int, body: [return_value(total)] })
    }

    answer = own.evaluate(if is_function { call("sum", []) } else { total })
    expect answer == :int(additions)
  })
}

test "an array of deeply nested vectors is added or refused" {
  set_time_limit(120s)
  var machine = Machine.new(), type = Type.int
  depth = each(promised_depth, 100_000, 1_000_000)
  for _ in 0..depth { type = vector(type, 1) }
  expect_done_or_refused(edit machine, depth, (edit own) => own.add_array("xs", type, 1))
}

test "each of a long chain of records is defined or refused, and so is an array of the last" {
  set_time_limit(120s)
  var machine = Machine.new(), type = Type.float
  depth = each(promised_depth, 100_000)
  for level in 1..=depth {
    machine.define_record(Record { name: "R{level}", fields: [field("inner", type)] }) catch _ {
      expect level > promised_depth
    }

    type = record("R{level}")
  }

  expect_done_or_refused(edit machine, depth, (edit own) => own.add_array("xs", type, 1))
}

test "a sum may go right up to the limit, and no further" {
  var machine = Machine.new()
  expect machine.evaluate(sum(10_099)) == :int(10_099)
  expect machine.evaluate(sum(10_100)) fails Invalid { mistake: :too_deep, .. }
}

fn assignment_in_blocks(blocks: Int, take value: Expr) -> Statement {
  var statement = assign(variable("xs").at(int(0)), value)
  for _ in 0..blocks { statement = Statement.if(:bool(true), [statement], []) }
  statement
}

test "blocks and expressions count together toward the limit" {
  var machine = Machine.new()
  machine.add_array("xs", :int, 1)
  machine.run([assignment_in_blocks(5000, sum(5099))])
  expect machine.read_ints("xs", []) == [5099]
  expect machine.run([assignment_in_blocks(5000, sum(5100))]) fails Invalid {
    mistake: :too_deep,
    ..,
  }

  expect machine.read_ints("xs", []) == [5099]
}

test "a record's fields add to a type's depth just where they hold its type arguments" {
  var machine = Machine.new(), deep = Type.int
  for _ in 0..promised_depth { deep = vector(deep, 1) }
  machine.define_record(Record {
    name: "Two",
    type_parameters: ["Near", "Far"],
    fields: [
      field("own", deep),
      field("near", generic("Near")),
      field("far", vector(generic("Far"), 1)),
    ],
  })

  for _ in promised_depth..max_nesting - 1 { deep = vector(deep, 1) }
  expect machine.describe(record("Two", [deep, :int])) succeeds
  expect machine.describe(record("Two", [:int, deep])) fails Invalid { mistake: :too_deep, .. }
}

test "a function may call itself with types that get deeper than any that can be written" {
  set_time_limit(120s)
  var machine = Machine.new()
  (n, t) = (variable("n"), generic("T"))
  machine.define(Function {
    name: "deepen",
    type_parameters: [type_parameter("T", ["add"])],
    parameters: [read_only("x", t), read_only("n", :int)],
    result: :int,
    body: [
      when(n.equal(int(0)), [declare("sum", variable("x").add(variable("x"))), return_value(n)]),
      return_value(call("deepen", [zero(vector(t, 1)), n.subtract(int(1))]).add(int(1))),
    ],
  })

  expect machine.evaluate(call("deepen", [int(0), int(30_000)])) == :int(30_000)
}
