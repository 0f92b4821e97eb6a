// However deep some code or a type is, the machine has to answer or refuse it, and then carry on.

import unboxed { Machine }
import unboxed/errors { Fault, Invalid }
import unboxed/script {
  Expr, Function, Record, Statement, Type, assign, call, declare, field, generic, int, max_nesting,
  read_only, record, return_value, type_parameter, variable, vector, when, zero,
}

// README.md promises this much.
const promised = 10_000

fn sum(additions: Int) -> Expr {
  var total = int(0)
  for _ in 0..additions { total = total.add(int(1)) }
  total
}

// Expects some work to be done, unless it's deeper than promised and is refused.
fn expect_done(edit machine: Machine, depth: Int, work: fn(edit Machine) fails Invalid | Fault) {
  work(edit machine) catch Invalid(_) { expect depth > promised }

  expect machine.evaluate(sum(3)) == :int(3)
}

test "a long sum is added up or refused, in a script or in a function" {
  set_time_limit(120s)
  var machine = Machine.new()
  (additions, is_function) = (each(promised, 30_000, 1_000_000), each(false, true))
  expect_done(edit machine, additions, (edit own) => {
    total = sum(additions)
    if is_function {
      own.define(Function { name: "sum", result: :int, body: [return_value(total)] })
    }

    answer = own.evaluate(if is_function { call("sum", []) } else { total })
    expect answer == :int(additions)
  })
}

test "an array of deeply nested vectors is added or refused" {
  set_time_limit(120s)
  var machine = Machine.new(), type = Type.int
  depth = each(promised, 100_000, 1_000_000)
  for _ in 0..depth { type = vector(type, 1) }
  expect_done(edit machine, depth, (edit own) => own.add_array("xs", type, 1))
}

test "each of a long chain of records is defined or refused, and so is an array of the last" {
  set_time_limit(120s)
  var machine = Machine.new(), type = Type.float
  depth = each(promised, 100_000)
  for level in 1..=depth {
    machine.define_record(Record { name: "R{level}", fields: [field("inner", type)] }) catch _ {
      expect level > promised
    }

    type = record("R{level}")
  }

  expect_done(edit machine, depth, (edit own) => own.add_array("xs", type, 1))
}

test "a sum may go right up to the limit, and no further" {
  var machine = Machine.new()
  expect machine.evaluate(sum(10_099)) == :int(10_099)
  expect machine.evaluate(sum(10_100)) fails Invalid { mistake: :too_deep, .. }
}

fn assignment_in_blocks(blocks: Int, take value: Expr) -> Statement {
  var statement = assign(variable("xs").at(int(0)), value)
  for _ in 0..blocks { statement = Statement.if(:bool(true), [statement], []) }
  statement
}

test "blocks and expressions count together toward the limit" {
  var machine = Machine.new()
  machine.add_array("xs", :int, 1)
  machine.run([assignment_in_blocks(5000, sum(5099))])
  expect machine.read_ints("xs", []) == [5099]
  expect machine.run([assignment_in_blocks(5000, sum(5100))]) fails Invalid {
    mistake: :too_deep,
    ..,
  }

  expect machine.read_ints("xs", []) == [5099]
}

test "a record's fields add to a type's depth just where they hold its type arguments" {
  var machine = Machine.new(), deep = Type.int
  for _ in 0..promised { deep = vector(deep, 1) }
  machine.define_record(Record {
    name: "Two",
    type_parameters: ["Near", "Far"],
    fields: [
      field("own", deep),
      field("near", generic("Near")),
      field("far", vector(generic("Far"), 1)),
    ],
  })

  for _ in promised..max_nesting - 1 { deep = vector(deep, 1) }
  expect machine.describe(record("Two", [deep, :int])) succeeds
  expect machine.describe(record("Two", [:int, deep])) fails Invalid { mistake: :too_deep, .. }
}

test "a function may call itself with types that get deeper than any that can be written" {
  set_time_limit(120s)
  var machine = Machine.new()
  (n, t) = (variable("n"), generic("T"))
  machine.define(Function {
    name: "deepen",
    type_parameters: [type_parameter("T", ["add"])],
    parameters: [read_only("x", t), read_only("n", :int)],
    result: :int,
    body: [
      when(n.equal(int(0)), [declare("sum", variable("x").add(variable("x"))), return_value(n)]),
      return_value(call("deepen", [zero(vector(t, 1)), n.subtract(int(1))]).add(int(1))),
    ],
  })

  expect machine.evaluate(call("deepen", [int(0), int(30_000)])) == :int(30_000)
}
