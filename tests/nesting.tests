// However deep some code or a type is, the machine has to answer or refuse it, and then carry on.

import unboxed { Machine }
import unboxed/errors { Fault, Invalid }
import unboxed/script {
  Expr, Function, Record, Type, call, field, int, record, return_value, vector,
}

// README.md promises this much.
const promised = 10_000

fn sum(additions: Int) -> Expr {
  var total = int(0)
  for _ in 0..additions { total = total.add(int(1)) }
  total
}

// Expects some work to be done, unless it's deeper than promised and is refused.
fn expect_done(edit machine: Machine, depth: Int, work: fn(edit Machine) fails Invalid | Fault) {
  work(edit machine) catch Invalid(_) { expect depth > promised }

  expect machine.evaluate(sum(3)) == :int(3)
}

test "a long sum is added up or refused, in a script or in a function" {
  set_time_limit(120s)
  var machine = Machine.new()
  (additions, is_function) = (each(promised, 30_000, 1_000_000), each(false, true))
  expect_done(edit machine, additions, (edit own) => {
    total = sum(additions)
    if is_function {
      own.define(Function { name: "sum", result: :int, body: [return_value(total)] })
    }

    expect own.evaluate(if is_function { call("sum", []) } else { total }) == :int(additions)
  })
}

test "an array of deeply nested vectors is added or refused" {
  set_time_limit(120s)
  var machine = Machine.new(), type = Type.int
  depth = each(promised, 100_000, 1_000_000)
  for _ in 0..depth { type = vector(type, 1) }
  expect_done(edit machine, depth, (edit own) => own.add_array("xs", type, 1))
}

test "each of a long chain of records is defined or refused, and so is an array of the last" {
  set_time_limit(120s)
  var machine = Machine.new(), type = Type.float
  depth = each(promised, 100_000)
  for level in 1..=depth {
    machine.define_record(Record { name: "R{level}", fields: [field("inner", type)] }) catch _ {
      expect level > promised
    }

    type = record("R{level}")
  }

  expect_done(edit machine, depth, (edit own) => own.add_array("xs", type, 1))
}
