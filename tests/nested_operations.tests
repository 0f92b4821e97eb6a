// Records whose provided operations ask for operations of their type arguments. If the time to
// check one multiplied with each level, these tests would run out of time.

import unboxed { Machine, Value }
import unboxed/errors { Invalid }
import unboxed/script {
  Expr, Function, Record, Type, TypeParameter, call, field, float, generic, make, read_only, record,
  return_value, type_parameter, variable, zero,
}

const both_operations: List<Text> = ["add", "subtract"]

fn dual(inner: Type) -> Type { record("Dual", [inner]) }

// Gives a record an operation that's applied to its field "value".
fn provide(edit machine: Machine, name: Text, operation: Text, parameters: [TypeParameter]) {
  owner = record(name, parameters.map(each => generic(each.name)))
  values = ["a", "b"].map(each => variable(each).field("value"))
  machine.define(Function {
    name: "{operation}_{name}",
    type_parameters: parameters,
    parameters: [read_only("a", owner), read_only("b", owner)],
    result: owner,
    body: [return_value(make(owner, [call(operation, values)]))],
  })

  machine.provide(name, operation, "{operation}_{name}")
}

fn with_duals() -> Machine {
  var machine = Machine.new()
  machine.define_record(Record {
    name: "Dual",
    type_parameters: ["T"],
    fields: [field("value", generic("T"))],
  })

  for operation in both_operations {
    provide(edit machine, "Dual", operation, [type_parameter("T", ["add", "subtract"])])
  }

  machine
}

fn in_duals(levels: Int, take inner: Expr, take type: Type) -> Expr {
  for _ in 0..levels {
    type = dual(type)
    inner = make(type, [inner])
  }

  inner
}

test "dual numbers can be added, however deeply they're nested" {
  var machine = with_duals(), wanted = Value.float(3.75)
  levels = each(28, 100)
  for _ in 0..levels { wanted = :parts([wanted]) }
  sum = in_duals(levels, float(1.5), :float).add(in_duals(levels, float(2.25), :float))
  expect machine.evaluate(sum) == wanted
}

test "they're refused while the innermost record lacks an operation, and then accepted" {
  var machine = with_duals()
  inner = record("Inner")
  machine.define_record(Record { name: "Inner", fields: [field("value", :float)] })
  provide(edit machine, "Inner", "add", [])
  number = in_duals(100, zero(inner), inner)
  expect machine.evaluate(number.add(number)) fails Invalid {
    mistake: :lacks_operation(inner, "subtract"),
    ..,
  }

  provide(edit machine, "Inner", "subtract", [])
  expect machine.evaluate(number.add(number)) succeeds
}
