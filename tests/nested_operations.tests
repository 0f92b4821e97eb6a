// Records whose provided operations ask for operations of their type arguments. If the time to
// check one multiplied with each level, these tests would run out of time.

import sim
import unboxed { Machine, Value }
import unboxed/errors { Invalid }
import unboxed/script {
  Expr, Function, Record, Type, TypeParameter, assign, call, declare, field, float, generic, make,
  read_only, record, return_value, type_parameter, variable, vector, zero,
}
import ./fixtures { new_machine, pair }

const both_operations: List<Text> = ["add", "subtract"]

fn dual(inner: Type) -> Type { record("Dual", [inner]) }

// Gives a record an operation that's applied to its field "value".
fn provide(edit machine: Machine, name: Text, operation: Text, parameters: [TypeParameter]) {
  owner = record(name, parameters.map(each => generic(each.name)))
  (a, b, value) = (variable("a"), variable("b"), variable("answer").field("value"))
  machine.define(Function {
    name: "{operation}_{name}",
    type_parameters: parameters,
    parameters: [read_only("a", owner), read_only("b", owner)],
    result: owner,
    body: [
      declare("answer", a),
      assign(value, call(operation, [value, b.field("value")])),
      return_value(variable("answer")),
    ],
  })

  machine.provide(name, operation, "{operation}_{name}")
}

fn with_duals() -> Machine {
  var machine = new_machine()
  machine.define_record(Record {
    name: "Dual",
    type_parameters: ["T"],
    fields: [field("value", generic("T"))],
  })

  for operation in both_operations {
    provide(edit machine, "Dual", operation, [type_parameter("T", ["add", "subtract"])])
  }

  machine
}

fn in_duals(levels: Int, take inner: Expr, take type: Type) -> Expr {
  for _ in 0..levels {
    type = dual(type)
    inner = make(type, [inner])
  }

  inner
}

test "dual numbers can be added, however deeply they're nested" {
  var machine = with_duals(), wanted = Value.float(3.75)
  levels = each(28, 100)
  for _ in 0..levels { wanted = :parts([wanted]) }
  sum = in_duals(levels, float(1.5), :float).add(in_duals(levels, float(2.25), :float))
  expect machine.evaluate(sum) == wanted
}

test "they're refused while the innermost record lacks an operation, and then accepted" {
  var machine = with_duals()
  inner = record("Inner")
  machine.define_record(Record { name: "Inner", fields: [field("value", :float)] })
  provide(edit machine, "Inner", "add", [])
  number = in_duals(100, zero(inner), inner)
  expect machine.evaluate(number.add(number)) fails Invalid {
    mistake: :lacks_operation(inner, "subtract"),
    ..,
  }

  provide(edit machine, "Inner", "subtract", [])
  expect machine.evaluate(number.add(number)) succeeds
}

// Each way in which one type's operations may depend on another's.
type Layer = dual | vector | first_of_pair | second_of_pair | tagged

fn Layer.around(self, take inner: Type) -> Type {
  match self {
    :dual => dual(inner)
    :vector => vector(inner, 1)
    :first_of_pair => pair(inner, :float)
    :second_of_pair => pair(dual(:float), inner)
    :tagged => record("Tagged", [dual(:int), inner])
  }
}

type Layers = List<Layer> where 1 <= it.size <= 5

test "any nesting is cheap to check, and is accepted just if its innermost type suits it" (
  layers: Layers,
  is_suitable: Bool,
) {
  set_time_limit(120s)
  var machine = with_duals()
  machine.define_record(Record {
    name: "Tagged",
    type_parameters: ["Tag", "T"],
    fields: [field("tag", generic("Tag")), field("value", generic("T"))],
  })

  for operation in both_operations {
    provide(edit machine, "Tagged", operation, [
      type_parameter("Tag", ["subtract", "add"], [field("value", :int)]),
      type_parameter("T", ["subtract", "add", "add"]),
    ])
  }

  var type: Type = if is_suitable { :float } else { :bool }
  for level in 0..60 {
    type = layers[level % layers.size].around(type)
    sum = Function { name: "sum{level}", body: [declare("sum", zero(type).add(zero(type)))] }

    // Each step of a check allocates, so the bytes stand for its time as well.
    var is_accepted = true
    bytes = sim.bytes_allocated(() => {
      machine.define(sum) catch _ { is_accepted = false }
    })

    expect is_accepted == is_suitable
    expect bytes <= 20_000 * (level + 1)
  }
}
