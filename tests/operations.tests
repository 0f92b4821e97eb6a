import unboxed { Implementation, Value }
import unboxed/errors { Fault, Invalid }
import unboxed/script {
  Expr, Record, Type, assign, declare, field, float, int, make, return_value, variable, vector,
  zero,
}
import ./fixtures { body, floats, ints, make_vec3, new_machine, pair, vec3 }

const a = variable("a")

fn evaluate(expr: Expr) -> Value {
  var machine = new_machine()
  machine.evaluate(expr)
}

fn int_pair(first: Int, second: Int) -> Expr { make(pair(:int, :int), [int(first), int(second)]) }

fn implementation(type: Type, operation: Str) -> Implementation? {
  var machine = new_machine()
  id = machine.describe(type)
  machine.descriptor(id).operations.get(operation)
}

test implementation {
  :int, "add"                          => some(:scalar)
  :int, "scale"                        => none
  pair(vec3, vector(:float, 2)), "add" => some(:floats)
  pair(vec3, :int), "add"              => some(:derived)
  pair(vec3, :int), "scale"            => none
  vector(:float, 2), "sqrt"            => none
  body(vec3), "add"                    => none
}

test "a vector of any length is worked on item by item" {
  length = each(0..7)
  (xs, ys) =
    (List.filled_by(length, at => F64(at) + 0.5), List.filled_by(length, at => F64(at * at) - 2.0))
  type = vector(:float, u32(length))
  (x, y) =
    (make(type, xs.map(number => float(number))), make(type, ys.map(number => float(number))))
  expect evaluate(x.add(y)) == floats(List.filled_by(length, at => xs[at] + ys[at]))
  expect evaluate(x.subtract(y)) == floats(List.filled_by(length, at => xs[at] - ys[at]))
  expect evaluate(x.multiply(y)) == floats(List.filled_by(length, at => xs[at] * ys[at]))
  expect evaluate(x.divide(y)) == floats(List.filled_by(length, at => xs[at] / ys[at]))
  expect evaluate(x.negate().scale(float(3.0))) == floats(xs.map(number => number * -3.0))
  expect evaluate(x.add(y.scale(float(0.1))))
    == floats(List.filled_by(length, at => xs[at] + ys[at] * 0.1))
  expect evaluate(x.dot(y)) == :float(List.filled_by(length, at => xs[at] * ys[at]).sum())
}

test "a vector can be scaled by one of its own fields" {
  var machine = new_machine()
  result = machine.run([
    declare("a", make_vec3(2.0, 3.0, 4.0)),
    assign(a, a.scale(a.field("x"))),
    return_value(a),
  ])
  expect result == floats([4.0, 6.0, 8.0])
}

test "a record of mixed parts is worked on part by part" {
  var machine = new_machine()
  row = vector(:int, 2)
  result = machine.run([
    declare("a", make(pair(row, vec3), [make(row, [int(1), int(2)]), make_vec3(3.0, 4.0, 5.0)])),
    assign(a, a.add(a).negate()),
    return_value(a),
  ])

  expect result == :parts([ints([-2, -4]), floats([-6.0, -8.0, -10.0])])
}

test "a nested dot product adds up each part's product" {
  nested = make(pair(:float, vec3), [float(1e8), make_vec3(1.0, 1.0, 0.0)])
  expect evaluate(nested.dot(nested)) == :float(1e16 + 2.0)
}

test "records compare field by field, in order" {
  left = (each(0, 1), each(0, 1))
  right = (each(0, 1), each(0, 1))
  (x, y) = (int_pair(left.0, left.1), int_pair(right.0, right.1))
  expect evaluate(x.less(y)) == :bool(left < right)
  expect evaluate(x.equal(y)) == :bool(left == right)
}

test "a NaN is a tie for less, but isn't equal to itself" {
  with_nan = make(vector(:float, 2), [float(F64.nan()), float(1.0)])
  plain = make(vector(:float, 2), [float(0.0), float(2.0)])
  expect evaluate(with_nan.less(plain)) == :bool(true)
  expect evaluate(plain.less(with_nan)) == :bool(false)
  expect evaluate(with_nan.less(with_nan)) == :bool(false)
  expect evaluate(with_nan.equal(with_nan)) == :bool(false)
}

test "a fault in a derived operation names it, and assigns nothing" {
  var machine = new_machine()
  machine.add_array("a", pair(:int, :int), 1)
  machine.write_ints("a", [], [1, Int.max_value()])
  item = a.at(int(0))
  expect machine.run([assign(item, item.add(item))]) fails Fault {
    function: "Pair<A, B>.add",
    cause: :overflow,
  }

  expect machine.read_ints("a", []) == [1, Int.max_value()]
}

test "an operation is only derived if every part has it" {
  var machine = new_machine()
  tagged = Record { name: "Tagged", fields: [field("tag", :bool)] }
  expect machine.define_record(Record { ..tagged, derives: ["add"] }) fails Invalid {
    mistake: :lacks_operation(:bool, "add"),
    ..,
  }

  expect machine.define_record(Record { ..tagged, derives: ["sqrt"] }) fails Invalid {
    mistake: :cannot_derive("sqrt"),
    ..,
  }

  expect machine.evaluate(zero(pair(vec3, vector(:bool, 2))).negate()) fails Invalid {
    mistake: :lacks_operation(:bool, "negate"),
    ..,
  }
}
