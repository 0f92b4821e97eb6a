import unboxed/errors { Fault, Invalid, Mistake }
import unboxed/script {
  Function, Statement, array, assign, call, declare, declare_array, float, int, make, return_value,
  swap_places, variable, vector, writable, zero,
}
import ./fixtures { body, floats, ints, machine_with, make_vec3, new_machine, pair, vec3 }

const a = variable("a")
const b = variable("b")
const xs = variable("xs")

test "a copy doesn't change with its original" {
  var machine = new_machine()
  result = machine.run([
    declare("a", make_vec3(1.0, 2.0, 3.0)),
    declare("b", a),
    assign(a.field("x"), float(7.0)),
    assign(b.field("z"), float(9.0)),
    return_value(make(pair(vec3, vec3), [a, b])),
  ])

  expect result == :parts([floats([7.0, 2.0, 3.0]), floats([1.0, 2.0, 9.0])])
}

test "a record can be built from its own fields" {
  var machine = new_machine()
  result = machine.run([
    declare("a", make_vec3(1.0, 2.0, 3.0)),
    assign(a, make(vec3, [a.field("z"), a.field("x"), a.field("y")])),
    assign(a, a),
    return_value(a),
  ])

  expect result == floats([3.0, 1.0, 2.0])
}

test "an item can be built from itself, under another index" {
  var machine = machine_with([0])
  machine.add_array("a", pair(:int, :int), 1)
  machine.write_ints("a", [], [1, 2])
  same = a.at(xs.at(int(0)))
  machine.run([
    assign(a.at(int(0)), make(pair(:int, :int), [same.field("second"), same.field("first")])),
  ])
  expect machine.read_ints("a", []) == [2, 1]
}

test "a nested field is written where it lies, and nothing else is" {
  var machine = new_machine()
  machine.add_array("a", body(vector(vec3, 2)), 2)
  machine.run([assign(a.at(int(1)).field("velocity").at(int(1)).field("y"), float(5.0))])
  expect machine.read_floats("a", [])
    == List.filled_by(26, at => if at == 13 + 6 + 3 + 1 { 5.0 } else { 0.0 })
}

test "an assignment that faults leaves its place as it was" {
  var machine = machine_with([])
  machine.add_array("a", pair(:int, :int), 1)
  expect machine.run([
    assign(a.at(int(0)), make(pair(:int, :int), [int(1), xs.at(int(0))])),
  ]) fails Fault { cause: :index_out_of_range(0, 0), .. }
  expect machine.read_ints("a", []) == [0, 0]
}

test "an assignment finds its place before it works out its value" {
  var machine = machine_with([0, 0])
  k = variable("k")
  machine.define(Function {
    name: "bump",
    parameters: [writable("a", :int)],
    result: :int,
    body: [assign(a, a.add(int(1))), return_value(int(9))],
  })

  machine.run([declare("k", int(0)), assign(xs.at(k), call("bump", [k.as_writable()]))])
  expect machine.read_ints("xs", []) == [9, 0]
}

test "a place faults before its value does, and a local array's length before its room" {
  var machine = machine_with([0, 0])
  (missing, undefined) = (xs.at(int(5)), int(1).divide(int(0)))
  statement = each(assign(missing, undefined), declare_array("a", :int, missing, room: undefined))
  expect machine.run([statement]) fails Fault { cause: :index_out_of_range(5, 2), .. }
}

test "a vector's index can't reach the field beside it" {
  var machine = new_machine()
  index = each(-1, 2)
  expect machine.run([
    declare("a", zero(body(vector(:float, 2)))),
    assign(a.field("velocity").at(int(index)), float(1.0)),
  ]) fails Fault { cause: :index_out_of_range(index, 2), .. }
}

test "places are swapped, and may be the same one" {
  var machine = machine_with([1, 2, 3])
  machine.run([
    swap_places(xs.at(int(0)), xs.at(int(2))),
    swap_places(xs.at(int(1)), xs.at(int(1))),
  ])
  expect machine.read_ints("xs", []) == [3, 2, 1]
}

test "a variable that's changed doesn't change the constant or the length that it started as" {
  var machine = machine_with([5])
  result = machine.run([
    declare("a", int(1)),
    declare("b", xs.length()),
    assign(a, int(7)),
    assign(b, int(8)),
    return_value(make(vector(:int, 4), [a, b, int(1), xs.length()])),
  ])

  expect result == ints([7, 8, 1, 1])
}

test "a statement that makes no sense is refused before any has run" {
  var machine = machine_with([0])
  (statement, mistake) = each<(Statement, Mistake)>(
    (assign(xs.at(int(0)), float(1.0)), :wrong_type(:int, :float)),
    (assign(xs.length(), int(1)), :not_a_place),
    (assign(a, int(1)), :unknown_variable("a")),
    (declare("a", xs), :misplaced_array),
    (declare("a", zero(array(:int))), :misplaced_array),
    (declare("a", xs.at(float(0.0))), :wrong_type(:int, :float)),
    (declare("a", int(1).at(int(0))), :has_no_items(:int)),
    (declare("a", zero(vec3).field("w")), :unknown_field("w")),
    (declare("a", make(vec3, [float(1.0)])), :wrong_count(3, 1)),
    (declare("a", make(:int, [])), :has_no_parts(:int)),
    (swap_places(xs, xs), :misplaced_array),
  )

  expect machine.run([assign(xs.at(int(0)), int(1)), statement]) fails Invalid {
    subject: "script",
    mistake,
  }

  expect machine.read_ints("xs", []) == [0]
}
