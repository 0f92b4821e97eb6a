import unboxed { Limits, Machine }
import unboxed/errors { Fault, Invalid, Mistake }
import unboxed/script {
  Function, array, assign, call, declare, field, float, for_range, generic, int, make, read_only,
  return_value, type_parameter, variable, vector, when, zero,
}
import ./fixtures { body, floats, ints, machine_with, make_vec3, new_machine, pair, vec3 }

const t = generic("T")
const u = generic("U")
const n = variable("n")
const x = variable("x")

const flip = Function {
  name: "flip",
  type_parameters: [type_parameter("T"), type_parameter("U")],
  parameters: [read_only("x", pair(t, u))],
  result: pair(u, t),
  body: [return_value(make(pair(u, t), [x.field("second"), x.field("first")]))],
}

// It takes an array of anything that has a mass, of any type that can be added.
const total_mass = Function {
  name: "total_mass",
  type_parameters: [type_parameter("T", fields: [field("mass", u)]), type_parameter("U", ["add"])],
  parameters: [read_only("x", array(t))],
  result: u,
  body: [
    declare("n", zero(u)),
    for_range("i", int(0), x.length(), [assign(n, n.add(x.at(variable("i")).field("mass")))]),
    return_value(n),
  ],
}

fn countdown(name: Str, next: Str, at_zero: Bool) -> Function {
  Function {
    name,
    parameters: [read_only("n", :int)],
    result: :bool,
    body: [
      when(n.equal(int(0)), [return_value(:bool(at_zero))]),
      return_value(call(next, [n.subtract(int(1))])),
    ],
  }
}

test "a frame is laid out at the first call with each list of type arguments" {
  var machine = new_machine()
  machine.define(flip)
  expect machine.layout_count() == 0
  for _ in 0..2 {
    expect machine.evaluate(call("flip", [make(pair(:int, :int), [int(1), int(2)])]))
      == ints([2, 1])
    expect machine.evaluate(call("flip", [
      make(pair(vec3, :int), [make_vec3(1.0, 2.0, 3.0), int(4)]),
    ])) == :parts([:int(4), floats([1.0, 2.0, 3.0])])
    expect machine.layout_count() == 2
  }
}

test "a result can replace the argument that it's made from" {
  var machine = new_machine()
  machine.define(flip)
  result = machine.run([
    declare("x", make(pair(:int, :int), [int(1), int(2)])),
    assign(x, call("flip", [x])),
    return_value(x),
  ])

  expect result == ints([2, 1])
}

test "a field is found by the descriptor, wherever the type has it" {
  var machine = new_machine()
  machine.define(total_mass)
  machine.add_array("x", body(each(:float, vec3, vector(vec3, 4))), 3)
  machine.write_floats("x", ["mass"], [1.0, 2.0, 4.0])
  expect machine.evaluate(call("total_mass", [x])) == :float(7.0)
}

test "a vector can be passed for an array" {
  var machine = new_machine()
  machine.define(total_mass)
  one = make(body(:int), [int(0), int(0), float(1.5)])
  expect machine.evaluate(call("total_mass", [make(vector(body(:int), 2), [one, one])]))
    == :float(3.0)
}

test "a function can call itself with a larger type" {
  var machine = new_machine()
  machine.define(Function {
    name: "nest",
    type_parameters: [type_parameter("T")],
    parameters: [read_only("x", t), read_only("n", :int)],
    result: t,
    body: [
      when(n.equal(int(0)), [return_value(x)]),
      return_value(call("nest", [make(pair(:int, t), [n, x]), n.subtract(int(1))]).field("second")),
    ],
  })

  expect machine.evaluate(call("nest", [float(2.5), int(50)])) == :float(2.5)
  expect machine.layout_count() == 51
}

test "functions can call each other, as deep as the limit" {
  var machine = new_machine(Limits { max_call_depth: 100 })
  machine.define_all([countdown("is_even", "is_odd", true), countdown("is_odd", "is_even", false)])
  expect machine.evaluate(call("is_even", [int(100)])) fails Fault {
    function: "is_odd",
    cause: :too_deep,
  }

  expect machine.evaluate(call("is_even", [int(99)])) == :bool(false)
}

test "a frame that's too large is a fault" {
  var machine = new_machine(Limits { max_words: 1000 })
  machine.define(Function {
    name: "hold",
    type_parameters: [type_parameter("T")],
    result: :int,
    body: [declare("x", zero(pair(t, t))), return_value(int(1))],
  })

  expect machine.evaluate(call("hold", [], [vector(:int, 500)])) fails Fault {
    cause: :out_of_memory,
    ..,
  }

  expect machine.evaluate(call("hold", [], [vector(:int, 1 << 31)])) fails Fault {
    cause: :too_large,
    ..,
  }

  expect machine.evaluate(call("hold", [], [vector(:int, 400)])) == :int(1)
}

test "values that each fit can still be too large for one frame" {
  var machine = new_machine()
  half = zero(vector(:int, 1 << 31))
  expect machine.run([declare("x", half), declare("n", half)]) fails Fault { cause: :too_large, .. }
}

test "a function is checked when it's defined, against just what it asks of its types" {
  var machine = machine_with([])
  (function, mistake) = each<(Function, Mistake)>(
    (
      Function { ..flip, body: [declare("n", x.field("first").negate())] },
      :lacks_operation(t, "negate"),
    ),
    (Function { ..flip, body: [declare("n", x.field("first").field("x"))] }, :unknown_field("x")),
    (Function { ..flip, body: [return_value(x)] }, :wrong_type(pair(u, t), pair(t, u))),
    (Function { ..flip, body: [assign(x, x)] }, :read_only("x")),
    (Function { ..flip, body: [declare("n", variable("xs").length())] }, :unknown_variable("xs")),
    (Function { ..flip, body: [] }, :missing_return),
    (Function { ..flip, result: none }, :no_result("flip")),
    (Function { ..flip, result: array(t) }, :misplaced_array),
    (
      Function { ..flip, type_parameters: [type_parameter("T", ["fly"])] },
      :unknown_operation("fly"),
    ),
  )

  expect machine.define_all([total_mass, function]) fails Invalid { subject: "flip", mistake }
  expect machine.define_all([total_mass, flip]) succeeds
  expect machine.define(flip) fails Invalid { mistake: :duplicate_name("flip"), .. }
}

test "an array can't stand for a type parameter" {
  var machine = machine_with([])
  expect machine.evaluate(variable("xs").add(variable("xs"))) fails Invalid {
    mistake: :wrong_type(_, :array(:int)),
    ..,
  }
}

test "a refusal says where the mistake is, and what it is" {
  var machine = machine_with([])
  machine.define(Function { ..flip, body: [return_value(x)] }) catch invalid {
    expect "{invalid}" == "flip: expected Pair<U, T>, but found Pair<T, U>"
  }

  expect machine.define(flip) succeeds
}
