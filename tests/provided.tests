import unboxed { Machine }
import unboxed/errors { Invalid }
import unboxed/script {
  Expr, Function, Operation, Record, Type, assign, call, field, float, generic, int, make, perform,
  read_only, record, return_value, self_type, type_parameter, variable, vector, writable, zero,
}
import ./fixtures { body, floats, ints, new_machine, pair, refusal_of, vec3 }

const a = variable("a")
const b = variable("b")
const v = generic("V")

const is_lighter = Function {
  name: "is_lighter",
  type_parameters: [type_parameter("V")],
  parameters: [read_only("a", body(v)), read_only("b", body(v))],
  result: :bool,
  body: [return_value(a.field("mass").less(b.field("mass")))],
}

const advance = Operation {
  name: "advance",
  parameters: [writable("a", self_type), read_only("b", :float)],
}

const drift = Function {
  name: "drift",
  type_parameters: [type_parameter("V", ["add", "scale"])],
  parameters: [writable("a", body(v)), read_only("b", :float)],
  body: [assign(a.field("position"), a.field("position").add(a.field("velocity").scale(b)))],
}

fn with_mass(mass: F64) -> Expr { make(body(:float), [float(-mass), float(0.0), float(mass)]) }

fn descriptor_has(edit machine: Machine, type: Type, operation: Str) -> Bool {
  id = machine.describe(type)
  machine.descriptor(id).operations.has(operation)
}

test "a provided operation reaches the descriptors that were already made, and what contains them" {
  var machine = new_machine()
  row = vector(body(:float), 1)
  expect not descriptor_has(edit machine, row, "less")
  id = machine.describe(row)

  machine.define(is_lighter)
  machine.provide("Body", "less", "is_lighter")
  expect machine.describe(row) == id and descriptor_has(edit machine, row, "less")
  expect machine.evaluate(with_mass(1.0).less(with_mass(2.0))) == :bool(true)
  expect machine.evaluate(make(row, [with_mass(2.0)]).less(make(row, [with_mass(1.0)])))
    == :bool(false)
}

test "a part's own way of adding is used, though it's made of Floats" {
  var machine = new_machine()
  peak = record("Peak")
  machine.define_record(Record {
    name: "Peak",
    fields: [field("height", :float)],
    derives: ["scale"],
  })

  machine.define(Function {
    name: "keep_first",
    parameters: [read_only("a", peak), read_only("b", peak)],
    result: peak,
    body: [return_value(a)],
  })

  machine.provide("Peak", "add", "keep_first")
  both = make(pair(peak, :float), [make(peak, [float(3.0)]), float(3.0)])
  expect machine.evaluate(both.add(both.scale(float(2.0))))
    == :parts([:parts([:float(3.0)]), :float(9.0)])
  expect machine.evaluate(both.add(both)) == :parts([:parts([:float(3.0)]), :float(6.0)])
}

test "a vector scales each item in the item's own way" {
  var machine = new_machine()
  machine.define(Function {
    name: "with_new_mass",
    type_parameters: [type_parameter("V")],
    parameters: [read_only("a", body(v)), read_only("b", :float)],
    result: body(v),
    body: [return_value(make(body(v), [a.field("position"), a.field("velocity"), b]))],
  })

  machine.provide("Body", "scale", "with_new_mass")
  row = make(vector(body(:float), 2), [with_mass(1.0), with_mass(2.0)])
  expect machine.evaluate(row.scale(float(5.0)))
    == :parts([floats([-1.0, 0.0, 5.0]), floats([-2.0, 0.0, 5.0])])
}

test "a generic function calls an operation of the user's own through the descriptor" {
  var machine = new_machine()
  machine.declare_operation(advance)
  machine.define_all([
    drift,
    Function {
      name: "advance_twice",
      type_parameters: [type_parameter("T", ["advance"])],
      parameters: [writable("a", generic("T"))],
      body: List.filled(2, perform("advance", [a.as_writable(), float(0.5)])),
    },
  ])

  machine.provide("Body", "advance", "drift")
  machine.add_array("a", body(vec3), 1)
  machine.write_floats("a", ["velocity"], [1.0, 2.0, 3.0])
  machine.run([perform("advance_twice", [a.at(int(0)).as_writable()])])
  expect machine.read_floats("a", ["position"]) == [1.0, 2.0, 3.0]

  machine.add_array("b", body(:int), 1)
  expect machine.run([perform("advance_twice", [b.at(int(0)).as_writable()])]) fails Invalid {
    mistake: :lacks_operation(:int, "scale"),
    ..,
  }

  expect not descriptor_has(edit machine, body(:int), "advance")
}

test "the checker and the descriptor agree on whether a type argument has the right fields" {
  var machine = new_machine()
  machine.declare_operation(Operation {
    name: "weigh",
    parameters: [read_only("a", self_type)],
    result: :int,
  })

  machine.define(Function {
    name: "weigh_pair",
    type_parameters: [
      type_parameter("A", fields: [field("position", vector(pair(generic("B"), :int), 2))]),
      type_parameter("B"),
    ],
    parameters: [read_only("a", pair(generic("A"), generic("B")))],
    result: :int,
    body: [return_value(int(1))],
  })

  machine.provide("Pair", "weigh", "weigh_pair")
  suitable = body(vector(pair(:bool, :int), 2))
  (first, second) = (each(suitable, body(:bool), vec3), each(Type.bool, Type.float))
  is_suitable = first == suitable and second == :bool
  expect descriptor_has(edit machine, pair(first, second), "weigh") == is_suitable
  answer = machine.evaluate(call("weigh", [zero(pair(first, second))])) catch Invalid(_) { :int(0) }
  expect answer == :int(Int(is_suitable))
}

test "a function has to fit the operation that it's provided for, and can't replace another" {
  var machine = new_machine()
  machine.declare_operation(advance)
  machine.define_all([
    is_lighter,
    drift,
    Function {
      ..drift,
      name: "peek",
      parameters: [read_only("a", body(v)), read_only("b", :float)],
      body: [],
    },
  ])
  expect machine.provide("Body", "less", "drift") fails Invalid {
    mistake: :wrong_signature("less"),
    ..,
  }

  expect machine.provide("Body", "advance", "peek") fails Invalid {
    mistake: :wrong_signature("advance"),
    ..,
  }

  expect machine.provide("Vec3", "at_most", "is_lighter") fails Invalid {
    mistake: :wrong_signature("at_most"),
    ..,
  }

  expect machine.provide("Body", "less", "less") fails Invalid {
    mistake: :unknown_function("less"),
    ..,
  }

  expect machine.provide("Body", "drift", "drift") fails Invalid {
    mistake: :unknown_operation("drift"),
    ..,
  }

  expect machine.provide("Pair", "less", "is_lighter") fails Invalid {
    mistake: :duplicate_name("less"),
    ..,
  }

  machine.provide("Body", "less", "is_lighter")
  expect machine.provide("Body", "less", "is_lighter") fails Invalid {
    mistake: :duplicate_name("less"),
    ..,
  }

  expect machine.declare_operation(advance) fails Invalid {
    mistake: :duplicate_name("advance"),
    ..,
  }
}

test "a provided operation may ask something different of each type argument" {
  var machine = Machine.new()
  for (name, operation) in [("Up", "add"), ("Down", "subtract")] {
    machine.define_record(Record { name, fields: [field("n", :int)], derives: [operation] })
  }

  machine.define_record(Record {
    name: "Two",
    type_parameters: ["A", "B"],
    fields: [field("first", generic("A")), field("second", generic("B"))],
  })

  two = record("Two", [generic("A"), generic("B")])
  machine.define(Function {
    name: "add_twos",
    type_parameters: [type_parameter("A", ["add"]), type_parameter("B", ["subtract"])],
    parameters: [read_only("a", two), read_only("b", two)],
    result: two,
    body: [
      return_value(make(two, [
        a.field("first").add(b.field("first")),
        a.field("second").subtract(b.field("second")),
      ])),
    ],
  })

  machine.provide("Two", "add", "add_twos")
  (up, down) = (record("Up"), record("Down"))
  expect machine.evaluate(make_two(up, 5, down, 7).add(make_two(up, 1, down, 3)))
    == :parts([ints([6]), ints([4])])

  refused = make_two(up, 5, up, 7).add(make_two(up, 1, up, 3))
  expect refusal_of(() => { _ = machine.evaluate(refused) })
    == "script: Up doesn't have the operation subtract"
}

fn make_two(first_type: Type, first: Int, second_type: Type, second: Int) -> Expr {
  parts = [make(first_type, [int(first)]), make(second_type, [int(second)])]
  make(record("Two", [first_type, second_type]), parts)
}
