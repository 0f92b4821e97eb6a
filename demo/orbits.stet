// A body that orbits a sun at the origin, in a space of any number of dimensions.

import unboxed { Machine }
import unboxed/script {
  Function, Record, Type, declare, field, float, generic, make, read_only, record, return_value,
  type_parameter, variable, vector,
}

const v = generic("V")

pub fn orbiter(dimensions: u32) -> Type { record("Orbiter", [vector(:float, dimensions)]) }

// The operation `rate` has to have been declared.
pub fn define_orbiter(edit machine: Machine) {
  machine.define_record(Record {
    name: "Orbiter",
    type_parameters: ["V"],
    fields: [field("position", v), field("velocity", v)],
    derives: ["add", "scale"],
  })

  machine.define_all([gravity(), is_nearer()])
  machine.provide("Orbiter", "rate", "gravity")
  machine.provide("Orbiter", "less", "is_nearer")
}

fn gravity() -> Function {
  (type, body, squared) = (record("Orbiter", [v]), variable("body"), variable("squared"))
  position = body.field("position")
  pull = position.scale(float(-1.0).divide(squared.multiply(squared.sqrt())))
  Function {
    name: "gravity",
    type_parameters: [type_parameter("V", ["dot", "scale"])],
    parameters: [read_only("body", type)],
    result: type,
    body: [
      declare("squared", position.dot(position)),
      return_value(make(type, [body.field("velocity"), pull])),
    ],
  }
}

fn is_nearer() -> Function {
  type = record("Orbiter", [v])
  (a, b) = (variable("a").field("position"), variable("b").field("position"))
  Function {
    name: "is_nearer",
    type_parameters: [type_parameter("V", ["dot"])],
    parameters: [read_only("a", type), read_only("b", type)],
    result: :bool,
    body: [return_value(a.dot(a).less(b.dot(b)))],
  }
}
