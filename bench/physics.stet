// The records and generic functions of a simulation, in a space of any number of dimensions.

import unboxed { Machine }
import unboxed/script {
  Expr, Function, Record, Statement, Type, array, assign, call, declare, field, float, for_range,
  generic, int, perform, read_only, record, return_value, type_parameter, variable, vector,
  writable,
}
import ../demo/algorithms { define_algorithms }
import ../demo/orbits { define_orbiter }

const any_body = record("Body", [generic("V")])
const space = type_parameter("V", ["add", "subtract", "scale", "dot"])
const bodies = variable("bodies")
const a = variable("a")
const b = variable("b")
const i = variable("i")
const dt = variable("dt")
const gap = variable("gap")

pub fn body(dimensions: u32) -> Type { record("Body", [vector(:float, dimensions)]) }

// A body's state is the demo's Orbiter, which provides `rate`.
pub fn define_physics(edit machine: Machine) {
  define_algorithms(edit machine)
  define_orbiter(edit machine)
  machine.define_record(Record {
    name: "Body",
    type_parameters: ["V"],
    fields: [
      field("id", :int),
      field("mass", :float),
      field("state", record("Orbiter", [generic("V")])),
    ],
  })

  machine.define_all([
    drift_bodies(),
    runge_kutta(),
    spring(),
    springs(),
    kinetic_energy(),
    is_body_nearer(),
    attract(),
    attract_all(),
  ])
  machine.provide("Body", "less", "is_body_nearer")
}

fn position(owner: Expr) -> Expr { owner.field("state").field("position") }

fn velocity(owner: Expr) -> Expr { owner.field("state").field("velocity") }

fn increase(place: Expr, amount: Expr) -> Statement { assign(place, place.add(amount)) }

fn decrease(place: Expr, amount: Expr) -> Statement { assign(place, place.subtract(amount)) }

fn on_all(name: Str, statements: [Statement]) -> Function {
  Function {
    name,
    type_parameters: [space],
    parameters: [writable("bodies", array(any_body)), read_only("dt", :float)],
    body: statements,
  }
}

fn on_pair(name: Str, statements: [Statement]) -> Function {
  Function {
    name,
    type_parameters: [space],
    parameters: [writable("a", any_body), writable("b", any_body), read_only("dt", :float)],
    body: [declare("gap", position(b).subtract(position(a)))] + statements,
  }
}

fn drift_bodies() -> Function {
  on_all("drift_bodies", [
    for_range("i", int(0), bodies.length(), [
      increase(position(bodies.at(i)), velocity(bodies.at(i)).scale(dt)),
    ]),
  ])
}

// The classic fourth-order step, for anything whose state knows its own rate of change.
fn runge_kutta() -> Function {
  (state, half) = (bodies.at(i).field("state"), dt.divide(float(2.0)))
  (k1, k2, k3, k4) = (variable("k1"), variable("k2"), variable("k3"), variable("k4"))
  weighted = k1.add(k2.scale(float(2.0))).add(k3.scale(float(2.0))).add(k4)
  Function {
    name: "runge_kutta",
    type_parameters: [
      type_parameter("T", fields: [field("state", generic("S"))]),
      type_parameter("S", ["add", "scale", "rate"]),
    ],
    parameters: [writable("bodies", array(generic("T"))), read_only("dt", :float)],
    body: [
      for_range("i", int(0), bodies.length(), [
        declare("k1", call("rate", [state])),
        declare("k2", call("rate", [state.add(k1.scale(half))])),
        declare("k3", call("rate", [state.add(k2.scale(half))])),
        declare("k4", call("rate", [state.add(k3.scale(dt))])),
        increase(state, weighted.scale(dt.divide(float(6.0)))),
      ]),
    ],
  }
}

fn spring() -> Function {
  (distance, impulse) = (variable("distance"), variable("impulse"))
  (stiffness, rest_length) = (float(0.5), float(1.0))
  force = stiffness.multiply(distance.subtract(rest_length))
  on_pair("spring", [
    declare("distance", gap.dot(gap).sqrt()),
    declare("impulse", gap.scale(force.multiply(dt).divide(distance))),
    increase(velocity(a), impulse.scale(float(1.0).divide(a.field("mass")))),
    decrease(velocity(b), impulse.scale(float(1.0).divide(b.field("mass")))),
  ])
}

fn springs() -> Function {
  on_all("springs", [
    for_range("i", int(0), bodies.length().subtract(int(1)), [
      perform("spring", [bodies.at(i).as_writable(), bodies.at(i.add(int(1))).as_writable(), dt]),
    ]),
  ])
}

fn kinetic_energy() -> Function {
  (total, speed) = (variable("total"), velocity(bodies.at(i)))
  Function {
    name: "kinetic_energy",
    type_parameters: [space],
    parameters: [read_only("bodies", array(any_body))],
    result: :float,
    body: [
      declare("total", float(0.0)),
      for_range("i", int(0), bodies.length(), [
        increase(total, float(0.5).multiply(bodies.at(i).field("mass")).multiply(speed.dot(speed))),
      ]),
      return_value(total),
    ],
  }
}

fn is_body_nearer() -> Function {
  Function {
    name: "is_body_nearer",
    type_parameters: [space],
    parameters: [read_only("a", any_body), read_only("b", any_body)],
    result: :bool,
    body: [return_value(position(a).dot(position(a)).less(position(b).dot(position(b))))],
  }
}

fn attract() -> Function {
  (squared, pull, softening) = (variable("squared"), variable("pull"), float(0.01))
  on_pair("attract", [
    declare("squared", gap.dot(gap).add(softening)),
    declare("pull", dt.divide(squared.multiply(squared.sqrt()))),
    increase(velocity(a), gap.scale(pull.multiply(b.field("mass")))),
    decrease(velocity(b), gap.scale(pull.multiply(a.field("mass")))),
  ])
}

fn attract_all() -> Function {
  on_all("attract_all", [
    for_range("i", int(0), bodies.length(), [
      for_range("j", i.add(int(1)), bodies.length(), [
        perform("attract", [
          bodies.at(i).as_writable(),
          bodies.at(variable("j")).as_writable(),
          dt,
        ]),
      ]),
    ]),
  ])
}
