// A sort and two integrators, each written once for any type that suits it.

import unboxed { Machine }
import unboxed/script {
  Expr, Function, Operation, Statement, array, assign, both, call, declare, declare_array, field,
  float, for_range, generic, int, perform, read_only, self_type, type_parameter, variable, when,
  writable,
}

const t = generic("T")
const v = generic("V")
const items = variable("items")
const spare = variable("spare")
const index = variable("index")
const dt = variable("dt")

pub fn define_algorithms(edit machine: Machine) {
  machine.declare_operation(Operation {
    name: "rate",
    parameters: [read_only("state", self_type)],
    result: self_type,
  })

  machine.define_all([sort(), merge_sort(), drift(), midpoint_step()])
}

// A stable sort of anything that has `less`.
fn sort() -> Function {
  Function {
    name: "sort",
    type_parameters: [type_parameter("T", ["less"])],
    parameters: [writable("items", array(t))],
    body: [
      declare_array("spare", t, items.length().divide(int(2))),
      perform("merge_sort", [items.as_writable(), spare.as_writable()]),
    ],
  }
}

fn merge_sort() -> Function {
  (middle, left, right) = (variable("middle"), variable("left"), variable("right"))
  (first_half, second_half) = (items.slice(int(0), middle), items.slice(middle, items.length()))
  right_is_next = both(right.less(items.length()), items.at(right).less(spare.at(left)))
  Function {
    name: "merge_sort",
    type_parameters: [type_parameter("T", ["less"])],
    parameters: [writable("items", array(t)), writable("spare", array(t))],
    body: [
      declare("middle", items.length().divide(int(2))),
      when(int(0).less(middle), [
        perform("merge_sort", [first_half.as_writable(), spare.as_writable()]),
        perform("merge_sort", [second_half.as_writable(), spare.as_writable()]),
        assign(spare.slice(int(0), middle), first_half),
        declare("left", int(0)),
        declare("right", middle),
        for_range("index", int(0), items.length(), [
          when(right_is_next, take_next(items, right), take_next(spare, left)),
          when(left.equal(middle), [:break]),
        ]),
      ]),
    ],
  }
}

fn take_next(source: Expr, position: Expr) -> List<Statement> {
  [assign(items.at(index), source.at(position)), assign(position, position.add(int(1)))]
}

// Moves anything that has a position and a velocity, whatever its other fields are.
fn drift() -> Function {
  (position, velocity) = (items.at(index).field("position"), items.at(index).field("velocity"))
  Function {
    name: "drift",
    type_parameters: [
      type_parameter("T", fields: [field("position", v), field("velocity", v)]),
      type_parameter("V", ["add", "scale"]),
    ],
    parameters: [writable("items", array(t)), read_only("dt", :float)],
    body: [
      for_range("index", int(0), items.length(), [
        assign(position, position.add(velocity.scale(dt))),
      ]),
    ],
  }
}

// One second-order Runge-Kutta step, for any state that knows its own rate of change.
fn midpoint_step() -> Function {
  state = items.at(index)
  midpoint = state.add(call("rate", [state]).scale(variable("half")))
  Function {
    name: "midpoint_step",
    type_parameters: [type_parameter("T", ["add", "scale", "rate"])],
    parameters: [writable("items", array(t)), read_only("dt", :float)],
    body: [
      declare("half", dt.divide(float(2.0))),
      for_range("index", int(0), items.length(), [
        assign(state, state.add(call("rate", [midpoint]).scale(dt))),
      ]),
    ],
  }
}
