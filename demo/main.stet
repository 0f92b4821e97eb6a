// Runs one integrator and one sort on orbits in a plane and in space, and shows a refused call.

import unboxed { Machine }
import unboxed/errors { Fault }
import unboxed/script { Type, float, for_range, int, perform, variable }
import ./algorithms { define_algorithms }
import ./orbits { define_orbiter, orbiter }

fn print_layout(edit machine: Machine, type: Type) {
  id = machine.describe(type)
  descriptor = machine.descriptor(id)
  fields = descriptor.fields.map(field => "{field.name} at {field.offset}").join(" and ")
  Console.print("{type} takes {descriptor.size} words, with {fields}.")
}

fn main() {
  var machine = Machine.new()
  define_algorithms(edit machine)
  define_orbiter(edit machine)

  // Two circular orbits in a plane, and two in space.
  machine.add_array("planets", orbiter(2), 2)
  machine.write_floats("planets", ["position"], [4.0, 0.0, 1.0, 0.0])
  machine.write_floats("planets", ["velocity"], [0.0, 0.5, 0.0, 1.0])
  machine.add_array("comets", orbiter(3), 2)
  machine.write_floats("comets", ["position"], [0.0, 0.0, 4.0, 0.6, 0.8, 0.0])
  machine.write_floats("comets", ["velocity"], [0.3, 0.4, 0.0, 0.0, 0.0, 1.0])

  for (name, dimensions) in [("planets", u32(2)), ("comets", u32(3))] {
    print_layout(edit machine, orbiter(dimensions))
    bodies = variable(name).as_writable()
    machine.run([
      for_range("step", int(0), int(2000), [perform("midpoint_step", [bodies, float(0.001)])]),
      perform("sort", [bodies]),
    ])

    Console.print("The {name} after 2000 steps, nearest first:")
    for position in machine.read_floats(name, ["position"]).chunks(dimensions) {
      Console.print("  ({position.map(each => each.to_fixed(3)).join(", ")})")
    }
  }

  // The sort's spare room can't be a part of what it's sorting.
  planets = variable("planets")
  machine.run([
    perform("merge_sort", [planets.as_writable(), planets.slice(int(1), int(2)).as_writable()]),
  ]) catch Fault(fault) {
    Console.print("{fault}")
  }
}
