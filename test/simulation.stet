// Runs the benchmark's functions on enough bodies to use every core, which `stet test` never does,
// and checks each answer against the same loop in Stet.

import arrays
import random
import unboxed { Machine }
import unboxed/script { call, float, int, perform, variable }
import ../bench/physics { body, define_physics }

const dt = 0.001
const bodies = variable("bodies")

type Vector = [F64; 3]

data Body { mass: F64, position: Vector, velocity: Vector }

data Mismatch { job: Text }

fn main() {
  var machine = Machine.new(), rng = random.new(1)
  var model = List.filled_by(700_001, _ => Body {
    mass: rng.float() + 0.5,
    position: arrays.map([0; 3], _ => rng.float()),
    velocity: arrays.map([0; 3], _ => rng.float()),
  })

  define_physics(edit machine)
  machine.add_array("bodies", body(3), model.size)
  machine.write_floats("bodies", ["mass"], model.map(each => each.mass))
  machine.write_floats("bodies", ["state"], states(model))

  machine.run([perform("springs", [bodies.as_writable(), float(dt)])])
  for at in 1..model.size { spring(edit model[at - 1], edit model[at]) }
  if machine.read_floats("bodies", ["state"]) != states(model) { fail Mismatch { job: "springs" } }

  var energy = 0.0
  for each in model { energy += 0.5 * each.mass * squared(each.velocity) }
  if machine.evaluate(call("kinetic_energy", [bodies])) != :float(energy) {
    fail Mismatch { job: "energy" }
  }

  machine.run([perform("attract_all", [bodies.slice(int(0), int(1500)).as_writable(), float(dt)])])
  for first in 0..1500 {
    for second in first + 1..1500 { model.edit_two(first, second, attract) }
  }

  if machine.read_floats("bodies", ["state"]) != states(model) { fail Mismatch { job: "gravity" } }
}

fn spring(edit a: Body, edit b: Body) {
  gap = gap_between(a, b)
  distance = squared(gap).sqrt()
  for axis in 0..3 {
    impulse = gap[axis] * (0.5 * (distance - 1.0) * dt / distance)
    a.velocity[axis] += impulse * (1.0 / a.mass)
    b.velocity[axis] -= impulse * (1.0 / b.mass)
  }
}

fn attract(edit a: Body, edit b: Body) {
  gap = gap_between(a, b)
  softened = squared(gap) + 0.01
  pull = dt / (softened * softened.sqrt())
  for axis in 0..3 {
    a.velocity[axis] += gap[axis] * (pull * b.mass)
    b.velocity[axis] -= gap[axis] * (pull * a.mass)
  }
}

fn gap_between(a: Body, b: Body) -> Vector {
  arrays.map([0, 1, 2], axis => b.position[axis] - a.position[axis])
}

fn squared(v: Vector) -> F64 { v[0] * v[0] + v[1] * v[1] + v[2] * v[2] }

fn states(model: [Body]) -> List<F64> {
  model.flat_map(each => each.position.list() + each.velocity)
}
