// Times a whole simulation, in space and then in a plane. It prints its answers, which no tuning
// may change, and logs its times. An argument sets the number of bodies.

import random
import unboxed { Machine }
import unboxed/script { call, float, int, perform, variable }
import ./physics { body, define_physics }
import ./stopwatch { Stopwatch }

const bodies = variable("bodies")
const dt = float(0.001)

fn main() {
  count = Env.args().first()?.to_int() else 2_000_000
  var watch = Stopwatch.new()
  for dimensions in [u32(3), u32(2)] { simulate_bodies(count, dimensions, edit watch) }
  watch.report()
}

fn simulate_bodies(count: Size, dimensions: u32, edit watch: Stopwatch) {
  var machine = Machine.new(), rng = random.new(1)
  define_physics(edit machine)
  machine.add_array("bodies", body(dimensions), count)
  machine.write_ints("bodies", ["id"], List.filled_by(count, id => id))
  machine.write_floats("bodies", ["mass"], List.filled_by(count, _ => rng.float() + 0.5))
  for part in ["position", "velocity"] {
    numbers = List.filled_by(count * dimensions, _ => rng.float() + 0.5)
    machine.write_floats("bodies", ["state", part], numbers)
  }

  watch.lap("load")
  arguments = [bodies.as_writable(), dt]
  for _ in 0..10 {
    for job in ["drift_bodies", "runge_kutta", "springs"] {
      machine.run([perform(job, arguments)])
      watch.lap(job)
    }

    Console.print("energy {machine.evaluate(call("kinetic_energy", [bodies]))}")
    watch.lap("kinetic_energy")
  }

  machine.run([perform("sort", [bodies.as_writable()])])
  watch.lap("sort bodies")

  machine.add_array("numbers", :int, count)
  machine.write_ints("numbers", [], List.filled_by(count, _ => rng.below(1 << 40)))
  watch.lap("load")
  machine.run([perform("sort", [variable("numbers").as_writable()])])
  watch.lap("sort Ints")

  nearest = bodies.slice(int(0), int(min(count, 5000)))
  machine.run([perform("attract_all", [nearest.as_writable(), dt])])
  watch.lap("gravity")

  Console.print("energy of the nearest {machine.evaluate(call("kinetic_energy", [nearest]))}")
  Console.print(
    "positions {digest(machine.read_floats("bodies", ["state", "position"]), x => x.bits())}"
  )
  Console.print("numbers {digest(machine.read_ints("numbers", []), number => u64(number))}")
  watch.lap("read")
}

// A hash that depends on the order of the items.
fn digest<T: Plain>(items: [T], bits: fn(T) -> u64) -> u64 {
  var hash: u64 = 0
  for item in items { hash = hash.rotate_left(5) +% bits(item) }
  hash
}
