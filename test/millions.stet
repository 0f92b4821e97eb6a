// Runs the demo's functions on millions of values, checks each answer against the same loop in
// Stet, and prints how long both took.

import arrays
import random
import unboxed { Machine }
import unboxed/script { Statement, float, perform, variable }
import ../demo/algorithms { define_algorithms }
import ../demo/orbits { define_orbiter, orbiter }

const dt = 0.001
const items = variable("items").as_writable()

// A position and then a velocity.
type State = [F64; 6]

data Mismatch { job: Text }

fn main() {
  var machine = Machine.new(), rng = random.new(1)
  define_algorithms(edit machine)
  define_orbiter(edit machine)

  var numbers = List.filled_by(2_000_000, _ => rng.below(1 << 40))
  machine.add_array("items", :int, numbers.size)
  machine.write_ints("items", [], numbers)
  time("sort Ints", numbers.size, edit machine, perform("sort", [items]), () => numbers.sort())
  if machine.read_ints("items", []) != numbers { fail Mismatch { job: "sort Ints" } }
  machine.remove_array("items")

  var states = List.filled_by(2_000_000, _ => arrays.map([0; 6], _ => rng.float() + 0.5))
  machine.add_array("items", orbiter(3), states.size)
  machine.write_floats("items", [], flattened(states))
  if machine.words_in_use() != states.size * 6 { fail Mismatch { job: "size" } }

  time("drift", states.size, edit machine, perform("drift", [items, float(dt)]), () => {
    for edit state in states {
      for axis in 0..3 { state[axis] += state[axis + 3] * dt }
    }
  })

  time(
    "midpoint step",
    states.size,
    edit machine,
    perform("midpoint_step", [items, float(dt)]),
    () => {
      for edit state in states {
        state = moved(state, gravity(moved(state, gravity(state), dt / 2.0)), dt)
      }
    },
  )

  time("sort records", states.size, edit machine, perform("sort", [items]), () => {
    states.sort_with((a, b) => squared_distance(a) < squared_distance(b))
  })

  if machine.read_floats("items", []) != flattened(states) { fail Mismatch { job: "orbiters" } }
}

fn time(job: Str, count: Size, edit machine: Machine, script: Statement, native: fn()) {
  start = Clock.monotonic()
  machine.run([script])
  middle = Clock.monotonic()
  native()
  (scripted, compiled) = (middle - start, Clock.monotonic() - middle)
  Console.print(
    "{job}, {count.with_commas()} items: {scripted.ms()} ms, and {compiled.ms()} ms in Stet"
  )
}

fn flattened(states: [State]) -> List<F64> { states.flat_map(state => state.list()) }

fn squared_distance(state: State) -> F64 {
  state[0] * state[0] + state[1] * state[1] + state[2] * state[2]
}

fn gravity(state: State) -> State {
  squared = squared_distance(state)
  pull = -1.0 / (squared * squared.sqrt())
  [state[3], state[4], state[5], state[0] * pull, state[1] * pull, state[2] * pull]
}

fn moved(take state: State, rate: State, time: F64) -> State {
  for at in 0..6 { state[at] += rate[at] * time }
  state
}
