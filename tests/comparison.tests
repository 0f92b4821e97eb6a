// Runs a script in a faster way and in the interpreter, and expects that a host can't tell which.

import unboxed { Machine }
import unboxed/errors { Fault }
import unboxed/script { Statement }
import ../src/tunings { Tally, Tuning, interpreted, replays_of, tally_of }

// What a host can see after a script, and then how much of the script was run in each faster way.
// Numbers are kept as text, so that a NaN matches itself.
pub data Outcome {
  ending: Text,
  contents: List<Text>,
  layout_count: Size,
  tally: Tally,
  replays: Int,
}

// The ending of a script that neither returns a value nor faults.
pub const no_result = "no result"

// Runs a script, and returns its answer or its fault.
pub fn ending_of(edit machine: Machine, script: [Statement]) -> Text {
  answer = machine.run(script) catch Fault(fault) { return "{fault}" }
  answer.map(value => "{value}") else no_result
}

// Runs a script, and then reads these arrays. Each has to be made only of Ints, or only of Floats.
pub fn outcome_of(edit machine: Machine, script: [Statement], arrays: [Str]) -> Outcome {
  (before, replays_before) = (tally_of(machine), replays_of(machine))
  ending = ending_of(edit machine, script)
  after = tally_of(machine)
  Outcome {
    ending,
    contents: arrays.map(name => bits_of(machine, name)),
    layout_count: machine.layout_count(),
    tally: Tally {
      batched: after.batched - before.batched,
      spread: after.spread - before.spread,
      merged: after.merged - before.merged,
      merged_on_cores: after.merged_on_cores - before.merged_on_cores,
    },
    replays: replays_of(machine) - replays_before,
  }
}

fn bits_of(machine: Machine, array: Str) -> Text {
  "{machine.read_ints(array, [])}" catch _ {
    "{machine.read_floats(array, []).map(number => number.bits())}"
  }
}

// Returns the outcome with this tuning. `run` makes a new machine for the tuning that it's given.
// A failure shows `seed`, for a test that tries many.
pub fn compare_with_interpreter(
  tuning: Tuning,
  run: fn(Tuning) -> Outcome,
  seed: u32? = none,
) -> ignorable Outcome {
  (found, wanted) = (run(tuning), run(interpreted))
  expect (seed, found.ending) == (seed, wanted.ending)
  expect (seed, found.contents) == (seed, wanted.contents)
  expect (seed, found.layout_count) == (seed, wanted.layout_count)
  found
}
