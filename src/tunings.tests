// Lets the tests in tests/ run small loops in the ways that are meant for large ones.

import ../unboxed { Limits, Machine }
import ./loops/fast_loops
import ./tuning

pub type Tally = fast_loops.Tally
pub type Tuning = tuning.Tuning

pub const interpreted = tuning.interpreted

// This plans every loop at its second pass, and runs it that way whatever that costs.
pub const eager = Tuning {
  look_every: 1,
  looks_before_plan: 0,
  watch_per_segment: 0,
  min_passes: 1,
  first_credit: 1 << 50,
  reserve: 1 << 48,
}

pub const on_cores = Tuning { ..eager, min_passes_for_cores: 1, min_words_for_cores: 4, parts: 2 }

// A plan surveys any batch that might not pay, and stops at the first that doesn't.
pub const thrifty = Tuning { ..on_cores, first_credit: 0 }

pub const with_helpers = Tuning {
  ..eager,
  min_call_words: 4,
  max_call_words: 64,
  min_work_per_word: 0,
}

pub fn tuned_machine(tuning: Tuning, limits: Limits) -> Machine { Machine.tuned(tuning, limits) }

pub fn tally_of(machine: Machine) -> Tally { machine.tally() }

pub fn lane_steps_of(machine: Machine) -> Int { machine.lane_steps() }

pub fn replays_of(machine: Machine) -> Int { machine.replay_count() }
