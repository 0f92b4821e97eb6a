// Why the interpreter has stopped, and what it needs before it can be resumed.

import ./span { Span }

pub type Pause =
  | finished
  // After one of these, the instruction that needed something is run again.
  | needs_layout(instance: u32)
  | needs_frame(words: Int, registers: Int)
  | needs_words(Int)
  | writes_past_end(Span)
  | busy_loop(number: u32)
  // These come at the top of a loop, or at the start of a function.
  | needs_cores(loop_number: u32)
  | large_call
  | allowance_spent
  // The caller has to finish the instruction.
  | long_copy(from: Span, to: Int)
  | long_clear(Span)
