// Runs a call on copies of its arguments, so that another core can make it ahead of its turn.
//
// A function can only reach its arguments. So if the real call turns out to have the same ones,
// with the same words in them, it would do just what the helper did.

import ./bulk
import ./instructions { Instance, Reference, first_argument, frame_base }
import ./interpreter { resume }
import ./loops/fast_loops { FastLoops }
import ./span { Span }
import ./stack { Bounds, Position, Stack }

// Neither a helper nor a guess has more registers than this, which is enough for hundreds of calls.
pub const max_stack_registers = 1 << 14

// A call that has just been entered.
pub data Entered { instance: u32, depth: Size, frame: Int, arguments: List<Int> }

pub fn Entered.of(stack: Stack, instances: [Instance]) -> Entered {
  Position { instance, window, .. } = stack.position
  first = window + first_argument
  Entered {
    instance,
    depth: stack.depth,
    frame: stack.registers[window + frame_base],
    arguments: stack.registers[first..first + instances[instance].argument_count],
  }
}

pub fn Entered.span(self, reference: Reference) -> Span {
  start = @arguments[reference.argument]
  length = if reference.is_array { @arguments[reference.argument + 1] } else { 1 }
  Span { start, end: start + length * reference.stride }
}

// An argument's words in the machine, and where they start in the helper.
data Copied { span: Span, start: Size, is_writable: Bool }

// Its words are a stack, then the copies, and then as much of the call's scratch argument as it has
// written. That one isn't copied, since earlier calls will change it. Reading any more of it is out
// of reach, so a call that finishes can't have depended on what was there.
pub type Helper {
  pub readonly call: Entered? = none,
  pub readonly work: Int = 0,
  stack_size: Size,
  words: List<Int>,
  originals: List<Int> = [],
  copies: List<Copied> = [],
  scratch: Copied? = none,
  result: Int = 0,
  fast_loops: FastLoops,
}

pub fn Helper.new(stack_size: Size, fast_loops: FastLoops) -> Helper {
  Helper { stack_size, words: List.filled(stack_size, 0), fast_loops: fast_loops.for_one_core() }
}

// What a call may use, beyond the helper's stack. A call that's only a guess might never end.
pub data Budget { depth: Size, scratch_words: Size, work: Int }

// Afterward `@call` is none if the call faulted, or needed more than a helper can give it.
pub fn Helper.attempt(
  edit self,
  instances: [Instance],
  fast_loops: FastLoops,
  memory: [Int],
  call: Entered,
  scratch: Reference?,
  budget: Budget,
) {
  instance = instances[call.instance]
  arguments = @copy_in(instance, memory, call, scratch, budget)
  bounds = Bounds {
    max_depth: budget.depth,
    max_registers: max_stack_registers,
    frames_end: @stack_size,
  }

  countdown = fast_loops.usual_countdown()
  var stack = Stack.new(instances, call.instance, 0, arguments, bounds, countdown, budget.work)
  @fast_loops.grow_like(fast_loops)
  has_finished = instance.frame_size <= @stack_size and @finishes(instances, budget, edit stack)
  @call = if has_finished { call } else { none }
  @work = budget.work - stack.allowance
  @result = stack.registers[first_argument]
}

// Returns the arguments, with the addresses of the copies.
fn Helper.copy_in(
  edit self,
  instance: Instance,
  memory: [Int],
  call: Entered,
  scratch: Reference?,
  budget: Budget,
) -> List<Int> {
  var arguments = copy call.arguments
  @words.truncate(@stack_size)
  @originals.clear()
  @copies.clear()

  // A list that grew by itself could take twice what it needs.
  size = instance.references.sum(each => if each == scratch { 0 } else { call.span(each).size() })
  scratch_size = scratch.map(each => min(call.span(each).size(), budget.scratch_words)) else 0
  @words.reserve_exact(size + scratch_size)
  @originals.reserve_exact(size)

  for reference in instance.references {
    if reference == scratch { continue }
    span = call.span(reference)
    arguments[reference.argument] = @words.size
    @copies.push(Copied { span, start: @words.size, is_writable: reference.is_writable })
    @words.extend(memory[span.start..span.end])
  }

  @originals.extend(@words[@stack_size..])
  @scratch = scratch.map(reference => Copied {
    span: call.span(reference),
    start: @words.size,
    is_writable: true,
  })

  if scratch is some(reference) { arguments[reference.argument] = @words.size }
  arguments
}

fn Helper.finishes(edit self, instances: [Instance], budget: Budget, edit stack: Stack) -> Bool {
  (max_size, tuning) = (@words.size + budget.scratch_words, copy @fast_loops.tuning)
  var looks = 0

  // allow(may-not-terminate): the stack has an allowance of work.
  loop {
    pause = resume(instances, edit @words, edit stack, edit @fast_loops) catch _ { return false }
    match pause {
      :finished => return true
      :needs_frame(words, registers)
        if words <= @stack_size
          and registers <= stack.bounds.max_registers
          and stack.depth < stack.bounds.max_depth => stack.grow_for_call(registers)
      :writes_past_end(span) if span.start <= @words.size and span.end <= max_size =>
        @words.grow_to(span.end, 0)

      // Only the runtime can plan a loop, so it should have any call that has a busy one.
      :busy_loop(_) if looks < 4 * tuning.looks_before_plan => {
        looks += 1
        stack.countdown = @fast_loops.usual_countdown()
      }
      else => return false
    }
  }
}

spec fn Helper.has_originals(self, copied: Copied, memory: [Int]) -> Bool {
  every at in 0..copied.span.end - copied.span.start {
    @originals.get(copied.start - @stack_size + at) == memory.get(copied.span.start + at)
  }
}

// If this is the call that the helper made, stores what that wrote and returns its result.
pub fn Helper.replay(self, call: Entered, edit memory: [Int]) -> Int? {
  // A wrong guess changes nothing, and a right one had the words that the real call has.
  claim if result is none { memory == old memory }
  claim if result is not none {
    @call == call and every each in @copies { @has_originals(each, old memory) }
  }

  if @call != call { return none }
  for Copied { span, start, .. } in @copies {
    if not bulk.are_equal(
      @originals[start - @stack_size..][..span.size()],
      memory[span.start..span.end],
    ) {
      return none
    }
  }

  for Copied { span, start, is_writable } in @copies {
    if is_writable {
      bulk.copy_into(edit memory[span.start..span.end], @words[start..start + span.size()])
    }
  }

  if @scratch is some(Copied { span, start, .. }) {
    bulk.copy_into(edit memory[span.start..][..@words.size - start], @words[start..])
  }

  @result
}
