// The calls in progress: their registers, where each goes back to, and what they may still use.
// Their frames lie in the machine's memory.

import ./instructions { Call, Instance, LentLength, first_argument, frame_base, stack_top }
import ./loops/countdown { Countdown }
import ./pause { Pause }
import ./span { Span }

// `window` is where the call's registers start, in the stack's list of them.
pub data Position { instance: u32 = 0, next: Size = 0, window: Size = 0 }

// Where a call goes back to, and the register there that gets its result.
pub data Caller { position: Position = Position {}, result: u32 = 0 }

// How far the interpreter may go before it has to pause.
pub data Bounds {
  max_depth: Size,
  // The list of registers mustn't be made longer than this.
  max_registers: Int,
  // Frames and local arrays have to end by this address.
  frames_end: Int,
  // Copying or clearing this many words is left to the caller, which can use several cores.
  bulk_words: Int = Int.max_value(),
  // A call is large if the size of its smallest writable array is in this range.
  large_calls: Span = Span { start: Int.max_value(), end: Int.max_value() },
}

pub data Stack {
  position: Position,
  registers: List<Int>,
  callers: List<Caller> = [],
  depth: Size = 0,
  bounds: Bounds,
  countdown: Countdown,
  // Roughly how many more instructions may be run.
  allowance: Int,
}

// Returns a stack that's ready to run the instance with this number, in a frame at this address.
pub fn Stack.new(
  instances: [Instance],
  number: u32,
  frame: Int,
  arguments: [Int],
  bounds: Bounds,
  countdown: Countdown,
  allowance: Int = Int.max_value(),
) -> Stack {
  instance = instances[number]
  var registers = List.filled(instance.window_size(), 0)
  registers[..instance.first_registers.size].copy_from(instance.first_registers)
  registers[frame_base] = frame
  registers[stack_top] = frame + instance.frame_size
  registers[first_argument..first_argument + arguments.size].copy_from(arguments)
  Stack { position: Position { instance: number }, registers, bounds, countdown, allowance }
}

// An amount of stack: the words for frames above the current one, the calls, and the registers,
// including the current call's.
pub data StackSpace { words: Int = 0, depth: Int = 0, registers: Int = 0 }

pub inline fn Stack.space_left(self) -> StackSpace {
  StackSpace {
    words: @bounds.frames_end - @registers[@position.window + stack_top],
    depth: @bounds.max_depth - @depth,
    registers: @bounds.max_registers - @position.window,
  }
}

// Lets the stack hold one more call.
pub fn Stack.grow_for_call(edit self, registers_end: Int) {
  @registers.grow_to(registers_end, 0)
  @callers.grow_to(@depth + 1, Caller {})
}

// Puts the callee's frame on the stack, unless something has to be done first.
pub inline fn Stack.enter(edit self, caller: Instance, call: Call, callee: Instance) -> Pause? {
  if not callee.is_laid_out() { return :needs_layout(call.callee) }
  from = copy @position
  window = from.window + caller.register_count
  frame = @registers[from.window + stack_top]
  (words_end, registers_end) = (frame + callee.frame_size, window + callee.window_size())
  if words_end > @bounds.frames_end or registers_end > @registers.size or @depth >= @callers.size {
    return :needs_frame(words_end, registers_end)
  }

  @registers[from.window..].edit_split(caller.register_count, (edit ours, edit theirs) => {
    arguments = caller.arguments[call.first_argument..call.end_argument]
    edit first = theirs[..first_argument + arguments.size]
    first[..callee.first_registers.size].copy_from(callee.first_registers)
    first[frame_base] = frame
    first[stack_top] = words_end
    for index, argument in arguments {
      first[first_argument + index] = ours[argument.base] + argument.offset
    }
  })

  @callers[@depth] = Caller {
    position: Position { ..from, next: from.next + 1 },
    result: call.result,
  }

  @depth += 1
  @position = Position { instance: call.callee, window }
  @allowance -= callee.weight
  if @allowance < 0 { return :allowance_spent }
  if is_large(callee, @registers[window + first_argument..], @bounds.large_calls) {
    :large_call
  } else {
    none
  }
}

inline fn is_large(callee: Instance, arguments: [Int], sizes: Span) -> Bool {
  var fits = false
  for array in callee.arrays {
    size = arguments[Int(array.argument) + 1] * array.stride
    if size < sizes.start { return false }
    fits = fits or size < sizes.end
  }

  fits
}

pub inline fn Stack.leave(edit self, result: Int) {
  @depth -= 1
  caller = copy @callers[@depth]
  @registers[caller.position.window + caller.result] = result
  @position = caller.position
}

// The callee's registers are just after its caller's, and stay there until the next call.
pub inline fn take_length(edit registers: [Int], caller: Instance, lent: LentLength) {
  registers[lent.register] = registers[Int(caller.register_count) + first_argument + lent.argument]
}

// After a fault, gives each caller the lengths that it would have taken back when its call
// returned.
pub fn Stack.unwind_lengths(edit self, instances: [Instance]) {
  for depth in reverse 0..@depth {
    Position { instance, next, window } = copy @callers[depth].position
    for instruction in instances[instance].code[next..] {
      :take_length(lent) = instruction else break
      take_length(edit @registers[window..], instances[instance], lent)
    }
  }
}
