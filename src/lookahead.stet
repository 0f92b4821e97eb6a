// Uses the other cores for a series of large calls, such as those of a recursive sort. It guesses
// which calls come next, and has helpers make them all at once. A wrong guess only wastes time,
// since a helper's work is only used if the real call turns out to be the same.

import ./access { OutOfReach }
import ./helper { Budget, Entered, Helper, max_stack_registers }
import ./instructions { Instance, Reference, first_argument }
import ./interpreter { resume }
import ./loops/fast_loops { FastLoops }
import ./span { Span }
import ./stack { Bounds, Position, Stack }
import ./tuning { Tuning }

// A helper gives up after this much work for each word of the largest call that it may be given.
const max_work_per_word = 4096
const max_guessing_work = 50_000

// A guessed call may never end. So it only gets this many times the work that the script has really
// done since the last guesses, and what's wasted stays in proportion to the script.
const max_guess_ratio = 4

// A function stops being tried once it has wasted this much in a row.
const max_waste = 1024
const waste_of_helpers = 64

pub type Lookahead {
  helpers: List<Helper> = [],
  // The helpers whose calls are still to come, with the next one last.
  waiting: List<Size> = [],
  // The sum of the addresses of the arrays in this script's latest large call.
  last_place: Int? = none,
  // What the stack's allowance was when helpers were last started in this script.
  last_allowance: Int = Int.max_value(),
  waste: Map<u32, Int> = Map(),
  pub readonly replay_count: Int = 0,
}

pub fn Lookahead.new() -> Lookahead { Lookahead {} }

// Gives back the helpers' memory.
pub fn Lookahead.end_script(edit self) {
  (@helpers, @waiting, @last_place, @last_allowance) = ([], [], none, Int.max_value())
}

pub fn Lookahead.is_hopeless(self, instance: u32) -> Bool {
  (@waste.get(instance) else 0) >= max_waste
}

// The stack has just entered a large call. If a helper can make that, this returns from it. Frames
// may go on up to the address `memory_limit`.
pub fn Lookahead.offer(
  edit self,
  instances: [Instance],
  fast_loops: FastLoops,
  edit memory: [Int],
  memory_limit: Int,
  edit stack: Stack,
) {
  Position { instance, window, .. } = copy stack.position
  @waste.increment(instance)

  // Guessing allocates, so it waits until large calls are seen to move from one place to another.
  place = instances[instance].arrays.sum(
    array => stack.registers[window + first_argument + array.argument]
  )
  if (replace(edit @last_place, place) else place) == place { return }
  (call, tuning) = (Entered.of(stack, instances), fast_loops.tuning)

  // This also means that a call which fits in a helper's stack would have fitted in the machine's.
  if memory_limit - call.frame < words_for_helpers(tuning.helpers, tuning.max_call_words) { return }

  // A helper's call may take this many registers. If the script has fewer left, the real call might
  // run out of them and fault, where the helper's had finished.
  if stack.space_left().registers < max_stack_registers { return }
  size = size_of(call, instances)
  if @waiting.is_empty() {
    // It looks for calls that are about as large as this one, and goes inside those that are
    // larger.
    stack.bounds.large_calls = Span { start: size * 2 / 3, end: size * 3 / 2 + 1 }
    @start_helpers(instances, fast_loops, memory, stack)
  }

  if @waiting.pop() is some(number) {
    if @helpers[number].replay(call, edit memory) is some(result) {
      stack.leave(result)
      stack.allowance -= @helpers[number].work
      @replay_count += 1
      if number > 0 and @helpers[number].work >= size * tuning.min_work_per_word {
        @waste[call.instance] = 0
      }
    } else {
      @waiting.clear()
    }
  }

  if @waiting.is_empty() { stack.bounds.large_calls = large_calls(tuning) }
}

pub fn large_calls(tuning: Tuning) -> Span {
  Span { start: tuning.min_call_words, end: tuning.max_call_words }
}

// A helper has a stack, its copies, their originals and its scratch, each of up to twice a call's
// size.
fn words_for_helpers(count: Size, max_call_words: Size) -> Int { count * 8 * max_call_words }

fn size_of(call: Entered, instances: [Instance]) -> Int {
  instances[call.instance].arrays.map(array => call.span(array).size()).min()
    else panic("a large call has an array")
}

fn Lookahead.start_helpers(
  edit self,
  instances: [Instance],
  fast_loops: FastLoops,
  memory: [Int],
  stack: Stack,
) {
  if stack.position.window > max_stack_registers { return }

  // A helper may have this many words for its copies, as many for its scratch, and for its stack.
  helper_words = 2 * fast_loops.tuning.max_call_words
  calls = guess_calls(instances, fast_loops, stack)
  var jobs = List<Job>()
  for at in 0..calls.size {
    jobs.push(job_for(instances, calls, at, helper_words, memory.size) else break)
  }

  if jobs.size < 2 { return }

  @waste[calls[0].instance] += waste_of_helpers
  max_work = helper_words * max_work_per_word
  real_work = replace(edit @last_allowance, stack.allowance) - stack.allowance
  guess_work = min(max_work / max_guess_ratio, real_work) * max_guess_ratio

  // An eighth of the stack's words are left for the helper's registers and banks.
  for _ in @helpers.size..jobs.size {
    @helpers.push(Helper.new(helper_words - helper_words / 8, fast_loops))
  }

  @helpers[..jobs.size].parallel_each((number, edit helper) => {
    Job { call, scratch } = jobs[number]
    budget = Budget {
      depth: stack.bounds.max_depth - call.depth,
      scratch_words: helper_words,
      work: if number == 0 { max_work } else { guess_work },  // The first call is the real one.
    }

    helper.attempt(instances, fast_loops, memory, call, scratch, budget)
  })

  @waiting = List.filled_by(jobs.size, at => jobs.size - 1 - at)
}

data Job { call: Entered, scratch: Reference? }

// A call may share one writable argument with the others, in the hope that it's only scratch.
fn job_for(
  instances: [Instance],
  calls: [Entered],
  at: Size,
  helper_words: Size,
  word_count: Size,
) -> Job? {
  call = calls[at]
  references = instances[call.instance].references
  others = (calls[..at] + calls[at + 1..]).flat_map(other => {
    instances[other.instance].references
      .filter(each => each.is_writable)
      .map(each => other.span(each))
  })

  shared = references.filter(each => others.any(other => other.overlaps(call.span(each))))
  own = references.filter(each => not shared.has(each))
  is_suitable = shared.size <= 1
    and shared.all(each => each.is_writable)
    and own.any(each => each.is_writable)
    and own.sum(each => call.span(each).size()) <= helper_words
    and references.all(each => call.span(each).end <= word_count)
  if is_suitable { Job { call, scratch: shared.first() } } else { none }
}

// Runs on in a copy of the stack that has no memory. It skips each large call, and the rest of any
// function that needs memory.
fn guess_calls(instances: [Instance], fast_loops: FastLoops, real: Stack) -> List<Entered> {
  // The real stack's lists are as long as its deepest call has ever needed.
  in_use = real.registers[..real.position.window + instances[real.position.instance].window_size()]
  var stack = Stack {
    ..real,
    registers: in_use,
    callers: real.callers[..real.depth],
    bounds: Bounds { ..real.bounds, frames_end: Int.max_value() },
    allowance: max_guessing_work,
  }

  var fast = fast_loops.for_one_core()
  var nothing = List<Int>()
  var calls = [Entered.of(real, instances)].list()
  fast.grow_like(fast_loops)
  stack.leave(0)

  // allow(may-not-terminate): the stack has an allowance of work.
  while calls.size < fast.tuning.helpers {
    pause = resume(instances, edit nothing, edit stack, edit fast) catch failure {
      if failure is not OutOfReach(_) or stack.depth == 0 { break }
      stack.leave(0)
      continue
    }

    match pause {
      :large_call => calls.push(Entered.of(stack, instances))
      :needs_frame(_, registers)
          if registers <= max_stack_registers and stack.depth < stack.bounds.max_depth => {
        stack.grow_for_call(registers)
        continue
      }
      :finished | :allowance_spent => break
      else => if stack.depth == 0 { break }
    }

    stack.leave(0)
  }

  calls
}
