// The inner loop. It runs instructions and makes calls, and pauses if it would need the heap.

import ../errors { Cause }
import ./instructions {
  Binary, Branch, Call, FloatFunction, Instance, Instruction, Operand, Run, Unary, first_reference,
  frame_base, stack_top,
}
import ./word { from_float, to_float }

// `window` is where the frame's base addresses start, in the stack's list of them.
pub data Position { instance: u32, next: Size, window: Size }

pub data Stack {
  position: Position,
  bases: List<Size> = [],
  callers: List<Position> = [],
  depth: Size = 0,
}

// After a pause, the instruction that needed something is run again.
pub type Pause =
  | finished
  | needs_layout(instance: u32)
  | needs_frame(words: Int, bases: Int)
  | needs_words(Int)

type Exit = call(Call) | return | needs_words(Int)

pub fn resume(instances: [Instance], edit words: [Int], edit stack: Stack) -> Pause fails Cause {
  claim never allocates

  loop {
    Position { instance: number, next, window } = copy stack.position
    instance = instances[number]
    (exit, at_instruction) = run_frame(instance.code, next, edit words, edit stack.bases[window..])
    stack.position.next = at_instruction
    match exit {
      :call(call) => if enter(instance, call, instances[call.callee], words.size, edit stack)
          is some(pause) {
        return pause
      }
      :return => {
        if stack.depth == 0 { return :finished }
        stack.depth -= 1
        stack.position = stack.callers[stack.depth]
      }
      :needs_words(end) => return :needs_words(end)
    }
  }
}

// Puts the callee's frame on the stack, unless something has to be done first.
inline fn enter(
  caller: Instance,
  call: Call,
  callee: Instance,
  word_count: Size,
  edit stack: Stack,
) -> Pause? {
  if not callee.is_laid_out() { return :needs_layout(call.callee) }
  edit bases = stack.bases[stack.position.window..]
  frame = bases[stack_top]
  (words_end, bases_end) = (frame + callee.frame_size, Int(caller.base_count) + callee.base_count)
  if words_end > word_count or bases_end > bases.size or stack.depth >= stack.callers.size {
    return :needs_frame(words_end, stack.position.window + bases_end)
  }

  window = Int(caller.base_count)
  bases[window + frame_base] = frame
  bases[window + stack_top] = words_end
  for index, argument in caller.arguments[call.first_argument..call.end_argument] {
    bases[window + first_reference + index] = at(bases, argument)
  }

  stack.callers[stack.depth] = Position { ..stack.position, next: stack.position.next + 1 }
  stack.depth += 1
  stack.position = Position {
    instance: call.callee,
    next: 0,
    window: stack.position.window + window,
  }

  none
}

// Runs until the code needs more than its own frame. Returns why, and where it stopped.
inline fn run_frame(
  code: [Instruction],
  entry: Size,
  edit words: [Int],
  edit bases: [Size],
) -> (Exit, Size) fails Cause {
  var next = entry
  loop {
    instruction = code[next]
    next += 1
    match instruction {
      :constant(to, word) => words[at(bases, to)] = word
      :copy_word(move) => words[at(bases, move.to)] = words[at(bases, move.from)]
      :copy(move, size) => copy_words(edit words, at(bases, move.from), at(bases, move.to), size)
      :zero(to, size) => words[at(bases, to)..at(bases, to) + size].fill(0)
      :swap(first, second, size) =>
        swap_words(edit words, at(bases, first), at(bases, second), size)
      :point(base, address) => bases[base] = address
      :item(base, run, index) => {
        (first, length) = (at(bases, run.first), words[at(bases, run.length)])
        bases[base] = item_address(first, length, run.stride, words[at(bases, index)])
      }
      :slice(base, length_offset, run, first, last) => {
        (start, end, length) =
          (words[at(bases, first)], words[at(bases, last)], words[at(bases, run.length)])
        if not 0 <= start <= end <= length { fail :slice_out_of_range(start, end, length) }
        bases[base] = at(bases, run.first) + start * run.stride
        words[bases[frame_base] + length_offset] = end - start
      }
      :copy_items(to, from) => {
        (room, length) = (words[at(bases, to.length)], words[at(bases, from.length)])
        if room != length { fail :unequal_lengths(room, length) }
        copy_words(edit words, at(bases, from.first), at(bases, to.first), length * from.stride)
      }
      :push_array(run) => {
        (start, length) = (bases[stack_top], words[at(bases, run.length)])
        if length < 0 { fail :negative_length(length) }
        end = length.checked_mul(run.stride)?.checked_add(start) else fail :out_of_memory
        if end > words.size { return (:needs_words(end), next - 1) }
        words[start..end].fill(0)
        bases[run.first.base] = start
        bases[stack_top] = end
      }
      :copy_base(to, from) => bases[to] = bases[from]

      :add_int(on) => on_ints(edit words, bases, on, (a, b) => a.checked_add(b))
      :subtract_int(on) => on_ints(edit words, bases, on, (a, b) => a.checked_sub(b))
      :multiply_int(on) => on_ints(edit words, bases, on, (a, b) => a.checked_mul(b))
      :divide_int(on) => {
        if words[at(bases, on.right)] == 0 { fail :division_by_zero }
        on_ints(edit words, bases, on, (a, b) => a.checked_div(b))
      }
      :remainder_int(on) => {
        if words[at(bases, on.right)] == 0 { fail :division_by_zero }

        // Dividing the least Int by -1 overflows, though its remainder doesn't.
        on_ints(edit words, bases, on, (a, b) => if b == -1 { 0 } else { a % b })
      }
      :negate_int(on) =>
        words[at(bases, on.to)] = 0.checked_sub(words[at(bases, on.from)]) else fail :overflow

      :add_float(on) => on_floats(edit words, bases, on, (a, b) => a + b)
      :subtract_float(on) => on_floats(edit words, bases, on, (a, b) => a - b)
      :multiply_float(on) => on_floats(edit words, bases, on, (a, b) => a * b)
      :divide_float(on) => on_floats(edit words, bases, on, (a, b) => a / b)
      :float_function(function, on) => {
        words[at(bases, on.to)] = from_float(apply(function, to_float(words[at(bases, on.from)])))
      }
      :to_float(on) => words[at(bases, on.to)] = from_float(F64(words[at(bases, on.from)]))
      :to_int(on) => {
        words[at(bases, on.to)] = to_float(words[at(bases, on.from)]).to_int() else fail :overflow
      }

      :add_floats(on, size) => on_rows(edit words, bases, on, size, (a, b) => a + b)
      :subtract_floats(on, size) => on_rows(edit words, bases, on, size, (a, b) => a - b)
      :multiply_floats(on, size) => on_rows(edit words, bases, on, size, (a, b) => a * b)
      :divide_floats(on, size) => on_rows(edit words, bases, on, size, (a, b) => a / b)
      :negate_floats(on, size) => on_row(edit words, bases, on, size, a => -a)
      :scale_floats(on, size) => {
        factor = to_float(words[at(bases, on.right)])
        on_row(edit words, bases, Unary { to: on.to, from: on.left }, size, a => a * factor)
      }
      :add_scaled_floats(on, by, size) => {
        factor = to_float(words[at(bases, by)])
        on_rows(edit words, bases, on, size, (a, b) => a + b * factor)
      }
      :dot_floats(on, size) => {
        (left, right) = (at(bases, on.left), at(bases, on.right))
        var total = 0.0
        for_lanes(size, lane => {
          total += to_float(words[left + lane]) * to_float(words[right + lane])
        })

        words[at(bases, on.to)] = from_float(total)
      }

      :jump(target) => next = target
      :test(condition, when, target) => if (words[at(bases, condition)] != 0) == when {
        next = target
      }
      :less_int(on) => if is_taken(words, bases, on, (a, b) => a < b) { next = on.target }
      :equal_int(on) => if is_taken(words, bases, on, (a, b) => a == b) { next = on.target }
      :less_float(on) => if is_taken(words, bases, on, (a, b) => to_float(a) < to_float(b)) {
        next = on.target
      }
      :at_most_float(on) => if is_taken(words, bases, on, (a, b) => to_float(a) <= to_float(b)) {
        next = on.target
      }
      :equal_float(on) => if is_taken(words, bases, on, (a, b) => to_float(a) == to_float(b)) {
        next = on.target
      }
      :count_up(counter, end, target) => {
        count = words[at(bases, counter)] + 1
        words[at(bases, counter)] = count
        if count < words[at(bases, end)] { next = target }
      }
      :check_apart(first, second, positions) => {
        if span(words, bases, first).overlaps(span(words, bases, second)) {
          fail :overlapping_arguments(positions.0, positions.1)
        }
      }
      :call(call) => return (:call(call), next - 1)
      :return => return (:return, next - 1)
    }
  }
}

inline fn at(bases: [Size], operand: Operand) -> Int { bases[operand.base] + operand.offset }

inline fn item_address(first: Int, length: Int, stride: u32, index: Int) -> Size fails Cause {
  claim succeeds == (0 <= index < length)
  claim if succeeds {
    first <= result and result + stride <= first + length * stride
  }

  if not 0 <= index < length { fail :index_out_of_range(index, length) }
  first + index * stride
}

// The words from `start` to just before `end`.
data Span { start: Int, end: Int }

spec fn Span.has(self, word: Int) -> Bool { @start <= word < @end }

inline fn span(words: [Int], bases: [Size], run: Run) -> Span {
  start = at(bases, run.first)
  Span { start, end: start + words[at(bases, run.length)] * run.stride }
}

inline fn Span.overlaps(self, other: Span) -> Bool {
  claim result == any word: Int { @has(word) and other.has(word) }

  spec first = max(@start, other.start)
  prove if first < min(@end, other.end) { @has(first) and other.has(first) }
  max(@start, other.start) < min(@end, other.end)
}

// The two may overlap.
inline fn copy_words(edit words: [Int], from: Int, to: Int, size: Int) {
  claim every index in 0..words.size {
    words[index] == (old words)[if to <= index < to + size { index - to + from } else { index }]
  }

  // A size that's known here becomes a few moves, in place of a call.
  match size {
    2 => words.copy_items(from, to, 2)
    3 => words.copy_items(from, to, 3)
    4 => words.copy_items(from, to, 4)
    6 => words.copy_items(from, to, 6)
    else => words.copy_items(from, to, size)
  }
}

// Two values of one type are either in the same place or apart, since no type contains itself.
inline fn swap_words(edit words: [Int], first: Int, second: Int, size: Int) {
  for lane in 0..size { words.swap(first + lane, second + lane) }
}

// `combine` returns none if the answer doesn't fit.
inline fn on_ints(edit words: [Int], bases: [Size], on: Binary, combine: fn(Int, Int) -> Int?)
    fails Cause {
  answer = combine(words[at(bases, on.left)], words[at(bases, on.right)]) else fail :overflow
  words[at(bases, on.to)] = answer
}

inline fn on_floats(edit words: [Int], bases: [Size], on: Binary, combine: fn(F64, F64) -> F64) {
  answer = combine(to_float(words[at(bases, on.left)]), to_float(words[at(bases, on.right)]))
  words[at(bases, on.to)] = from_float(answer)
}

inline fn on_rows(
  edit words: [Int],
  bases: [Size],
  on: Binary,
  size: u32,
  combine: fn(F64, F64) -> F64,
) {
  (to, left, right) = (at(bases, on.to), at(bases, on.left), at(bases, on.right))
  for_lanes(size, lane => {
    words[to + lane] =
      from_float(combine(to_float(words[left + lane]), to_float(words[right + lane])))
  })
}

inline fn on_row(edit words: [Int], bases: [Size], on: Unary, size: u32, change: fn(F64) -> F64) {
  (to, from) = (at(bases, on.to), at(bases, on.from))
  for_lanes(size, lane => {
    words[to + lane] = from_float(change(to_float(words[from + lane])))
  })
}

// Most rows are so short that setting up a loop would take longer than the work.
inline fn for_lanes(size: u32, visit: fn(Int)) {
  match size {
    2 => for lane in 0..2 { visit(lane) }
    3 => for lane in 0..3 { visit(lane) }
    4 => for lane in 0..4 { visit(lane) }
    6 => for lane in 0..6 { visit(lane) }
    else => for lane in 0..Int(size) { visit(lane) }
  }
}

inline fn is_taken(words: [Int], bases: [Size], on: Branch, test: fn(Int, Int) -> Bool) -> Bool {
  test(words[at(bases, on.left)], words[at(bases, on.right)]) == on.when
}

inline fn apply(function: FloatFunction, number: F64) -> F64 {
  match function {
    :negate => -number
    :abs => number.abs()
    :floor => number.floor()
    :sqrt => number.sqrt()
    :sin => number.sin_full_range()
    :cos => number.cos_full_range()
    :exp => number.exp()
    :ln => number.ln()
  }
}
