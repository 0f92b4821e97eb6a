// The inner loop. It runs instructions and makes calls, and pauses if it would need the heap.

import ../errors { Cause }
import ./access {
  OutOfReach, check_length, clear_new_items, copy_words, insert_items, item_address,
  length_after_insertion, load, longer_by, move_last_item, reach, slice_of, swap_words,
}
import ./instructions {
  Address, Binary, Branch, Instance, Instruction, Item, Row, Rows, Run, first_argument,
  near_registers, stack_top,
}
import ./loops/countdown { Countdown }
import ./loops/fast_loops { FastLoops }
import ./loops/watch { look_at_loop }
import ./pause { Pause }
import ./span { Span }
import ./stack { Position, Stack, take_length }
import ./word { from_float, to_float }

pub fn resume(
  instances: [Instance],
  edit words: [Int],
  edit stack: Stack,
  edit fast: FastLoops,
) -> Pause fails Cause | OutOfReach {
  claim never allocates

  loop {
    Position { instance: number, next: entry, window } = copy stack.position
    instance = instances[number]
    code = instance.code[..]
    edit registers = stack.registers[window..window + near_registers]
    var next: Size = entry
    loop {
      instruction = code[next]
      next += 1
      match instruction {
        :constant(to, word) => registers[to] = word
        :move(on) => registers[on.to] = registers[on.from]
        :move_far(to, from) => {
          stack.registers[window + to] = stack.registers[window + from]
          stack.position.next = next
          break
        }
        :load(to, from) => registers[to] = load(words, at(registers, from))
        :store(target, from) => {
          to = at(registers, target)
          if to >= words.size { return past_end(edit stack.position, next, to, 1) }
          words[to] = registers[from]
        }
        :copy(on) => {
          (to, from) = (at(registers, on.to), reach(words, at(registers, on.from), on.size))
          if to > words.size - on.size { return past_end(edit stack.position, next, to, on.size) }
          copy_words(edit words, from, to, on.size)
        }
        :zero(target, size) => {
          to = at(registers, target)
          if to > words.size - size { return past_end(edit stack.position, next, to, size) }
          words[to..to + size].fill(0)
        }
        :swap(on) => {
          (to, from) = row_in(words, registers, on)
          swap_words(edit words, to, from, on.size)
        }
        :item(item) => _ = find(edit registers, item)
        :slice(to, to_length, run, first, last) => {
          (start, end, length) = (registers[first], registers[last], registers[run.length])
          (address, count) = slice_of(at(registers, run.first), length, run.stride, start, end)
          registers[to] = address
          registers[to_length] = count
        }
        :copy_items(target, source) => {
          (target_length, length) = (registers[target.length], registers[source.length])
          if target_length != length { fail :unequal_lengths(target_length, length) }
          size = length * source.stride
          (to, from) =
            (at(registers, target.first), reach(words, at(registers, source.first), size))
          if to > words.size - size { return past_end(edit stack.position, next, to, size) }
          if size >= stack.bounds.bulk_words {
            stack.position.next = next
            return :long_copy(Span { start: from, end: from + size }, to)
          }

          copy_words(edit words, from, to, size)
          stack.allowance -= size
        }
        :push_array(to, count, max_count, stride) => {
          (start, length, room) = (registers[stack_top], registers[count], registers[max_count])
          check_length(length, room)
          top = room.checked_mul(stride)?.checked_add(start) else fail :out_of_memory
          if top > min(stack.bounds.frames_end, words.size) {
            stack.position.next = next - 1
            return :needs_words(top)
          }

          registers[to] = start
          registers[stack_top] = top
          end = start + length * stride
          if end - start >= stack.bounds.bulk_words {
            stack.position.next = next
            return :long_clear(Span { start, end })
          }

          words[start..end].fill(0)
          stack.allowance -= end - start
        }
        :add_item(to, run, room) => {
          (first, length) = (at(registers, run.first), registers[run.length])
          registers[run.length] = longer_by(1, length, registers[room])
          registers[to] = first + length * run.stride
        }
        :insert(run, room, index, source) => {
          (length, position) = (registers[run.length], registers[index])
          wanted =
            length_after_insertion(length, registers[room], position, registers[source.length])
          (first, from) = (at(registers, run.first), at(registers, source.first))
          stack.allowance -= insert_items(
            edit words,
            first,
            length,
            run.stride,
            position,
            from,
            wanted - length,
          )
          registers[run.length] = wanted
        }
        :remove_item(run, index) => {
          (first, length) = (at(registers, run.first), registers[run.length])
          move_last_item(edit words, first, length, run.stride, registers[index])
          registers[run.length] = length - 1
        }
        :set_length(run, room, count) => {
          (first, length, wanted) =
            (at(registers, run.first), registers[run.length], registers[count])
          check_length(wanted, registers[room])
          clear_new_items(edit words, first, length, run.stride, wanted)
          registers[run.length] = wanted
          stack.allowance -= max(wanted - length, 0) * run.stride
        }

        :add_int(on) => on_ints(edit registers, on, (a, b) => a.checked_add(b))
        :subtract_int(on) => on_ints(edit registers, on, (a, b) => a.checked_sub(b))
        :multiply_int(on) => on_ints(edit registers, on, (a, b) => a.checked_mul(b))
        :divide_int(on) => {
          if registers[on.right] == 0 { fail :division_by_zero }
          on_ints(edit registers, on, (a, b) => a.checked_div(b))
        }
        :remainder_int(on) => {
          if registers[on.right] == 0 { fail :division_by_zero }

          // Dividing the least Int by -1 overflows, though its remainder doesn't.
          on_ints(edit registers, on, (a, b) => if b == -1 { 0 } else { a % b })
        }
        :negate_int(on) => registers[on.to] = 0.checked_sub(registers[on.from]) else fail :overflow

        :add_float(on) => on_floats(edit registers, on, (a, b) => a + b)
        :subtract_float(on) => on_floats(edit registers, on, (a, b) => a - b)
        :multiply_float(on) => on_floats(edit registers, on, (a, b) => a * b)
        :divide_float(on) => on_floats(edit registers, on, (a, b) => a / b)
        :float_function(function, on) => {
          registers[on.to] = from_float(function.apply(to_float(registers[on.from])))
        }
        :to_float(on) => registers[on.to] = from_float(F64(registers[on.from]))
        :to_int(on) => registers[on.to] = to_float(registers[on.from]).to_int() else fail :overflow

        :add_floats(on) => on_rows(edit words, registers, on, (a, b) => a + b)
        :subtract_floats(on) => on_rows(edit words, registers, on, (a, b) => a - b)
        :multiply_floats(on) => on_rows(edit words, registers, on, (a, b) => a * b)
        :divide_floats(on) => on_rows(edit words, registers, on, (a, b) => a / b)
        :negate_floats(on) => on_row(edit words, registers, on, a => -a)
        :scale_floats(on, by) => {
          factor = to_float(registers[by])
          on_row(edit words, registers, on, a => a * factor)
        }
        :add_scaled_floats(on, by) => {
          factor = to_float(registers[by])
          on_rows(edit words, registers, on, (a, b) => a + b * factor)
        }
        :dot_floats(to, left, right, size) =>
          registers[to] = from_float(dot(words, at(registers, left), at(registers, right), size))

        :jump(target) => next = target
        :test(condition, when, target) => if (registers[condition] != 0) == when { next = target }
        :less_int(on) => if registers[on.left] < registers[on.right] { next = on.target }
        :at_most_int(on) => if registers[on.left] <= registers[on.right] { next = on.target }
        :equal_int(on) => if registers[on.left] == registers[on.right] { next = on.target }
        :unequal_int(on) => if registers[on.left] != registers[on.right] { next = on.target }
        :less_float(on, when) => if compare(registers, on, (a, b) => a < b) == when {
          next = on.target
        }
        :at_most_float(on, when) => if compare(registers, on, (a, b) => a <= b) == when {
          next = on.target
        }
        :equal_float(on, when) => if compare(registers, on, (a, b) => a == b) == when {
          next = on.target
        }
        :enter_loop(entered, counter, end) => {
          is_long = registers[end].checked_sub(registers[counter]) is some(span)
            and span > fast.tuning.min_passes
          if not is_long and not stack.countdown.is_over() { continue }
          stack.position.next = next
          if look_at_loop(instance, entered, edit words, edit stack, edit fast) is some(pause) {
            return pause
          }

          break
        }
        :repeat(top) => next = go_around(top, edit stack.countdown)
        :count_up(on) => {
          count = registers[on.left] + 1
          registers[on.left] = count
          if count < registers[on.right] { next = go_around(on.target, edit stack.countdown) }
        }
        :count_time(time) => {
          fast.count_time(time)

          // Staying in the inner loop made other instructions a tenth slower, as it was compiled.
          stack.position.next = next
          break
        }
        :check_apart(first, second, positions) => {
          if span_of(registers, first).overlaps(span_of(registers, second)) {
            fail :overlapping_arguments(positions.0, positions.1)
          }
        }
        :refuse_call(positions) => fail :overlapping_arguments(positions.0, positions.1)
        :take_length(lent) => {
          take_length(edit stack.registers[window..], instance, lent)
          stack.position.next = next
          break
        }
        :two_moves(first, second) => {
          registers[first.to] = registers[first.from]
          registers[second.to] = registers[second.from]
          next += 1
        }
        :two_loads(first, from_first, second, from_second) => {
          registers[first] = load(words, at(registers, from_first))
          registers[second] = load(words, at(registers, from_second))
          next += 1
        }
        :two_items(first, second) => {
          _ = find(edit registers, first)
          _ = find(edit registers, second)
          next += 1
        }
        :load_item(item, to, offset) => {
          address = find(edit registers, item)
          registers[to] = load(words, address + offset)
          next += 1
        }
        :copy_item(target, source) => {
          (to, from) = (find(edit registers, target), find(edit registers, source))
          size = target.run.stride
          if to > words.size - size { continue }  // The plain copy will pause for that.
          copy_words(edit words, reach(words, from, size), to, size)
          next += 2
        }
        :call(call) => {
          stack.position.next = next - 1
          if stack.enter(instance, call, instances[call.callee]) is some(pause) { return pause }

          break
        }
        :return => {
          if stack.depth == 0 { return :finished }
          result = registers[first_argument]
          stack.leave(result)
          break
        }
      }
    }
  }
}

// Now and then a loop goes back to its `enter_loop`, which is how busy ones are found.
inline fn go_around(top: u32, edit countdown: Countdown) -> Size {
  countdown.count_pass()
  if not countdown.is_over() { return top }
  top - 1
}

inline fn past_end(edit position: Position, next: Size, start: Int, size: Int) -> Pause {
  position.next = next - 1
  :writes_past_end(Span { start, end: start + size })
}

inline fn row_in(words: [Int], registers: [Int], on: Row) -> (Int, Int) fails OutOfReach {
  (reach(words, at(registers, on.to), on.size), reach(words, at(registers, on.from), on.size))
}

inline fn at(registers: [Int], address: Address) -> Int { registers[address.base] + address.offset }

inline fn find(edit registers: [Int], item: Item) -> Int fails Cause {
  run = item.run
  address =
    item_address(at(registers, run.first), registers[run.length], run.stride, registers[item.index])
  registers[item.to] = address
  address
}

inline fn span_of(registers: [Int], run: Run) -> Span {
  start = at(registers, run.first)
  Span { start, end: start + registers[run.length] * run.stride }
}

// `combine` returns none if the answer doesn't fit.
inline fn on_ints(edit registers: [Int], on: Binary, combine: fn(Int, Int) -> Int?) fails Cause {
  registers[on.to] = combine(registers[on.left], registers[on.right]) else fail :overflow
}

inline fn on_floats(edit registers: [Int], on: Binary, combine: fn(F64, F64) -> F64) {
  registers[on.to] =
    from_float(combine(to_float(registers[on.left]), to_float(registers[on.right])))
}

inline fn on_rows(edit words: [Int], registers: [Int], on: Rows, combine: fn(F64, F64) -> F64)
    fails OutOfReach {
  (to, left) = row_in(words, registers, Row { to: on.to, from: on.left, size: on.size })
  right = reach(words, at(registers, on.right), on.size)
  for_lanes(on.size, lane => {
    words[to + lane] =
      from_float(combine(to_float(words[left + lane]), to_float(words[right + lane])))
  })
}

inline fn on_row(edit words: [Int], registers: [Int], on: Row, change: fn(F64) -> F64)
    fails OutOfReach {
  (to, from) = row_in(words, registers, on)
  for_lanes(on.size, lane => {
    words[to + lane] = from_float(change(to_float(words[from + lane])))
  })
}

inline fn dot(words: [Int], first: Int, second: Int, size: u32) -> F64 fails OutOfReach {
  (left, right) = (reach(words, first, size), reach(words, second, size))
  var total = 0.0
  for_lanes(size, lane => {
    total += to_float(words[left + lane]) * to_float(words[right + lane])
  })

  total
}

// Most rows are so short that setting up a loop would take longer than the work.
inline fn for_lanes(size: u32, visit: fn(Int)) {
  if size == 3 {
    for lane in 0..3 { visit(lane) }
  } else if size == 2 {
    for lane in 0..2 { visit(lane) }
  } else if size == 6 {
    for lane in 0..6 { visit(lane) }
  } else if size == 4 {
    for lane in 0..4 { visit(lane) }
  } else {
    for lane in 0..Int(size) { visit(lane) }
  }
}

inline fn compare(registers: [Int], on: Branch, test: fn(F64, F64) -> Bool) -> Bool {
  test(to_float(registers[on.left]), to_float(registers[on.right]))
}
