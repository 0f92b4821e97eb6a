import ./instructions { frame_base }
import ./stack { Bounds }
import ./tuning { Tuning }

fn slot(offset: u32) -> Address { Address { base: frame_base, offset } }

// Runs code whose registers from 2 on start with these arguments, and whose frame with these words.
// Returns both as they end up.
fn run_code(code: [Instruction], arguments: [Int], frame: [Int] = []) -> (List<Int>, List<Int>) {
  var words = copy frame, fast = FastLoops.new(Tuning {})
  instances = [Instance { code: code + [:return] }]
  bounds = Bounds { max_depth: 0, max_registers: 0, frames_end: 0 }
  var stack = Stack.new(instances, 0, 0, [], bounds, fast.usual_countdown())
  stack.registers[2..2 + arguments.size].copy_from(arguments)
  _ = resume(instances, edit words, edit stack, edit fast)
  (stack.registers[2..], words)
}

test "a loop adds up the second field of each item" {
  [counter, length, total, item, field]: [u8; 5] = [2, 3, 4, 5, 6]
  code: List<Instruction> = [
    :item(Item { to: item, run: Run { first: slot(0), length, stride: 2 }, index: counter }),
    :load(field, Address { base: item, offset: 1 }),
    :add_int(Binary { to: total, left: total, right: field }),
    :count_up(Branch { left: counter, right: length, target: 0 }),
  ]

  expect run_code(code, [0, 3, 0, 0, 0], [1, 10, 2, 20, 3, 30]).0[2] == 60
}

test "an index has to be inside its run" {
  index = each(-1, 2, Int.max_value(), Int.min_value())
  code: List<Instruction> = [
    :item(Item { to: 4, run: Run { first: slot(0), length: 3, stride: 1 }, index: 2 }),
  ]
  expect run_code(code, [index, 2, 0], [7, 8, 9]) fails :index_out_of_range(index, 2)
}

test "a copy gets the words that were there before, however the two overlap" {
  (from, to, size) = (u32(each(0..6)), u32(each(0..6)), u32(each(0..7)))
  before = List.filled_by(12, index => index)
  after = run_code([:copy(Row { to: slot(to), from: slot(from), size })], [], before).1
  for index, word in after {
    expect word == if to <= index < to + size { index - to + from } else { index }
  }
}

test "an Int that doesn't fit stops the code" {
  on = Binary { to: 2, left: 2, right: 3 }
  least = Int.min_value()
  expect run_code([:add_int(on)], [least, -1]) fails :overflow
  expect run_code([:subtract_int(on)], [least, 1]) fails :overflow
  expect run_code([:multiply_int(on)], [least, -1]) fails :overflow
  expect run_code([:divide_int(on)], [least, -1]) fails :overflow
  expect run_code([:remainder_int(on)], [least, -1]).0[0] == 0
  expect run_code([:divide_int(on)], [1, 0]) fails :division_by_zero
  expect run_code([:remainder_int(on)], [1, 0]) fails :division_by_zero
}
