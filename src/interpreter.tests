fn slot(offset: u32) -> Operand { Operand { base: frame_base, offset } }

// Runs code on a frame that starts with these words, and returns them as they end up.
fn words_after(code: [Instruction], frame: [Int]) -> List<Int> {
  var words = copy frame, bases = [Size(0); 2]
  _ = run_frame(code + [:return], 0, edit words, edit bases)
  words
}

test "a loop adds up the second field of each item" {
  (counter, length, total) = (slot(0), slot(1), slot(2))
  code: List<Instruction> = [
    :item(1, Run { first: slot(3), length, stride: 2 }, counter),
    :add_int(Binary { to: total, left: total, right: Operand { base: 1, offset: 1 } }),
    :count_up(counter, length, 0),
  ]

  expect words_after(code, [0, 3, 0, 1, 10, 2, 20, 3, 30])[2] == 60
}

test "an index has to be inside its run" {
  index = each(-1, 2, Int.max_value(), Int.min_value())
  code: List<Instruction> = [:item(1, Run { first: slot(2), length: slot(1), stride: 1 }, slot(0))]
  expect words_after(code, [index, 2, 7, 8, 9]) fails :index_out_of_range(index, 2)
}

test "a copy gets the words that were there before, however the two overlap" {
  (from, to, size) = (u32(each(0..6)), u32(each(0..6)), u32(each(0..7)))
  before = List.filled_by(12, index => index)
  after = words_after([:copy(Unary { to: slot(to), from: slot(from) }, size)], before)
  for index, word in after {
    expect word == if to <= index < to + size { index - to + from } else { index }
  }
}

test "an Int that doesn't fit stops the code" {
  on = Binary { to: slot(0), left: slot(0), right: slot(1) }
  least = Int.min_value()
  expect words_after([:add_int(on)], [least, -1]) fails :overflow
  expect words_after([:subtract_int(on)], [least, 1]) fails :overflow
  expect words_after([:multiply_int(on)], [least, -1]) fails :overflow
  expect words_after([:divide_int(on)], [least, -1]) fails :overflow
  expect words_after([:remainder_int(on)], [least, -1])[0] == 0
  expect words_after([:divide_int(on)], [1, 0]) fails :division_by_zero
  expect words_after([:remainder_int(on)], [1, 0]) fails :division_by_zero
}
