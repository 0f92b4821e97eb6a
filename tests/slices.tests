import unboxed/errors { Fault, Invalid }
import unboxed/script {
  Expr, Function, array, assign, declare, int, make, perform, return_value, variable, vector,
  writable, zero,
}
import ./fixtures { ints, machine_with, new_machine, pair }

const a = variable("a")
const xs = variable("xs")

fn part(whole: Expr, start: Int, end: Int) -> Expr { whole.slice(int(start), int(end)) }

test "records that are assigned over themselves get their old values" {
  var machine = new_machine()
  machine.add_array("a", pair(:int, :int), 6)
  machine.write_ints("a", [], List.filled_by(12, at => at))
  (to, from, length) = (each(0..3), each(0..3), each(0..5))
  machine.run([assign(part(a, to, to + length), part(a, from, from + length))])
  expect machine.read_ints("a", [])
    == List.filled_by(12, at => if to <= at / 2 < to + length { at + 2 * (from - to) } else { at })
}

test "a vector's items can be shifted along it" {
  var machine = new_machine()
  result = machine.run([
    declare("a", make(vector(:int, 4), [int(1), int(2), int(3), int(4)])),
    assign(part(a, 1, 4), part(a, 0, 3)),
    return_value(a),
  ])

  expect result == ints([1, 1, 2, 3])
}

test "slices are refused as two writable arguments exactly when they share an item" {
  var machine = machine_with([1, 2, 3])
  machine.define(Function {
    name: "ignore",
    parameters: [writable("a", array(:int)), writable("b", array(:int))],
    body: [],
  })

  (start, other_start) = (each(0..4), each(0..4))
  (end, other_end) = (each(start..4), each(other_start..4))
  body = [
    perform("ignore", [
      part(xs, start, end).as_writable(),
      part(xs, other_start, other_end).as_writable(),
    ]),
  ]
  if [0, 1, 2].any(at => start <= at < end and other_start <= at < other_end) {
    expect machine.run(body) fails Fault { cause: :overlapping_arguments(0, 1), .. }
  } else {
    expect machine.run(body) succeeds
  }
}

test "a slice stays inside its array, and an index inside its slice" {
  var machine = machine_with([1, 2, 3])
  (start, end) = each((-1, 2), (2, 1), (0, 4), (Int.min_value(), Int.max_value()))
  expect machine.evaluate(part(xs, start, end).length()) fails Fault {
    cause: :slice_out_of_range(start, end, 3),
    ..,
  }

  expect machine.evaluate(part(part(xs, 1, 3), 1, 2).at(int(0))) == :int(3)
  expect machine.evaluate(part(xs, 0, 2).at(int(2))) fails Fault {
    cause: :index_out_of_range(2, 2),
    ..,
  }
}

test "an array is only assigned as many items of its own type" {
  var machine = machine_with([1, 2, 3])
  expect machine.run([assign(xs, part(xs, 1, 3))]) fails Fault { cause: :unequal_lengths(3, 2), .. }
  expect machine.run([assign(xs, zero(vector(:float, 3)))]) fails Invalid {
    mistake: :wrong_type(:int, :float),
    ..,
  }

  expect machine.read_ints("xs", []) == [1, 2, 3]
}
