// What the host can do with an array's length and room.

import unboxed { Limits }
import unboxed/errors { Fault, Invalid, Mistake }
import unboxed/script { declare_array, int, variable }
import ./fixtures { machine_with, new_machine, vec3 }

const xs = variable("xs")

test "an array's room is its first length unless it's given" {
  var machine = machine_with([1, 2, 3])
  machine.add_array("points", vec3, 2, room: 20)
  expect (machine.length("xs"), machine.room("xs")) == (3, 3)
  expect (machine.length("points"), machine.room("points")) == (2, 20)
  expect machine.length("other") fails Invalid { mistake: :unknown_variable("other"), .. }
  expect machine.add_array("other", :int, 3, room: 2) fails Invalid {
    mistake: :exceeds_room(3, 2),
    ..,
  }
}

test "the whole room is in use, and counts toward the limit" {
  var machine = new_machine(Limits { max_words: 100 })
  machine.add_array("a", vec3, 2, room: 20)
  expect machine.words_in_use() == 60
  expect machine.add_array("b", :int, 0, room: 41) fails Invalid { mistake: :out_of_memory, .. }
  expect machine.run([declare_array("b", :int, int(41))]) fails Fault { cause: :out_of_memory, .. }
}

test "an item that the host has dropped can't be reached, and never comes back" {
  var machine = machine_with([1, 2, 3], room: 5)
  machine.set_length("xs", 1)
  expect machine.read_ints("xs", []) == [1]
  expect machine.write_ints("xs", [], [1, 2, 3]) fails Invalid { mistake: :wrong_count(1, 3), .. }
  expect machine.evaluate(xs.at(int(1))) fails Fault { cause: :index_out_of_range(1, 1), .. }
  machine.set_length("xs", 5)
  expect machine.read_ints("xs", []) == [1, 0, 0, 0, 0]
}

test "a length that can't be had is refused, and changes nothing" {
  var machine = machine_with([1, 2, 3], room: 5)
  (length, mistake) = each<(Int, Mistake)>(
    (-1, :negative_length(-1)),
    (6, :exceeds_room(6, 5)),
    (Int.max_value(), :exceeds_room(Int.max_value(), 5)),
  )

  expect machine.set_length("xs", length) fails Invalid { subject: "xs", mistake }
  expect machine.read_ints("xs", []) == [1, 2, 3]
}
