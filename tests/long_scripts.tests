// A program may write a script that's far longer than a person would. If checking one took time in
// proportion to the square of its length, these tests would run out of time.

import unboxed/script {
  assign, declare, declare_array, for_range, int, return_value, set_length, variable, when,
}
import ./fixtures { machine_with, new_machine }

const count = 100_000
const first = variable("first")

test "a script may have many variables that each use the first" {
  var machine = new_machine()
  terms = List.filled_by(count, at => declare("term{at}", first.add(first)))
  script = [declare("first", int(1))] + terms + [return_value(variable("term0"))]
  expect machine.run(script) == :int(2)
}

test "each kind of statement may be repeated many times, among many variables" {
  var machine = machine_with([0])
  item = variable("xs").at(int(0))
  statement = each(
    assign(first, int(1)),
    assign(item, item),
    declare_array("room", :int, first),
    for_range("i", int(0), int(1), [set_length(variable("xs"), first)]),
    when(first.less(item), [declare("first", int(2))]),
    for_range("i", int(0), int(1), [assign(first, first)]),
  )

  repeats = List.filled_by(count, at => [declare("term{at}", int(at)), statement].list())
  expect machine.run([declare("first", int(1))] + repeats.flatten() + [return_value(first)])
    == :int(1)
}
