// A program may write a script that's far longer than a person would. If checking one took time in
// proportion to the square of its length, these tests would run out of time.

import unboxed/script { declare, int, return_value, variable }
import ./fixtures { new_machine }

const count = 100_000
const first = variable("first")

test "a script may have many variables that each use the first" {
  var machine = new_machine()
  terms = List.filled_by(count, at => declare("term{at}", first.add(first)))
  script = [declare("first", int(1))] + terms + [return_value(variable("term0"))]
  expect machine.run(script) == :int(2)
}
