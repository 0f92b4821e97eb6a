// Scalars are kept in registers, and a large function has more than an instruction can name.

import unboxed/script {
  Function, assign, call, declare, int, make, read_only, return_value, variable, vector, writable,
}
import ./fixtures { ints, machine_with }

test "a function can have hundreds of arguments, from variables and from arrays" {
  count = 300
  var machine = machine_with(List.filled_by(count, at => at * 1000))
  machine.define(Function {
    name: "add_each",
    parameters: List
      .filled_by(count, at => [writable("a{at}", :int), read_only("b{at}", :int)].list())
      .flatten(),
    result: :int,
    body: List.filled_by(
      count,
      at => assign(variable("a{at}"), variable("a{at}").add(variable("b{at}"))),
    ) + [return_value(variable("b299"))],
  })

  locals = List.filled_by(count, at => variable("n{at}"))
  xs = variable("xs")
  arguments =
    List.filled_by(count, at => [locals[at].as_writable(), xs.at(int(at))].list()).flatten()
  result = machine.run(
    List.filled_by(count, at => declare("n{at}", int(at))) + [
      assign(xs.at(int(0)), call("add_each", arguments)),
      return_value(make(vector(:int, 301), locals + [xs.at(int(0))])),
    ]
  )

  expect result == ints(List.filled_by(count, at => at * 1001) + [299_000])
}
