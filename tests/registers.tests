// Scalars are kept in registers, and a large function has more than an instruction can name.

import unboxed/script {
  Function, Statement, append, array, assign, call, declare, declare_array, int, make, perform,
  read_only, remove_item, resizable, return_value, set_length, variable, vector, writable,
}
import ./fixtures { ints, machine_with }

test "a function can have hundreds of arguments, from variables and from arrays" {
  count = 300
  var machine = machine_with(List.filled_by(count, at => at * 1000))
  machine.define(Function {
    name: "add_each",
    parameters: List
      .filled_by(count, at => [writable("a{at}", :int), read_only("b{at}", :int)].list())
      .flatten(),
    result: :int,
    body: List.filled_by(
      count,
      at => assign(variable("a{at}"), variable("a{at}").add(variable("b{at}"))),
    ) + [return_value(variable("b299"))],
  })

  locals = List.filled_by(count, at => variable("n{at}"))
  xs = variable("xs")
  arguments =
    List.filled_by(count, at => [locals[at].as_writable(), xs.at(int(at))].list()).flatten()
  result = machine.run(
    List.filled_by(count, at => declare("n{at}", int(at))) + [
      assign(xs.at(int(0)), call("add_each", arguments)),
      return_value(make(vector(:int, 301), locals + [xs.at(int(0))])),
    ]
  )

  expect result == ints(List.filled_by(count, at => at * 1001) + [299_000])
}

test "a script can resize hundreds of arrays, whether they're the host's or its own" {
  var machine = machine_with([]), script = List<Statement>()
  machine.define(Function {
    name: "grow",
    parameters: [resizable("xs", array(:int))],
    body: [append(variable("xs"), variable("xs").room())],
  })

  for at in 0..300 {
    (host, own) = (variable("host{at}"), variable("own"))
    machine.add_array("host{at}", :int, 0, room: 5)
    script.push(declare_array("own", :int, int(0), room: int(5)))
    for items in [host, own] {
      script.extend([
        set_length(items, int(2)),
        append(items, int(at)),
        remove_item(items, int(0)),
        perform("grow", [items.as_resizable()]),
      ])
    }

    script.push(append(host, own.at(int(0)).add(own.length())))
  }

  machine.run(script)
  for at in 0..300 {
    expect machine.read_ints("host{at}", []) == [at, 0, 5, at + 3]
  }
}
