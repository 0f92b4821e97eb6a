// Scalars are kept in registers, and a large function has more than an instruction can name.

import unboxed/errors { Fault }
import unboxed/script {
  Function, Statement, append, array, assign, call, declare, declare_array, insert, insert_run, int,
  make, perform, read_only, remove_item, resizable, return_value, set_length, variable, vector,
  writable,
}
import ./fixtures { ints, machine_with }

test "a function can have hundreds of arguments, from variables and from arrays" {
  count = 300
  var machine = machine_with(List.filled_by(count, at => at * 1000))
  machine.define(Function {
    name: "add_each",
    parameters: List
      .filled_by(count, at => [writable("a{at}", :int), read_only("b{at}", :int)].list())
      .flatten(),
    result: :int,
    body: List.filled_by(
      count,
      at => assign(variable("a{at}"), variable("a{at}").add(variable("b{at}"))),
    ) + [return_value(variable("b299"))],
  })

  locals = List.filled_by(count, at => variable("n{at}"))
  xs = variable("xs")
  arguments =
    List.filled_by(count, at => [locals[at].as_writable(), xs.at(int(at))].list()).flatten()
  result = machine.run(
    List.filled_by(count, at => declare("n{at}", int(at))) + [
      assign(xs.at(int(0)), call("add_each", arguments)),
      return_value(make(vector(:int, 301), locals + [xs.at(int(0))])),
    ]
  )

  expect result == ints(List.filled_by(count, at => at * 1001) + [299_000])
}

test "a script can resize hundreds of arrays, whether they're the host's or its own" {
  var machine = machine_with([]), script = List<Statement>()
  machine.define(Function {
    name: "grow",
    parameters: [resizable("xs", array(:int))],
    body: [append(variable("xs"), variable("xs").room())],
  })

  for at in 0..300 {
    (host, own) = (variable("host{at}"), variable("own"))
    machine.add_array("host{at}", :int, 0, room: 5)
    script.push(declare_array("own", :int, int(0), room: int(5)))
    for items in [host, own] {
      script.extend([
        set_length(items, int(2)),
        append(items, int(at)),
        remove_item(items, int(0)),
        perform("grow", [items.as_resizable()]),
      ])
    }

    script.push(append(host, own.at(int(0)).add(own.length())))
  }

  machine.run(script)
  for at in 0..300 {
    expect machine.read_ints("host{at}", []) == [at, 0, 5, at + 3]
  }
}

test "an insertion works when none of its operands is in a register that an instruction can name" {
  var machine = machine_with([1, 2], room: 8)
  machine.add_array("ys", :int, 2)
  machine.write_ints("ys", [], [7, 8])
  (xs, ys, n) = (variable("xs"), variable("ys"), variable("n"))
  machine.define(Function {
    name: "mix",
    parameters: List.filled_by(300, at => read_only("ballast{at}", :int))
      + [resizable("xs", array(:int)), read_only("ys", array(:int)), read_only("n", :int)],
    body: [insert_run(xs, xs.at(int(0)), ys), insert(xs, xs.at(int(0)), n), insert_run(xs, n, xs)],
  })

  ballast = List.filled(300, int(0))
  expect machine.run([perform("mix", ballast + [xs.as_resizable(), ys, int(3)])]) fails Fault {
    cause: :exceeds_room(10, 8),
    ..,
  }

  expect machine.read_ints("xs", []) == [1, 3, 7, 8, 2]
}
