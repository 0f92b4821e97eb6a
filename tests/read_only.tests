// A read-only value is passed where it lies, unless it could be written before its call ends.

import unboxed { Limits, Machine }
import unboxed/script {
  Expr, Function, Record, Statement, array, assign, call, declare, field, float, for_range, int,
  perform, read_only, record, return_value, variable, vector, writable,
}

const x = variable("x")
const grid = variable("grid")
const ws = variable("ws")
const addition = assign(x, x.add(grid.at(int(7))))

fn adding(name: Str, body: [Statement]) -> Function {
  Function { name, parameters: [writable("x", :float), read_only("grid", array(:float))], body }
}

fn with_worlds(count: Size, grid_size: u32, xs_size: u32, limits: Limits = Limits {}) -> Machine {
  var machine = Machine.new(limits)
  machine.define_record(Record {
    name: "World",
    fields: [field("grid", vector(:float, grid_size)), field("xs", vector(:float, xs_size))],
  })

  machine.define_all([
    adding("push", [addition]),
    adding("twice", [addition, addition]),
    Function {
      name: "set",
      parameters: [writable("grid", array(:float))],
      result: :int,
      body: [assign(grid.at(int(7)), float(9.0)), return_value(int(0))],
    },
    Function {
      name: "seventh",
      parameters: [read_only("grid", array(:float)), read_only("ignored", :int)],
      result: :float,
      body: [return_value(grid.at(int(7)))],
    },
  ])

  machine.add_array("ws", record("World"), count)
  machine
}

fn grid_of(index: Expr) -> Expr { ws.at(index).field("grid") }

fn xs_of(index: Expr) -> Expr { ws.at(index).field("xs") }

test "a large field is read by calls that write another, with few words to spare" {
  var machine = with_worlds(1, 262_144, 100_000, Limits { max_words: 363_144 })
  own = xs_of(int(0)).at(variable("i"))
  machine.run([
    assign(grid_of(int(0)).at(int(7)), float(0.5)),
    for_range("i", int(0), int(100_000), [perform("push", [own.as_writable(), grid_of(int(0))])]),
  ])

  expect machine.read_floats("ws", ["xs"]) == List.filled(100_000, 0.5)
}

fn two_worlds() -> Machine {
  var machine = with_worlds(2, 8, 4)
  machine.run([
    assign(grid_of(int(0)).at(int(7)), float(1.0)),
    assign(grid_of(int(1)).at(int(7)), float(10.0)),
  ])

  machine
}

test "a field is seen as it was, whether or not the call turns out to write it" {
  (place, k, wanted) = each(
    (grid_of(int(0)).at(int(7)), 0, 3.0),
    (grid_of(int(0)).at(int(7)), 1, 21.0),
    (xs_of(int(0)).at(int(0)), 0, 2.0),
  )

  var machine = two_worlds()
  expect machine.run([
    declare("k", int(k)),
    perform("twice", [place.as_writable(), grid_of(variable("k"))]),
    return_value(place),
  ]) == :float(wanted)
}

test "a whole vector doesn't show what a later argument wrote to it, but a slice does" {
  whole = grid_of(int(0))
  (items, wanted) = each((whole, 1.0), (whole.slice(int(0), int(8)), 9.0))
  var machine = two_worlds()
  expect machine.evaluate(call("seventh", [items, call("set", [whole.as_writable()])]))
    == :float(wanted)
}
