// A read-only value is passed where it lies, unless it could be written before its call ends.

import unboxed { Limits, Machine }
import unboxed/errors { Fault }
import unboxed/script {
  Expr, Function, Record, Statement, array, assign, call, declare, field, float, for_range, generic,
  int, perform, read_only, record, return_value, type_parameter, variable, vector, writable, zero,
}
import ./fixtures { new_machine, pair }

const x = variable("x")
const grid = variable("grid")
const ws = variable("ws")
const addition = assign(x, x.add(grid.at(int(7))))

fn adding(name: Str, body: [Statement]) -> Function {
  Function { name, parameters: [writable("x", :float), read_only("grid", array(:float))], body }
}

fn with_worlds(count: Size, grid_size: u32, xs_size: u32, limits: Limits = Limits {}) -> Machine {
  var machine = Machine.new(limits)
  machine.define_record(Record {
    name: "World",
    fields: [field("grid", vector(:float, grid_size)), field("xs", vector(:float, xs_size))],
  })

  machine.define_all([
    adding("push", [addition]),
    adding("twice", [addition, addition]),
    Function {
      name: "set",
      parameters: [writable("grid", array(:float))],
      result: :int,
      body: [assign(grid.at(int(7)), float(9.0)), return_value(int(0))],
    },
    Function {
      name: "seventh",
      parameters: [read_only("grid", array(:float)), read_only("ignored", :int)],
      result: :float,
      body: [return_value(grid.at(int(7)))],
    },
  ])

  machine.add_array("ws", record("World"), count)
  machine
}

fn grid_of(index: Expr) -> Expr { ws.at(index).field("grid") }

fn xs_of(index: Expr) -> Expr { ws.at(index).field("xs") }

test "a large field is read by calls that write another, with few words to spare" {
  var machine = with_worlds(1, 262_144, 100_000, Limits { max_words: 363_144 })
  own = xs_of(int(0)).at(variable("i"))
  machine.run([
    assign(grid_of(int(0)).at(int(7)), float(0.5)),
    for_range("i", int(0), int(100_000), [perform("push", [own.as_writable(), grid_of(int(0))])]),
  ])

  expect machine.read_floats("ws", ["xs"]) == List.filled(100_000, 0.5)
}

test "a copy needs room if only the indexes differ, but a slice needs none" {
  (place, whole) = (grid_of(int(0)).at(int(0)), grid_of(int(1)))
  push_whole = [perform("push", [place.as_writable(), whole])]
  var tight = with_worlds(2, 1000, 4, Limits { max_words: 2500 })
  tight.run([assign(whole.at(int(7)), float(2.0))])
  expect tight.run(push_whole) fails Fault { cause: :out_of_memory, .. }
  expect tight.evaluate(place) == :float(0.0)
  tight.run([perform("push", [place.as_writable(), whole.slice(int(0), int(1000))])])
  expect tight.evaluate(place) == :float(2.0)

  var ample = with_worlds(2, 1000, 4, Limits { max_words: 3500 })
  ample.run([assign(whole.at(int(7)), float(2.0))])
  ample.run(push_whole)
  expect ample.evaluate(place) == :float(2.0)
}

fn two_worlds() -> Machine {
  var machine = with_worlds(2, 8, 4)
  machine.run([
    assign(grid_of(int(0)).at(int(7)), float(1.0)),
    assign(grid_of(int(1)).at(int(7)), float(10.0)),
  ])

  machine
}

test "a field is seen as it was, whether or not the call turns out to write it" {
  (place, k, wanted) = each(
    (grid_of(int(0)).at(int(7)), 0, 3.0),
    (grid_of(int(0)).at(int(7)), 1, 21.0),
    (xs_of(int(0)).at(int(0)), 0, 2.0),
  )

  var machine = two_worlds()
  expect machine.run([
    declare("k", int(k)),
    perform("twice", [place.as_writable(), grid_of(variable("k"))]),
    return_value(place),
  ]) == :float(wanted)
}

test "a whole vector doesn't show what a later argument wrote to it, but a slice does" {
  whole = grid_of(int(0))
  (items, wanted) = each((whole, 1.0), (whole.slice(int(0), int(8)), 9.0))
  var machine = two_worlds()
  expect machine.evaluate(call("seventh", [items, call("set", [whole.as_writable()])]))
    == :float(wanted)
}

const row_size = 200
const half = pair(vector(:int, row_size), vector(:int, row_size))
const item_size = 6 * row_size

// A part of an array's item, with the names of the fields that lead to it.
data Part { place: Expr, fields: List<Text> = [] }

fn Part.field(self, name: Text) -> Part {
  Part { place: @place.field(name), fields: @fields + [name] }
}

type Indexing = constant | variable | slice

fn Part.first_item(self, indexing: Indexing) -> Part {
  place = match indexing {
    :constant => @place.at(int(0))
    :variable => @place.at(variable("k"))
    :slice => @place.slice(int(0), int(1)).at(variable("k"))
  }

  Part { place, fields: @fields }
}

// The parts of a Pair<half, [half; 2]>, none of which is smaller than a row.
fn parts_of(array: Str, indexing: Indexing) -> List<Part> {
  whole = Part { place: variable(array) }.first_item(indexing)
  halves = [whole.field("first"), whole.field("second").first_item(indexing)]
  [whole, whole.field("second")].list()
    + halves.flat_map(each => [each, each.field("first"), each.field("second")].list())
}

type Writing = earlier_parameter | later_parameter | later_argument | later_index

// A call that zeroes `written`, and then says whether it sees `seen` as the `original`.
fn Writing.call(self, seen: Expr, original: Expr, written: Expr) -> Expr {
  clearing = call("clear", [written.as_writable()])
  match self {
    :earlier_parameter => call("clear_first", [written.as_writable(), seen, original])
    :later_parameter => call("clear_last", [seen, original, written.as_writable()])
    :later_argument => call("ignore_last", [seen, original, clearing])
    :later_index => call("ignore_last", [seen, original, variable("zeros").at(clearing)])
  }
}

// "ws" and "originals" each have one item, which is all ones.
fn with_clearing(limits: Limits) -> Machine {
  var machine = new_machine(limits)
  (t, u) = (generic("T"), generic("U"))
  compared = [read_only("seen", t), read_only("original", t)].list()
  (written, clear) = ([writable("x", u)].list(), [assign(x, zero(u))].list())
  comparison = Function {
    name: "ignore_last",
    type_parameters: [type_parameter("T", ["equal"]), type_parameter("U")],
    parameters: compared + [read_only("x", u)],
    result: :bool,
    body: [return_value(variable("seen").equal(variable("original")))],
  }

  body = clear + comparison.body
  machine.define_all([
    comparison,
    Function { ..comparison, name: "clear_first", parameters: written + compared, body },
    Function { ..comparison, name: "clear_last", parameters: compared + written, body },
    Function {
      name: "clear",
      type_parameters: [type_parameter("U")],
      parameters: written,
      result: :int,
      body: clear + [return_value(int(0))],
    },
  ])

  machine.add_array("zeros", :int, 1)
  for name in ["ws", "originals"] {
    machine.add_array(name, pair(half, vector(half, 2)), 1)
    machine.write_ints(name, [], [1; item_size])
  }

  machine
}

test "any part is seen as it was, and takes no memory if a different field is written" {
  set_time_limit(120s)
  (indexing, at) = (each(Indexing.all), each(0..8))
  (seen, original) = (parts_of("ws", indexing)[at], parts_of("originals", indexing)[at])
  written = each(parts_of("ws", each(Indexing.all)))
  depth = min(seen.fields.size, written.fields.size)
  are_apart = seen.fields[..depth] != written.fields[..depth]

  // That leaves room for the frames, but not for a copy of any part.
  var machine = with_clearing(
    if are_apart { Limits { max_words: 2 * item_size + row_size } } else { Limits {} }
  )

  answer = each(Writing.all).call(seen.place, original.place, written.place)
  expect machine.run([declare("k", int(0)), return_value(answer)]) == :bool(true)
}
