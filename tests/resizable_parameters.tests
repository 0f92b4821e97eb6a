// Functions that resize their callers' arrays.

import unboxed { Limits, Machine }
import unboxed/errors { Cause, Fault, Invalid, Mistake }
import unboxed/script {
  Expr, Function, Operation, Parameter, Record, Statement, append, array, assign, both, call,
  declare, declare_array, field, float, for_range, generic, int, make, perform, read_only, record,
  remove_item, resizable, return_value, self_type, set_length, type_parameter, variable, vector,
  when, while_true, writable, zero,
}
import ./fixtures { ints, machine_with, make_vec3, new_machine, vec3 }

const xs = variable("xs")
const items = variable("items")
const other = variable("other")
const i = variable("i")
const n = variable("n")
const resizable_ints = resizable("items", array(:int))

// Returns the item that it has removed.
const take_first = Function {
  name: "take_first",
  parameters: [resizable_ints],
  result: :int,
  body: [declare("n", items.at(int(0))), remove_item(items, int(0)), return_value(n)],
}

const taken = call("take_first", [xs.as_resizable()])

test "an item that a call has removed can't be reached" {
  var machine = machine_with([1, 2, 3, 4])
  machine.define(take_first)
  removal = each(perform("take_first", [xs.as_resizable()]), declare("i", taken))
  (read_last, write_last) = (declare("n", xs.at(int(3))), assign(xs.at(int(3)), int(9)))
  script = each<List<Statement>>(
    [read_last, removal, write_last],
    [read_last, for_range("i", int(0), int(2), [read_last, removal])],
  )

  expect machine.run(script) fails Fault { function: "script", cause: :index_out_of_range(3, 3) }
  expect machine.read_ints("xs", []) == [4, 2, 3]
}

test "a generic function splits the heavy records, until there's no room" {
  (room, has_room) = each((8, true), (4, false))
  var machine = new_machine()
  mass = items.at(i).field("mass")
  machine.define_record(Record { name: "Drop", fields: [field("id", :int), field("mass", :float)] })
  machine.define(Function {
    name: "split",
    type_parameters: [type_parameter("T", fields: [field("mass", :float)])],
    parameters: [resizable("items", array(generic("T")))],
    body: [
      for_range("i", int(0), items.length(), [
        when(float(2.0).less(mass), [
          assign(mass, mass.divide(float(2.0))),
          append(items, items.at(i)),
        ]),
      ]),
    ],
  })

  machine.add_array("xs", record("Drop"), 3, room)
  machine.write_ints("xs", ["id"], [1, 2, 3])
  machine.write_floats("xs", ["mass"], [8.0, 1.0, 4.0])
  script = [perform("split", [xs.as_resizable()])]
  if has_room {
    machine.run(script)
  } else {
    expect machine.run(script) fails Fault { function: "split", cause: :exceeds_room(5, 4) }
  }

  expect machine.read_ints("xs", ["id"]) == [1, 2, 3, 1, 3].first_items(room)
  expect machine.read_floats("xs", ["mass"]) == [4.0, 1.0, 2.0, 4.0, 2.0].first_items(room)
}

test "a function fills a local array, and leaves the next one alone" {
  var machine = new_machine()
  (j, couple) = (variable("j"), vector(:int, 2))
  machine.define(Function {
    name: "find_near",
    parameters: [resizable("items", array(couple)), read_only("xs", array(:float))],
    body: [
      for_range("i", int(0), xs.length(), [
        for_range("j", int(0), xs.length(), [
          when(both(i.less(j), xs.at(j).subtract(xs.at(i)).less(float(0.6))), [
            append(items, make(couple, [i, j])),
          ]),
        ]),
      ]),
    ],
  })

  machine.add_array("x", :float, 5)
  machine.write_floats("x", [], [0.0, 0.5, 0.75, 3.0, 3.25])
  result = machine.run([
    declare_array("items", couple, int(0), room: int(10)),
    declare_array("other", :int, int(3)),
    perform("find_near", [items.as_resizable(), variable("x")]),
    return_value(
      make(
        vector(:int, 11),
        [0, 1, 2].flat_map(at => [items.at(int(at)).at(int(0)), items.at(int(at)).at(int(1))])
          + [items.length(), items.room()]
          + [0, 1, 2].map(at => other.at(int(at))),
      )
    ),
  ])

  expect result == ints([0, 1, 1, 2, 3, 4, 3, 10, 0, 0, 0])
}

test "the host sees the lengths that were set many calls deep, whichever fault follows" {
  (limits, room, count, cause) = each<(Limits, Size, Int, Cause)>(
    (Limits {}, 30, 30, :exceeds_room(31, 30)),
    (Limits { max_call_depth: 9 }, 30, 9, :too_deep),
    (Limits { max_words: 4500 }, 30, 5, :out_of_memory),
  )

  // Its two arrays change places at each call. The ballast uses up the near registers.
  var machine = new_machine(limits)
  ballast = List.filled(each(0, 300), declare("i", int(0)))
  machine.define(Function {
    name: "deal",
    parameters: [resizable_ints, read_only("n", :int), resizable("other", array(:int))],
    result: :int,
    body: ballast + [
      append(items, n),
      append(other, n.negate()),
      declare_array("padding", :int, int(1000 - ballast.size)),
      return_value(call("deal", [other.as_resizable(), n.add(int(1)), items.as_resizable()])),
    ],
  })

  for name in ["xs", "other"] { machine.add_array(name, :int, 0, room) }
  expect machine.evaluate(call("deal", [
    xs.as_resizable(),
    int(0),
    other.as_resizable(),
  ])) fails Fault { function: "deal", cause }

  expect machine.read_ints("xs", [])
    == List.filled_by(count, at => if at % 2 == 0 { at } else { -at })
  expect machine.length("other") == count
}

test "a declared operation may resize an array, if its function says the same" {
  var machine = new_machine()
  machine.declare_operation(Operation {
    name: "emit",
    parameters: [resizable("items", array(self_type))],
  })

  grow = Function {
    name: "grow",
    parameters: [resizable("items", array(vec3))],
    body: [append(items, make_vec3(1.0, 2.0, 3.0))],
  }

  machine.define_all([
    grow,
    Function { name: "keep", parameters: [writable("items", array(vec3))], body: [] },
  ])
  expect machine.provide("Vec3", "emit", "keep") fails Invalid {
    mistake: :wrong_signature("emit"),
    ..,
  }

  machine.provide("Vec3", "emit", "grow")
  machine.define(Function {
    name: "emit_twice",
    type_parameters: [type_parameter("T", ["emit"])],
    parameters: [resizable("items", array(generic("T")))],
    body: List.filled(2, perform("emit", [items.as_resizable()])),
  })

  machine.add_array("xs", vec3, 0, room: 2)
  machine.run([perform("emit_twice", [xs.as_resizable()])])
  expect machine.read_floats("xs", ["z"]) == [3.0, 3.0]
}

test "a call that may resize has to be all that its statement evaluates, with its array marked" {
  var machine = machine_with([0, 1, 2])
  machine.define_all([
    take_first,
    Function { name: "keep", parameters: [writable("items", array(:int))], body: [] },
  ])
  nested = Mistake.nested_resize("take_first")
  (statement, mistake) = each<(Statement, Mistake)>(
    (perform("take_first", [xs]), :needs_resizable("items")),
    (perform("take_first", [xs.as_writable()]), :needs_resizable("items")),
    (perform("take_first", [xs.slice(int(0), int(2)).as_resizable()]), :not_resizable),
    (perform("take_first", [other.as_resizable()]), :not_resizable),
    (perform("keep", [xs.as_resizable()]), :needs_writable("items")),
    (declare("n", xs.as_resizable().length()), :misplaced_resizable),
    (declare("n", xs.at(taken)), nested),
    (declare("n", taken.add(int(1))), nested),
    (declare_array("n", :int, taken), nested),
    (assign(xs.at(int(0)), taken), nested),
    (append(xs, taken), nested),
    (for_range("i", int(0), taken, []), nested),
    (while_true(taken.less(int(0)), []), nested),
  )

  script = [declare("i", taken), declare("other", zero(vector(:int, 2))), statement]
  expect machine.run(script) fails Invalid { mistake, .. }
  expect machine.read_ints("xs", []) == [0, 1, 2]
  machine.run([declare("n", taken), assign(xs.at(int(1)), n)])
  expect machine.read_ints("xs", []) == [2, 0]
}

test "a resizable parameter is a writable array, and only it can be passed on as resizable" {
  var machine = new_machine()
  machine.define(take_first)
  body = [perform("take_first", [items.as_resizable()])].list()
  function = each(
    Function { name: "f", parameters: [resizable("items", vector(:int, 2))], body: [] },
    Function {
      name: "f",
      parameters: [Parameter { ..resizable_ints, is_writable: false }],
      body: [],
    },
    Function { name: "f", parameters: [writable("items", array(:int))], body },
  )

  expect machine.define(function) fails Invalid { mistake: :not_resizable, .. }
}

// Empties "xs", and then appends 7 and its other argument, or that one's length.
fn refill(parameter: Parameter, argument: Expr, edit machine: Machine) {
  last = if parameter.type is :array(_) { other.length() } else { other }
  machine.define(Function {
    name: "refill",
    parameters: [resizable_ints, parameter],
    body: [set_length(items, int(0)), append(items, int(7)), append(items, last)],
  })

  machine.run([perform("refill", [xs.as_resizable(), argument])])
}

test "a resizable argument overlaps whatever a writable one would" {
  var machine = machine_with([5, 6], room: 4)
  (parameter, argument) = each(
    (writable("other", :int), xs.at(int(1)).as_writable()),
    (read_only("other", array(:int)), xs.slice(int(0), int(1))),
  )

  expect refill(parameter, argument, edit machine) fails Fault {
    function: "script",
    cause: :overlapping_arguments(0, 1),
  }

  expect machine.read_ints("xs", []) == [5, 6]
}

test "a read-only value or an empty slice of a resizable argument stays as it was" {
  var machine = machine_with([5, 6], room: 4)
  (parameter, argument, last) = each(
    (read_only("other", :int), xs.at(int(0)), 5),
    (read_only("other", :int), xs.length(), 2),
    (read_only("other", array(:int)), xs.slice(int(1), int(1)), 0),
  )

  refill(parameter, argument, edit machine)
  expect machine.read_ints("xs", []) == [7, last]
}

test "a resizable argument overlaps the same whole array, even when that's empty" {
  var machine = machine_with([5, 6], room: 4)
  machine.set_length("xs", 0)
  (parameter, argument) = each(
    (resizable("other", array(:int)), xs.as_resizable()),
    (writable("other", array(:int)), xs.as_writable()),
    (read_only("other", array(:int)), xs),
  )

  expect refill(parameter, argument, edit machine) fails Fault {
    function: "script",
    cause: :overlapping_arguments(0, 1),
  }

  expect machine.length("xs") == 0
}

test "a whole vector that's passed for a read-only array is copied, but a slice of it is refused" {
  var machine = new_machine()
  machine.add_array("xs", vector(:int, 2), 1)
  machine.write_ints("xs", [], [5, 6])
  machine.define(Function {
    name: "clear",
    parameters: [read_only("other", array(:int)), resizable("items", array(vector(:int, 2)))],
    result: :int,
    body: [set_length(items, int(0)), set_length(items, int(1)), return_value(other.at(int(1)))],
  })

  whole = xs.at(int(0))
  expect machine.evaluate(call("clear", [
    whole.slice(int(0), int(2)),
    xs.as_resizable(),
  ])) fails Fault { cause: :overlapping_arguments(0, 1), .. }

  expect machine.evaluate(call("clear", [whole, xs.as_resizable()])) == :int(6)
}
