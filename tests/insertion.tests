// Scripts that insert items in the middle of an array.

import unboxed { Machine }
import unboxed/errors { Cause, Fault, Invalid, Mistake }
import unboxed/script {
  Expr, Function, Record, Statement, array, assign, call, declare, declare_array, field, float,
  for_range, generic, insert, insert_run, int, make, perform, read_only, record, resizable,
  return_value, type_parameter, variable, vector, when, writable, zero,
}
import ./fixtures { ints, items_after, machine_with, new_machine }

const xs = variable("xs")
const a = variable("a")
const b = variable("b")
const i = variable("i")

test "a value is inserted at any index from 0 to the length" {
  var machine = machine_with([10, 20, 30], room: 8)
  expect items_after(edit machine, [insert(xs, int(0), int(5))]) == [5, 10, 20, 30]
  expect items_after(edit machine, [insert(xs, int(3), int(25))]) == [5, 10, 20, 25, 30]
  expect items_after(edit machine, [insert(xs, int(5), int(40))]) == [5, 10, 20, 25, 30, 40]

  index = each(7, -1, Int.max_value(), Int.min_value())
  expect machine.run([insert(xs, int(index), int(1))]) fails Fault {
    cause: :index_out_of_range(index, 6),
    ..,
  }

  expect machine.read_ints("xs", []) == [5, 10, 20, 25, 30, 40]
}

test "a run may be an array, a slice or a vector, and may be empty" {
  var machine = machine_with([1, 2], room: 6)
  machine.add_array("b", :int, 3)
  machine.write_ints("b", [], [7, 8, 9])
  expect items_after(edit machine, [insert_run(xs, int(1), b.slice(int(1), int(3)))])
    == [1, 8, 9, 2]
  expect machine.read_ints("b", []) == [7, 8, 9]
  expect machine.run([insert_run(xs, int(4), b)]) fails Fault { cause: :exceeds_room(7, 6), .. }

  two = make(vector(:int, 2), [int(4), int(5)])
  expect items_after(edit machine, [insert_run(xs, int(4), two)]) == [1, 8, 9, 2, 4, 5]
  empty = each(b.slice(int(2), int(2)), zero(vector(:int, 0)))
  expect items_after(edit machine, [insert_run(xs, int(3), empty)]) == [1, 8, 9, 2, 4, 5]

  statement =
    each(insert(xs, int(9), int(1)), insert_run(xs, int(9), b), insert_run(xs, int(9), empty))
  expect machine.run([statement]) fails Fault { cause: :index_out_of_range(9, 6), .. }
  expect machine.read_ints("xs", []) == [1, 8, 9, 2, 4, 5]
}

test "a generic function keeps records in order of time, until there's no room" {
  var machine = new_machine()
  machine.define_record(Record { name: "Hit", fields: [field("id", :int), field("time", :float)] })
  machine.define(Function {
    name: "schedule",
    type_parameters: [type_parameter("T", fields: [field("time", :float)])],
    parameters: [resizable("xs", array(generic("T"))), read_only("a", generic("T"))],
    body: [
      declare("b", xs.length()),
      for_range("i", int(0), xs.length(), [
        when(a.field("time").less(xs.at(i).field("time")), [assign(b, i), :break]),
      ]),
      insert(xs, b, a),
    ],
  })

  machine.add_array("xs", record("Hit"), 0, room: 4)
  script = [(1, 0.5), (2, 0.25), (3, 0.75), (4, 0.5), (5, 0.125)].map(
    ((id, time)) => perform("schedule", [
      xs.as_resizable(),
      make(record("Hit"), [int(id), float(time)]),
    ])
  )

  expect machine.run(script) fails Fault { function: "schedule", cause: :exceeds_room(5, 4) }
  expect machine.read_ints("xs", ["id"]) == [2, 1, 4, 3]
}

test "inserting in a local array leaves the next one alone" {
  var machine = new_machine()
  result = machine.run([
    declare_array("a", :int, int(3), room: int(6)),
    assign(a, make(vector(:int, 3), [int(1), int(2), int(3)])),
    declare_array("b", :int, int(3)),
    for_range("i", int(0), a.length(), [insert(a, i.multiply(int(2)), int(0))]),
    return_value(
      make(
        vector(:int, 10),
        [a.length()]
          + List.filled_by(6, at => a.at(int(at)))
          + List.filled_by(3, at => b.at(int(at))),
      )
    ),
  ])

  expect result == ints([6, 0, 1, 0, 2, 0, 3, 0, 0, 0])
}

test "an array's own item is inserted as it was, whether or not it moves" {
  (index, own) = (each(0..=3), each(0..3))
  before = [10, 20, 30]
  var machine = machine_with(before, room: 4)
  expect items_after(edit machine, [insert(xs, int(index), xs.at(int(own)))])
    == before[..index] + [before[own]] + before[index..]
}

test "any slice of the array itself is inserted as it was, even if the index is inside it" {
  (index, start, width) = (each(0..=4), each(0..=4), each(1, 3))
  end = each(start..=4)
  var machine = new_machine()
  before = List.filled_by(4 * width, word => word + 1)
  machine.add_array("xs", vector(:int, u32(width)), 4, room: 8)
  machine.write_ints("xs", [], before)
  expect items_after(edit machine, [insert_run(xs, int(index), xs.slice(int(start), int(end)))])
    == before[..index * width] + before[start * width..end * width] + before[index * width..]
}

test "an array can be inserted in itself" {
  var machine = machine_with([1, 2, 3], room: 11)
  script = [insert_run(xs, int(1), xs)].list()
  expect items_after(edit machine, script) == [1, 1, 2, 3, 2, 3]
  expect machine.run(script) fails Fault { cause: :exceeds_room(12, 11), .. }
}

test "a run may lie just before the array's room, or just after it" {
  var machine = new_machine()
  for (name, numbers, room) in [("a", [1, 2], 2), ("xs", [3, 4], 6), ("b", [5, 6], 2)] {
    machine.add_array(name, :int, 2, room)
    machine.write_ints(name, [], numbers)
  }

  expect items_after(edit machine, [insert_run(xs, int(0), a), insert_run(xs, int(1), b)])
    == [1, 5, 6, 2, 3, 4]
  expect machine.read_ints("a", []) + machine.read_ints("b", []) == [1, 2, 5, 6]
}

test "items that take no words are counted, until the length wouldn't fit in an Int" {
  var machine = new_machine()
  machine.define_record(Record { name: "Tag", fields: [] })
  (tag, most) = (record("Tag"), Int.max_value())
  script = [
    declare_array("a", tag, int(most / 2), room: int(most)),
    insert_run(a, int(5), a),
    insert(a, int(0), zero(tag)),
  ].list()

  expect machine.run(script + [return_value(a.length())]) == :int(most)
  one_more = each(insert(a, int(0), zero(tag)), insert_run(a, int(0), a))
  expect machine.run(script + [one_more]) fails Fault { cause: :overflow, .. }
}

test "the index and the value may be the array's length, or its items" {
  var machine = machine_with([1, 7], room: 4)
  expect items_after(edit machine, [insert(xs, xs.length(), xs.length())]) == [1, 7, 2]
  expect items_after(edit machine, [insert(xs, xs.at(int(0)), xs.length())]) == [1, 3, 7, 2]
}

// Inserts a value, either as it is or as a run of one.
fn either_insertion(index: Expr, value: Expr) -> Statement {
  each(insert(xs, index, value), insert_run(xs, index, make(vector(:int, 1), [value])))
}

// `bump` adds 1 to an Int, and returns 9.
fn with_bump(numbers: [Int], room: Size) -> Machine {
  var machine = machine_with(numbers, room)
  machine.define(Function {
    name: "bump",
    parameters: [writable("a", :int)],
    result: :int,
    body: [assign(a, a.add(int(1))), return_value(int(9))],
  })

  machine
}

test "the index keeps the value that it had before the new item was evaluated" {
  var machine = with_bump([1, 5], room: 3)
  (index, wanted) = each<(Expr, List<Int>)>((a, [1, 9, 5]), (xs.at(int(0)), [2, 9, 5]))
  statement = either_insertion(index, call("bump", [index.as_writable()]))
  expect items_after(edit machine, [declare("a", int(1)), statement]) == wanted
}

test "the index and the new item are evaluated, and then the index and the room are checked" {
  var machine = with_bump([1, 5], room: 2)
  bumped = call("bump", [xs.at(int(0)).as_writable()])
  (index, value, cause, first) = each<(Expr, Expr, Cause, Int)>(
    (xs.at(int(7)), bumped, :index_out_of_range(7, 2), 1),
    (int(3), xs.at(int(8)), :index_out_of_range(8, 2), 1),
    (int(3), bumped, :index_out_of_range(3, 2), 2),
    (int(0), bumped, :exceeds_room(3, 2), 2),
  )

  expect machine.run([either_insertion(index, value)]) fails Fault { cause, .. }
  expect machine.read_ints("xs", []) == [first, 5]
}

test "an insertion needs a whole array, an Int for its index and the right type of item" {
  var machine = machine_with([1, 2], room: 8)
  machine.add_array("floats", :float, 0)
  (statement, mistake) = each<(Statement, Mistake)>(
    (insert(xs.slice(int(0), int(2)), int(0), int(1)), :not_resizable),
    (insert(b, int(0), int(1)), :not_resizable),
    (insert(xs, float(0.0), int(1)), :wrong_type(:int, :float)),
    (insert(xs, int(0), float(1.0)), :wrong_type(:int, :float)),
    (insert(xs, int(0), xs), :misplaced_array),
    (insert(xs, int(0), b), :wrong_type(:int, vector(:int, 2))),
    (insert_run(xs.slice(int(0), int(2)), int(0), b), :not_resizable),
    (insert_run(b, int(0), xs), :not_resizable),
    (insert_run(xs, float(0.0), b), :wrong_type(:int, :float)),
    (insert_run(xs, int(0), int(1)), :has_no_items(:int)),
    (insert_run(xs, int(0), variable("floats")), :wrong_type(:int, :float)),
  )

  script = [insert(xs, int(0), int(3)), declare("b", zero(vector(:int, 2))), statement]
  expect machine.run(script) fails Invalid { mistake, .. }
  expect machine.read_ints("xs", []) == [1, 2]
}

test "nothing can be inserted in a parameter that's only writable" {
  var machine = new_machine()
  expect machine.define(Function {
    name: "grow",
    parameters: [writable("a", array(:int))],
    body: [each(insert(a, int(0), int(1)), insert_run(a, int(0), a))],
  }) fails Invalid { mistake: :not_resizable, .. }
}
