// Scripts that append items, remove them and set lengths.

import unboxed { Limits, Machine }
import unboxed/errors { Cause, Fault, Invalid, Mistake }
import unboxed/script {
  Function, Record, Statement, append, array, assign, call, declare, declare_array, float,
  for_range, int, make, record, remove_item, return_value, set_length, variable, vector, when,
  while_true, writable, zero,
}
import ./fixtures { ints, items_after, machine_with, new_machine }

const xs = variable("xs")
const a = variable("a")
const b = variable("b")
const i = variable("i")

test "an array keeps its length from one script to the next, even after a fault" {
  var machine = machine_with([10, 20, 30], room: 5)
  expect items_after(edit machine, [append(xs, xs.at(int(0))), append(xs, int(40))])
    == [10, 20, 30, 10, 40]
  expect machine.run([append(xs, int(50))]) fails Fault { cause: :exceeds_room(6, 5), .. }
  expect machine.read_ints("xs", []) == [10, 20, 30, 10, 40]
  expect items_after(edit machine, [remove_item(xs, int(1))]) == [10, 40, 30, 10]
  expect items_after(edit machine, [set_length(xs, int(1)), set_length(xs, int(3))]) == [10, 0, 0]
  expect machine.run([remove_item(xs, int(3))]) fails Fault { cause: :index_out_of_range(3, 3), .. }
  expect machine.run([set_length(xs, int(-1))]) fails Fault { cause: :negative_length(-1), .. }
  expect machine.run([set_length(xs, int(6))]) fails Fault { cause: :exceeds_room(6, 5), .. }
  expect machine.read_ints("xs", []) == [10, 0, 0]
  expect (machine.length("xs"), machine.room("xs")) == (3, 5)
}

test "an item that was found before a resize is checked again after it" {
  var machine = machine_with([1, 2, 3, 4])
  (last, removal) = (xs.at(int(3)), remove_item(xs, int(0)))
  (read_last, write_last) = (declare("a", last), assign(last, int(9)))
  script = each<List<Statement>>(
    [read_last, removal, write_last],
    [read_last, when(:bool(true), [removal]), write_last],
    [read_last, for_range("i", int(0), int(2), [read_last, removal])],
    [read_last, while_true(:bool(true), [read_last, when(:bool(true), [removal])])],
    [while_true(int(0).less(last), [removal])],
    [while_true(int(0).less(last), [removal, :break]), write_last],
  )

  expect machine.run(script) fails Fault { cause: :index_out_of_range(3, 3), .. }
  expect machine.read_ints("xs", []) == [4, 2, 3]
}

test "a counted loop evaluates its end once" {
  var machine = machine_with([1, 2, 3, 4])
  expect machine.run([for_range("i", int(0), xs.length(), [remove_item(xs, i)])]) fails Fault {
    cause: :index_out_of_range(2, 2),
    ..,
  }

  expect machine.read_ints("xs", []) == [4, 3]
}

test "a length is a value like any other, and changing it changes no other Int" {
  var machine = machine_with([7, 7], room: 4)
  result = machine.run([
    declare("b", xs.length()),
    declare_array("a", :int, xs.length()),
    append(xs, xs.length()),
    remove_item(a, int(0)),
    return_value(make(vector(:int, 5), [int(2), b, xs.length(), a.length(), a.room()])),
  ])

  expect result == ints([2, 2, 3, 1, 2])
  expect machine.read_ints("xs", []) == [7, 7, 2]
}

test "an appended value is evaluated before the room is checked" {
  var machine = machine_with([1])
  expect machine.run([append(xs, xs.at(int(1)))]) fails Fault {
    cause: :index_out_of_range(1, 1),
    ..,
  }
}

test "a local array's new items are zero, whatever the stack held before" {
  var machine = machine_with([1, 2, 3])
  machine.run([declare_array("a", :int, int(3)), assign(a, xs)])
  expect items_after(edit machine, [
    declare_array("a", :int, int(1), room: int(3)),
    set_length(a, int(3)),
    assign(xs, a),
  ]) == [0, 0, 0]
}

test "resizing a local array leaves a host's array of the same name alone" {
  var machine = machine_with([1, 2])
  hidden: List<Statement> = [declare_array("xs", :int, int(1)), remove_item(xs, int(0))]
  expect items_after(edit machine, [when(:bool(true), hidden)]) == [1, 2]
}

test "a script that can't start leaves the lengths alone" {
  var machine = new_machine(Limits { max_words: 10 })
  machine.add_array("xs", :int, 3)
  too_much = zero(vector(vector(:int, 1 << 20), u32(each(1, 1 << 20))))
  expect machine.run([set_length(xs, int(0)), declare("a", too_much)]) fails Fault { .. }
  expect machine.length("xs") == 3
}

test "items that take no words are counted like any others" {
  var machine = new_machine()
  machine.define_record(Record { name: "Tag", fields: [] })
  (tag, most) = (record("Tag"), int(Int.max_value()))
  script = [declare_array("a", tag, most), remove_item(a, int(5)), append(a, zero(tag))].list()
  expect machine.run(script + [return_value(a.length())]) == :int(Int.max_value())
  expect machine.run(script + [append(a, zero(tag))]) fails Fault { cause: :overflow, .. }
}

test "only a whole array is resized, and only with the right types" {
  var machine = machine_with([1, 2], room: 4)
  (statement, mistake) = each<(Statement, Mistake)>(
    (append(xs.slice(int(0), int(2)), int(1)), :not_resizable),
    (append(b, int(1)), :not_resizable),
    (remove_item(b, int(0)), :not_resizable),
    (set_length(xs.at(int(0)), int(0)), :not_resizable),
    (append(xs, float(1.0)), :wrong_type(:int, :float)),
    (append(xs, xs), :misplaced_array),
    (remove_item(xs, float(1.0)), :wrong_type(:int, :float)),
    (set_length(xs, float(1.0)), :wrong_type(:int, :float)),
  )

  script = [append(xs, int(3)), declare("b", zero(vector(:int, 2))), statement]
  expect machine.run(script) fails Invalid { mistake, .. }
  expect machine.read_ints("xs", []) == [1, 2]
}

test "a parameter that's only writable can't be resized, or asked for its room" {
  var machine = new_machine()
  expect machine.define(Function {
    name: "grow",
    parameters: [writable("a", array(:int))],
    body: [each(append(a, int(1)), declare("b", a.room()))],
  }) fails Invalid { mistake: :not_resizable, .. }
}
