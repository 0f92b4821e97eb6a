// What the host can do with an array's length and room.

import unboxed { Limits }
import unboxed/errors { Fault, Invalid, Mistake }
import unboxed/script { declare_array, int, variable, vector }
import ./fixtures { machine_with, new_machine, pair, vec3 }

const xs = variable("xs")

test "an array's room is its first length unless it's given" {
  var machine = machine_with([1, 2, 3])
  machine.add_array("points", vec3, 2, room: 20)
  expect (machine.length("xs"), machine.room("xs")) == (3, 3)
  expect (machine.length("points"), machine.room("points")) == (2, 20)
  expect machine.length("other") fails Invalid { mistake: :unknown_variable("other"), .. }
  expect machine.add_array("other", :int, 3, room: 2) fails Invalid {
    mistake: :exceeds_room(3, 2),
    ..,
  }
}

test "the whole room is in use, and counts toward the limit" {
  var machine = new_machine(Limits { max_words: 100 })
  machine.add_array("a", vec3, 2, room: 20)
  expect machine.words_in_use() == 60
  expect machine.add_array("b", :int, 0, room: 41) fails Invalid { mistake: :out_of_memory, .. }
  expect machine.run([declare_array("b", :int, int(41))]) fails Fault { cause: :out_of_memory, .. }
}

test "an item that the host has dropped can't be reached, and never comes back" {
  var machine = machine_with([1, 2, 3], room: 5)
  machine.set_length("xs", 1)
  expect machine.read_ints("xs", []) == [1]
  expect machine.write_ints("xs", [], [1, 2, 3]) fails Invalid { mistake: :wrong_count(1, 3), .. }
  expect machine.evaluate(xs.at(int(1))) fails Fault { cause: :index_out_of_range(1, 1), .. }
  machine.set_length("xs", 5)
  expect machine.read_ints("xs", []) == [1, 0, 0, 0, 0]
}

test "a length that can't be had is refused, and changes nothing" {
  var machine = machine_with([1, 2, 3], room: 5)
  (length, mistake) = each<(Int, Mistake)>(
    (-1, :negative_length(-1)),
    (6, :exceeds_room(6, 5)),
    (Int.max_value(), :exceeds_room(Int.max_value(), 5)),
  )

  expect machine.set_length("xs", length) fails Invalid { subject: "xs", mistake }
  expect machine.read_ints("xs", []) == [1, 2, 3]
}

test "a room that's negative or far too large is refused" {
  var machine = new_machine()
  machine.add_array("a", vector(:int, u32(each(0, 1, 1000))), 1)
  expect machine.set_room("a", Int.max_value()) fails Invalid { mistake: :out_of_memory, .. }
  expect machine.set_room("a", Int.min_value()) fails Invalid { mistake: :exceeds_room(1, _), .. }
}

test "the stack gets the words that a room gives up, and no others" {
  var machine = new_machine(Limits { max_words: 100 })
  machine.add_array("a", :int, 0, room: 90)
  room = each(0, 40, 60)
  for other in [each(10, 95), room] { machine.set_room("a", other) }
  expect machine.run([declare_array("b", :int, int(95 - room))]) succeeds
  expect machine.run([declare_array("b", :int, int(101 - room))]) fails Fault {
    cause: :out_of_memory,
    ..,
  }
}

test "a room changes within the limit, and a range of items is read and written" {
  var machine = new_machine(Limits { max_words: 100 })
  one_to_ten = List.filled_by(10, at => at + 1)
  machine.add_array("a", vector(:float, 3), 2, room: 20)
  machine.write_floats("a", [], [1.0, 2.0, 3.0, 4.0, 5.0, 6.0])
  machine.add_array("b", :int, 10)
  machine.write_ints("b", [], one_to_ten)
  expect machine.words_in_use() == 70

  machine.set_room("a", 30)
  expect machine.words_in_use() == 100
  expect machine.set_room("a", 31) fails Invalid { subject: "a", mistake: :out_of_memory }
  expect machine.set_room("a", 1) fails Invalid { subject: "a", mistake: :exceeds_room(2, 1) }
  expect machine.set_length("a", 31) fails Invalid { subject: "a", mistake: :exceeds_room(31, 30) }

  machine.set_length("a", 4)
  machine.write_floats("a", [], [7.0, 8.0, 9.0, 10.0, 11.0, 12.0], start: 2, end: 4)
  expect machine.read_floats("a", [], start: 1, end: 3) == [4.0, 5.0, 6.0, 7.0, 8.0, 9.0]
  expect machine.read_floats("a", [], start: 4, end: 4).is_empty()
  expect machine.read_floats("a", [], start: 3, end: 5) fails Invalid {
    subject: "a",
    mistake: :slice_out_of_range(3, 5, 4),
  }

  expect machine.write_floats("a", [], [0.0; 5], start: 2, end: 4) fails Invalid {
    subject: "a",
    mistake: :wrong_count(6, 5),
  }

  machine.set_room("a", 4)
  expect machine.words_in_use() == 22
  expect machine.read_floats("a", []) == List.filled_by(12, at => F64(at + 1))
  expect machine.read_ints("b", []) == one_to_ten
}

test "a column's range has to be a good slice, and reaches just its own part of those items" {
  var machine = new_machine()
  machine.add_array("a", pair(:int, :int), 3, room: 5)
  (start, end) = (each(Int.min_value(), -1, 0, 1, 3, 4), each(-1, 0, 2, 3, 4, Int.max_value()))
  if 0 <= start <= end <= 3 {
    numbers = List.filled_by(end - start, at => start + at + 1)
    machine.write_ints("a", ["second"], numbers, start, end)
    expect machine.read_ints("a", ["second"], start, end) == numbers
    expect machine.read_ints("a", [])
      == [0, 1, 2].flat_map(at => [0, if start <= at < end { at + 1 } else { 0 }])
  } else {
    refusal = Invalid { subject: "a", mistake: :slice_out_of_range(start, end, 3) }
    expect machine.read_ints("a", ["second"], start, end) fails refusal
    expect machine.write_ints("a", ["second"], [], start, end) fails refusal
  }
}

type Name = a | b | c
type Count = Int where 0 <= it <= 6
type Step = add(Count) | remove | set_length(Count) | set_room(Count)

data Model { items: List<Int>, room: Int }

const max_words = 10

fn words_of(models: Map<Text, Model>) -> Int { models.values().sum(model => model.room) }

// Returns the arrays as a step would leave them, if nothing refused it.
fn after(take models: Map<Text, Model>, name: Text, step: Step) -> Map<Text, Model> {
  match step {
    :add(room) => models[name] = Model { items: List.filled(room / 2, 0), room }
    :remove => _ = models.swap_remove(name)
    :set_length(length) => {
      models[name].items.truncate(length)
      models[name].items.grow_to(length, 0)
    }
    :set_room(room) => models[name].room = room
  }

  models
}

test "arrays keep their items while rooms and lengths change" (steps: List<(Name, Step)>) {
  var machine = new_machine(Limits { max_words }), models = Map<Text, Model>()
  for at, (which, step) in steps {
    name = Text(which.name)
    if models.has(name) == (step is :add(_)) { continue }
    wanted = after(models, name, step)
    is_accepted = {
      match step {
        :add(room) => machine.add_array(name, :int, room / 2, room)
        :remove => machine.remove_array(name)
        :set_length(length) => machine.set_length(name, length)
        :set_room(room) => machine.set_room(name, room)
      }

      true
    } catch _ {
      false
    }

    expect is_accepted
      == (words_of(wanted) <= max_words and wanted.all((_, each) => each.items.size <= each.room))
    if is_accepted { models = wanted }
    expect machine.words_in_use() == words_of(models)
    for other, edit model in models {
      expect (machine.read_ints(other, []), machine.room(other)) == (model.items, model.room)
      model.items = List.filled_by(model.items.size, index => at * 100 + other[0] + index * 10)
      machine.write_ints(other, [], model.items)
    }
  }
}
