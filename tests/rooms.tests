// What the host can do with an array's length and room.

import unboxed { Limits }
import unboxed/errors { Fault, Invalid, Mistake }
import unboxed/script { declare_array, int, variable, vector }
import ./fixtures { machine_with, new_machine, vec3 }

const xs = variable("xs")

test "an array's room is its first length unless it's given" {
  var machine = machine_with([1, 2, 3])
  machine.add_array("points", vec3, 2, room: 20)
  expect (machine.length("xs"), machine.room("xs")) == (3, 3)
  expect (machine.length("points"), machine.room("points")) == (2, 20)
  expect machine.length("other") fails Invalid { mistake: :unknown_variable("other"), .. }
  expect machine.add_array("other", :int, 3, room: 2) fails Invalid {
    mistake: :exceeds_room(3, 2),
    ..,
  }
}

test "the whole room is in use, and counts toward the limit" {
  var machine = new_machine(Limits { max_words: 100 })
  machine.add_array("a", vec3, 2, room: 20)
  expect machine.words_in_use() == 60
  expect machine.add_array("b", :int, 0, room: 41) fails Invalid { mistake: :out_of_memory, .. }
  expect machine.run([declare_array("b", :int, int(41))]) fails Fault { cause: :out_of_memory, .. }
}

test "an item that the host has dropped can't be reached, and never comes back" {
  var machine = machine_with([1, 2, 3], room: 5)
  machine.set_length("xs", 1)
  expect machine.read_ints("xs", []) == [1]
  expect machine.write_ints("xs", [], [1, 2, 3]) fails Invalid { mistake: :wrong_count(1, 3), .. }
  expect machine.evaluate(xs.at(int(1))) fails Fault { cause: :index_out_of_range(1, 1), .. }
  machine.set_length("xs", 5)
  expect machine.read_ints("xs", []) == [1, 0, 0, 0, 0]
}

test "a length that can't be had is refused, and changes nothing" {
  var machine = machine_with([1, 2, 3], room: 5)
  (length, mistake) = each<(Int, Mistake)>(
    (-1, :negative_length(-1)),
    (6, :exceeds_room(6, 5)),
    (Int.max_value(), :exceeds_room(Int.max_value(), 5)),
  )

  expect machine.set_length("xs", length) fails Invalid { subject: "xs", mistake }
  expect machine.read_ints("xs", []) == [1, 2, 3]
}

test "a room that's negative or far too large is refused" {
  var machine = new_machine()
  machine.add_array("a", vector(:int, u32(each(0, 1, 1000))), 1)
  expect machine.set_room("a", Int.max_value()) fails Invalid { mistake: :out_of_memory, .. }
  expect machine.set_room("a", Int.min_value()) fails Invalid { mistake: :exceeds_room(1, _), .. }
}

test "the stack gets the words that a room gives up, and no others" {
  var machine = new_machine(Limits { max_words: 100 })
  machine.add_array("a", :int, 0, room: 90)
  room = each(0, 40, 60)
  for other in [each(10, 95), room] { machine.set_room("a", other) }
  expect machine.run([declare_array("b", :int, int(95 - room))]) succeeds
  expect machine.run([declare_array("b", :int, int(101 - room))]) fails Fault {
    cause: :out_of_memory,
    ..,
  }
}

type Name = a | b | c
type Count = Int where 0 <= it <= 6
type Step = add(Count) | remove | set_length(Count) | set_room(Count)

data Model { items: List<Int>, room: Int }

const max_words = 10

fn words_of(models: Map<Text, Model>) -> Int { models.values().sum(model => model.room) }

// Returns the arrays as a step would leave them, if nothing refused it.
fn after(take models: Map<Text, Model>, name: Text, step: Step) -> Map<Text, Model> {
  match step {
    :add(room) => models[name] = Model { items: List.filled(room / 2, 0), room }
    :remove => _ = models.swap_remove(name)
    :set_length(length) => {
      models[name].items.truncate(length)
      models[name].items.grow_to(length, 0)
    }
    :set_room(room) => models[name].room = room
  }

  models
}

test "arrays keep their items while rooms and lengths change" (steps: List<(Name, Step)>) {
  var machine = new_machine(Limits { max_words }), models = Map<Text, Model>()
  for at, (which, step) in steps {
    name = Text(which.name)
    if models.has(name) == (step is :add(_)) { continue }
    wanted = after(models, name, step)
    is_accepted = {
      match step {
        :add(room) => machine.add_array(name, :int, room / 2, room)
        :remove => machine.remove_array(name)
        :set_length(length) => machine.set_length(name, length)
        :set_room(room) => machine.set_room(name, room)
      }

      true
    } catch _ {
      false
    }

    expect is_accepted
      == (words_of(wanted) <= max_words and wanted.all((_, each) => each.items.size <= each.room))
    if is_accepted { models = wanted }
    expect machine.words_in_use() == words_of(models)
    for other, edit model in models {
      expect (machine.read_ints(other, []), machine.room(other)) == (model.items, model.room)
      model.items = List.filled_by(model.items.size, index => at * 100 + other[0] + index * 10)
      machine.write_ints(other, [], model.items)
    }
  }
}
