import unboxed { Limits }
import unboxed/errors { Fault, Invalid }
import unboxed/script { Record, declare_array, int, record, variable, vector, zero }
import ./fixtures { body, machine_with, new_machine, pair, refusal_of, vec3 }

test "an array takes just the words of its numbers" {
  var machine = new_machine()
  machine.add_array("bodies", body(vec3), 1000)
  expect machine.words_in_use() == 7000
}

test "writing a column leaves the other fields alone" {
  var machine = new_machine()
  machine.add_array("bodies", body(vector(:float, 2)), 2)
  machine.write_floats("bodies", ["velocity"], [1.0, 2.0, 3.0, 4.0])
  machine.write_floats("bodies", ["mass"], [8.0, 9.0])
  expect machine.read_floats("bodies", []) == [0.0, 0.0, 1.0, 2.0, 8.0, 0.0, 0.0, 3.0, 4.0, 9.0]
}

test "a column has to exist, and have the right type and size" {
  var machine = new_machine()
  machine.add_array("items", pair(:int, vec3), 2)
  expect machine.read_ints("other", []) fails Invalid { mistake: :unknown_variable("other"), .. }
  expect machine.read_ints("items", ["third"]) fails Invalid {
    mistake: :unknown_field("third"),
    ..,
  }

  expect machine.read_ints("items", []) fails Invalid { mistake: :not_made_of(:int), .. }
  expect machine.write_floats("items", ["first"], [1.0, 2.0]) fails Invalid {
    mistake: :not_made_of(:float),
    ..,
  }

  expect machine.write_ints("items", ["first"], [1]) fails Invalid {
    mistake: :wrong_count(2, 1),
    ..,
  }

  expect machine.read_floats("items", ["second", "y"]) == [0.0, 0.0]
}

test "arrays can fill the limit, but not pass it" {
  var machine = new_machine(Limits { max_words: 30 })
  machine.add_array("a", vec3, 10)
  expect machine.add_array("b", vector(:int, 1000), each(1, 1 << 56)) fails Invalid {
    mistake: :out_of_memory,
    ..,
  }

  machine.remove_array("a")
  expect machine.add_array("b", :int, 30) succeeds
}

type Name = a | b | c
type Length = Int where 0 <= it <= 3
type Step = add(Name, Length) | remove(Name)

test "arrays keep their items while others come and go" (steps: List<Step>) {
  var machine = new_machine(), model = Map<Text, List<Int>>()
  for at, step in steps {
    match step {
      :add(name, length) if model.has(name.name) => {
        expect machine.add_array(name.name, :int, length) fails Invalid {
          mistake: :duplicate_name(_),
          ..,
        }
      }
      :add(name, length) => {
        machine.add_array(name.name, :int, length)
        expect machine.read_ints(name.name, []) == List.filled(length, 0)
        model[name.name] = List.filled_by(length, index => at * 10 + index + 1)
        machine.write_ints(name.name, [], model[name.name])
      }
      :remove(name) => if model.swap_remove(name.name) is none {
        expect machine.remove_array(name.name) fails Invalid { mistake: :unknown_variable(_), .. }
      } else {
        machine.remove_array(name.name)
      }
    }

    for name, items in model { expect machine.read_ints(name, []) == items }
    expect machine.words_in_use() == model.values().sum(items => items.size)
  }
}

test "a removed array's words don't count against the limit" {
  var machine = new_machine(Limits { max_words: 100 })
  machine.add_array("a", :int, 40)
  machine.add_array("b", :int, 60)
  machine.remove_array("a")
  expect machine.evaluate(zero(vector(:int, 30))) succeeds
  expect machine.add_array("c", :int, 40) succeeds
}

test "a removed array's name is unknown, until it's given to an array of any type" {
  var machine = machine_with([1, 2, 3])
  xs = variable("xs")
  machine.remove_array("xs")
  expect refusal_of(() => { _ = machine.evaluate(xs.length()) })
    == "script: there's no variable or array named xs"

  machine.add_array("xs", :bool, 3)
  expect machine.evaluate(xs.at(int(2))) == :bool(false)
  expect refusal_of(() => { _ = machine.read_ints("xs", []) })
    == "xs: that part isn't made only of Ints"
}

test "a record with no fields takes no words, and doesn't get in the way of a column" {
  var machine = new_machine()
  machine.define_record(Record { name: "Tag", fields: [] })
  machine.add_array("items", pair(record("Tag"), :float), 2)
  machine.write_floats("items", [], [1.0, 2.0])
  expect machine.evaluate(variable("items").at(int(1))) == :parts([:parts([]), :float(2.0)])
}

test "a column that's moved in several chunks keeps its order" {
  var machine = new_machine()
  machine.add_array("bodies", body(vec3), 5000)
  numbers = List.filled_by(15_000, at => F64(at + 1))
  machine.write_floats("bodies", ["velocity"], numbers)
  expect machine.read_floats("bodies", ["velocity"]) == numbers
  expect machine.read_floats("bodies", [])
    == numbers.chunks(3).list().flat_map(row => [0.0; 3].list() + row + [0.0])
}

test "a script can't pass the limit by using the words of gaps that have been closed" {
  var machine = new_machine(Limits { max_words: 100 })
  machine.add_array("a", :int, 40)
  machine.add_array("b", :int, 60)
  machine.remove_array("a")
  machine.add_array("c", :int, 40)
  machine.remove_array("b")
  expect machine.run([declare_array("room", :int, int(50))]) succeeds
  expect machine.run([declare_array("room", :int, int(61))]) fails Fault {
    cause: :out_of_memory,
    ..,
  }
}
