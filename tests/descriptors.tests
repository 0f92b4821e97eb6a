import unboxed { Machine }
import unboxed/errors { Invalid, Mistake }
import unboxed/script { Field, Record, Type, field, generic, record, vector }
import ./fixtures { body, new_machine, pair, vec3 }

fn offsets(edit machine: Machine, type: Type) -> List<u32> {
  id = machine.describe(type)
  machine.descriptor(id).fields.map(each => each.offset)
}

test "a generic record's offsets follow from its type arguments" {
  var machine = new_machine()
  expect offsets(edit machine, body(:float)) == [0, 1, 2]
  expect offsets(edit machine, body(vec3)) == [0, 3, 6]
  expect offsets(edit machine, pair(body(vector(:float, 2)), :bool)) == [0, 5]
}

test "a type that's reached through a field has the descriptor that it has by itself" {
  var machine = new_machine()
  outer = machine.describe(body(pair(:int, vec3)))
  count = machine.descriptor_count()
  inner = machine.describe(pair(:int, vec3))
  expect machine.descriptor(outer).field("velocity")?.descriptor == inner
  expect machine.descriptor_count() == count
}

// With so few choices, the same type often comes up twice.
type Step = int | float | vec3 | vector(Bool) | body | pair

// Each step makes a type out of the latest ones.
fn types_from(steps: [Step]) -> List<Type> {
  var types: List<Type> = [:bool, :bool]
  for step in steps {
    [.., before, last] = types else panic("there are two to begin with")
    types.push(match step {
      :int => :int
      :float => :float
      :vec3 => vec3
      :vector(is_long) => vector(last, if is_long { 2 } else { 1 })
      :body => body(last)
      :pair => pair(before, last)
    })
  }

  types
}

fn scalar_count(type: Type) -> Int {
  match type {
    :vector(item, length) => scalar_count(item) * length
    :record("Vec3", _) => 3
    :record("Body", [space]) => 2 * scalar_count(space) + 1
    :record(_, parts) => parts.sum(part => scalar_count(part))
    else => 1
  }
}

type Steps = List<Step> where it.size <= 12

test "types share a descriptor exactly when they're the same" (steps: Steps) {
  var machine = new_machine()
  types = types_from(steps)
  ids = types.reversed().map(type => machine.describe(type)).reversed()
  for i, type in types {
    expect machine.describe(type) == ids[i]
    expect machine.descriptor(ids[i]).size == scalar_count(type)
    for j, other in types { expect (ids[i] == ids[j]) == (type == other) }
  }
}

test "records with the same fields are still different types" {
  var machine = new_machine()
  for name in ["Meters", "Feet"] {
    machine.define_record(Record { name, fields: [field("value", :float)] })
  }

  expect machine.describe(record("Meters")) != machine.describe(record("Feet"))
}

test "a record that makes no sense is refused" {
  var machine = new_machine()
  (fields, mistake) = each<(List<Field>, Mistake)>(
    ([field("a", :int), field("a", :int)], :duplicate_name("a")),
    ([field("next", record("Node"))], :unknown_type("Node")),
    ([field("a", generic("T"))], :unknown_type("T")),
    ([field("a", record("Pair", [:int]))], :wrong_count(2, 1)),
  )

  expect machine.define_record(Record { name: "Node", fields }) fails Invalid {
    subject: "Node",
    mistake,
  }

  expect machine.describe(record("Node")) fails Invalid { mistake: :unknown_type("Node"), .. }
}

test "a record can't be defined twice" {
  var machine = new_machine()
  expect machine.define_record(Record { name: "Vec3", fields: [] }) fails Invalid {
    mistake: :duplicate_name("Vec3"),
    ..,
  }
}

test "a size that doesn't fit in 32 bits is refused" {
  var machine = new_machine()
  half = vector(:int, 1 << 31)
  expect machine.describe(half) succeeds
  expect machine.describe(each(vector(half, 2), pair(half, half))) fails Invalid {
    mistake: :too_large,
    ..,
  }
}
