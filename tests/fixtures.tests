// Types that the tests share.

import unboxed { Limits, Machine }
import unboxed/script { Record, Type, field, generic, record }

pub const vec3 = record("Vec3")

pub fn pair(first: Type, second: Type) -> Type { record("Pair", [first, second]) }

pub fn body(space: Type) -> Type { record("Body", [space]) }

pub const records: List<Record> = [
  Record { name: "Vec3", fields: [field("x", :float), field("y", :float), field("z", :float)] },
  Record {
    name: "Pair",
    type_parameters: ["A", "B"],
    fields: [field("first", generic("A")), field("second", generic("B"))],
  },
  Record {
    name: "Body",
    type_parameters: ["V"],
    fields: [
      field("position", generic("V")),
      field("velocity", generic("V")),
      field("mass", :float),
    ],
  },
]

pub fn new_machine(limits: Limits = Limits {}) -> Machine {
  var machine = Machine.new(limits)
  for each in records { machine.define_record(each) }
  machine
}
