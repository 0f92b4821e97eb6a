// Types, values and machines that the tests share.

import unboxed { Limits, Machine, Value }
import unboxed/errors { Fault, Invalid }
import unboxed/script { Expr, Record, Statement, Type, field, float, generic, make, record }
import ../src/tunings { Tuning, tuned_machine }

pub const vec3 = record("Vec3")

pub fn pair(first: Type, second: Type) -> Type { record("Pair", [first, second]) }

pub fn body(space: Type) -> Type { record("Body", [space]) }

pub const derivable: List<Text> = [
  "add", "subtract", "multiply", "divide", "negate", "scale", "dot", "equal", "less",
]

pub const records: List<Record> = [
  Record {
    name: "Vec3",
    fields: [field("x", :float), field("y", :float), field("z", :float)],
    derives: derivable,
  },
  Record {
    name: "Pair",
    type_parameters: ["A", "B"],
    fields: [field("first", generic("A")), field("second", generic("B"))],
    derives: derivable,
  },
  Record {
    name: "Body",
    type_parameters: ["V"],
    fields: [
      field("position", generic("V")),
      field("velocity", generic("V")),
      field("mass", :float),
    ],
  },
]

pub fn new_machine(limits: Limits = Limits {}, tuning: Tuning = Tuning {}) -> Machine {
  var machine = tuned_machine(tuning, limits)
  for each in records { machine.define_record(each) }
  machine
}

pub fn make_vec3(x: F64, y: F64, z: F64) -> Expr { make(vec3, [float(x), float(y), float(z)]) }

pub fn floats(numbers: [F64]) -> Value { :parts(numbers.map(number => Value.float(number))) }

pub fn ints(numbers: [Int]) -> Value { :parts(numbers.map(number => Value.int(number))) }

// A machine whose array "xs" has these Ints.
pub fn machine_with(numbers: [Int], room: Size? = none) -> Machine {
  var machine = new_machine()
  machine.add_array("xs", :int, numbers.size, room)
  machine.write_ints("xs", [], numbers)
  machine
}

// The Ints in "xs", once a script has run.
pub fn items_after(edit machine: Machine, script: [Statement]) -> List<Int> {
  machine.run(script)
  machine.read_ints("xs", [])
}

// The words with which a request is refused, if it is.
pub fn refusal_of(request: fn() fails Invalid | Fault) -> Text? {
  request() catch Invalid(invalid) { return "{invalid}" }
  none
}
