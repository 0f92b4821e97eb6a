// Loops whose passes are run side by side have to do just what they would one at a time.

import random
import unboxed { Limits, Machine }
import unboxed/errors { Cause, Fault }
import unboxed/script {
  Function, Statement, Type, assign, call, declare, float, for_range, int, make, read_only, array,
  perform, writable, return_value, variable, vector, when, zero,
}
import ../src/tunings { Tally, Tuning, eager, on_cores, tally_of, thrifty }
import ./comparison { compare_with_interpreter, ending_of, no_result, outcome_of }
import ./fixtures { make_vec3, new_machine, pair }
import ./plain { PlainMachine }
import ./random_loops { exchange, loop_arrays, random_loop }

const i = variable("i")
const xs = variable("xs")

// The numbers that the arrays start with. They have ties and zeros, and round when they're added.
fn numbers_for(name: Str, count: Int) -> List<Int> {
  var rng = random.new(name[0])
  List.filled_by(count, _ => rng.below(200) - 50)
}

fn floats_for(name: Str, count: Int) -> List<F64> {
  numbers_for(name, count).map(n => F64(n) / 7.0)
}

// Returns a machine, and a script that runs a random loop on its arrays.
fn with_loop(seed: u32, length: Size, tuning: Tuning) -> (Machine, List<Statement>) {
  var machine = new_machine(tuning: tuning)
  for (name, item) in loop_arrays {
    machine.add_array(name, item, length)
    if item == :int {
      machine.write_ints(name, [], numbers_for(name, length))
    } else {
      machine.write_floats(name, [], floats_for(name, length * 4))
    }
  }

  (function, script) = random_loop(seed, length)
  machine.define_all([exchange, function])
  (machine, script)
}

fn compare(seed: u32, length: Size, tuning: Tuning) -> Tally {
  outcome = compare_with_interpreter(tuning, tried => {
    var (machine, script) = with_loop(seed, length, tried)
    outcome_of(edit machine, script, ["numbers", "points", "others"])
  }, seed)

  outcome.tally
}

test "a random loop does what the interpreter does" (seed: u32, extra: u8) {
  set_time_limit(120s)
  _ = compare(seed, 6 + Int(extra), each(eager, on_cores, thrifty))
}

test "many random loops are mostly run side by side" {
  set_time_limit(120s)
  expect List
      .filled_by(1500, seed => compare(u32(seed), 200, eager).batched)
      .count(passes => passes > 100)
    > 300
}

test "many random loops are spread over the cores" {
  set_time_limit(120s)
  tallies = List.filled_by(1500, seed => compare(u32(seed + 2000), 262, on_cores))
  expect tallies.count(tally => tally.spread > 100) > 100
}

test "many random loops stop running side by side where that wouldn't pay" {
  set_time_limit(120s)
  passes = List.filled_by(1000, seed => [thrifty, on_cores].map(tuning => {
    tally = compare(u32(seed + 4000), 400, tuning)
    tally.batched + tally.spread
  }))

  expect passes.count(both => 0 < both[0] < both[1] * 3 / 4) > 10
}

test "a random loop does what the plain version does" (seed: u32) {
  set_time_limit(120s)
  length = 12
  (function, script) = random_loop(seed, length)
  var plain = PlainMachine.new([exchange, function])
  for (name, item) in loop_arrays {
    plain.add_array(name, item, length)
    _ = plain.run(filling(name, item, length))
  }

  var (machine, _) = with_loop(seed, length, eager)
  ending = ending_of(edit machine, script)
  expect ending.ends_with("{plain.run(script) else panic("it returns its locals")}" catch cause {
    "{cause}"
  })

  for (name, _) in loop_arrays {
    for index in 0..length {
      item = variable(name).at(int(index))
      expect "{machine.evaluate(item)}"
        == "{plain.run([return_value(item)]) else panic("it returns")}"
    }
  }
}

fn filling(name: Str, item: Type, length: Size) -> List<Statement> {
  values = if item == :int {
    numbers_for(name, length).map(number => int(number))
  } else {
    floats_for(name, length * 4)
      .chunks(4)
      .map(row => make(item, [float(row[0]), make_vec3(row[1], row[2], row[3])]))
  }

  List.filled_by(length, at => assign(variable(name).at(int(at)), values[at]))
}

test "a call inside a loop is still held to the limits, though the loop has a plan" {
  (limits, cause) = each(
    (Limits { max_call_depth: 2 }, Cause.too_deep),
    (Limits { max_words: 350 }, Cause.out_of_memory),
  )

  var machine = new_machine(limits, eager)
  ballast = declare("ballast", zero(vector(:int, 150)))
  parameters = [writable("xs", array(:int))].list()
  machine.define_all([
    Function {
      name: "same",
      parameters: [read_only("i", :int)],
      result: :int,
      body: [ballast, return_value(i)],
    },
    Function {
      name: "fill",
      parameters,
      body: [for_range("i", int(0), xs.length(), [assign(xs.at(i), call("same", [i]))])],
    },
    Function {
      name: "fill_deeper",
      parameters,
      body: [ballast, perform("fill", [xs.as_writable()])],
    },
  ])

  machine.add_array("xs", :int, 100)
  machine.run([perform("fill", [xs.as_writable()])])
  expect tally_of(machine).batched > 90

  machine.write_ints("xs", [], [-1; 100])
  expect machine.run([perform("fill_deeper", [xs.as_writable()])]) fails Fault {
    function: "fill",
    cause,
  }

  expect machine.read_ints("xs", []) == [-1; 100]
}

test "an item that a branch keeps a loop away from isn't touched" {
  var machine = new_machine(tuning: eager)
  machine.add_array("xs", :int, 10)
  machine.run([
    for_range("i", int(0), int(5000), [when(i.less(xs.length()), [assign(xs.at(i), i)])]),
  ])
  expect machine.read_ints("xs", []) == List.filled_by(10, at => at)
}

test "a total's terms are added in the script's order" (numbers: List<F64>) {
  var machine = new_machine(tuning: eager), wanted = -0.0
  machine.add_array("xs", :float, numbers.size)
  machine.write_floats("xs", [], numbers)
  total = variable("total")
  answer = machine.run([
    declare("total", float(wanted)),
    for_range("i", int(0), xs.length(), [
      when(xs.at(i).less(float(1.0)), [assign(total, xs.at(i).add(total).subtract(float(0.1)))]),
    ]),
    return_value(total),
  ])

  for number in numbers.filter(number => number < 1.0) { wanted = number + wanted - 0.1 }
  expect answer is some(:float(found)) and found.bits() == wanted.bits()
  expect tally_of(machine).batched == max(0, numbers.size - 2)
}

test "a total overflows in the pass where it would have" {
  var machine = new_machine(tuning: eager)
  machine.add_array("xs", :int, 200)
  total = xs.at(int(0))
  expect machine.run([
    assign(total, int(Int.max_value() - 100)),
    for_range("i", int(1), xs.length(), [
      assign(xs.at(i), int(1)),
      assign(total, total.add(int(1))),
    ]),
  ]) fails Fault { cause: :overflow, .. }

  expect machine.read_ints("xs", []) == [Int.max_value()] + List.filled(101, 1) + List.filled(98, 0)
  expect tally_of(machine).batched == 99
}

test "passes that share an item are run side by side, unless each needs the last one's answer" {
  (before, here, after) = (xs.at(i.subtract(int(1))), xs.at(i), xs.at(i.add(int(1))))
  (pass, middle, is_fast) = each<(List<Statement>, Int, Bool)>(
    ([assign(before, before.add(i)), assign(after, after.subtract(i))], 2, true),
    ([assign(here, before.add(i))], 5050, false),
  )

  var machine = new_machine(tuning: eager)
  machine.add_array("xs", :int, 200)
  machine.run([for_range("i", int(1), int(199), pass)])
  expect machine.read_ints("xs", [])[100] == middle
  expect (tally_of(machine).batched > 0) == is_fast
}

type Offset = Int where 0 <= it <= 4

test "what passes hand on to their neighbors gets across the seams between cores" (
  moves: [(Offset, Offset); 3],
) {
  pass = moves.map(((to, from)) => {
    (target, source) = (xs.at(i.add(int(to))), xs.at(i.add(int(from))))
    assign(target, target.add(source).add(i.to_float()))
  })

  outcome = compare_with_interpreter(Tuning { ..on_cores, parts: 3 }, tuning => {
    var machine = new_machine(tuning: tuning)
    machine.add_array("xs", :float, 500)
    machine.write_floats("xs", [], floats_for("xs", 500))
    outcome_of(edit machine, [for_range("i", int(0), int(496), pass)], ["xs"])
  })

  expect outcome.ending == no_result
}

test "a pass still does what only shows in a fault, a temporary or a distant item" {
  (far, large, row) = (variable("far"), variable("large"), variable("row"))
  counts_passes = each(true, false)
  pass = each<List<Statement>>(
    [perform("ignore", [xs.at(i).as_writable(), xs.at(far).as_writable()])],
    [declare("unused", i.add(large))],
    [
      declare("row", zero(vector(:int, 40))),
      assign(row.at(int(30)), i),
      assign(xs.at(i), row.at(i)),
    ],
    [assign(xs.at(i), xs.at(i.add(far)))],
    [assign(xs.at(i.add(far)), xs.at(i))],
  )

  mark: List<Statement> = if counts_passes { [assign(variable("passes").at(i), i)] } else { [] }
  script = [
    declare("far", int(100)),
    declare("large", int(Int.max_value() - 100)),
    for_range("i", int(0), int(500), pass + mark),
  ]

  compare_with_interpreter(on_cores, tuning => {
    var machine = new_machine(tuning: tuning)
    machine.define(Function {
      name: "ignore",
      parameters: [writable("a", :int), writable("b", :int)],
      body: [],
    })

    machine.add_array("xs", :int, 600)
    machine.add_array("passes", :int, 500)
    machine.write_ints("xs", [], numbers_for("xs", 600))
    outcome_of(edit machine, script, ["xs", "passes"])
  })
}

test "a loop's calls may index their own locals by a variable" {
  (row, k) = (variable("row"), variable("k"))
  ending = each<List<Statement>>(
    [return_value(row.at(k))],
    [assign(row.at(k.subtract(int(1))), i), return_value(row.at(int(0)))],
  )

  var machine = new_machine()
  machine.define(Function {
    name: "pick",
    parameters: [read_only("i", :int), read_only("k", :int)],
    result: :int,
    body: [declare("row", make(vector(:int, 2), [int(-1), i]))] + ending,
  })

  machine.add_array("xs", :int, 10_000)
  machine.run([
    declare("k", int(1)),
    for_range("i", int(0), xs.length(), [assign(xs.at(i), call("pick", [i, k]))]),
  ])

  for at, found in machine.read_ints("xs", []) { expect found == at }
}

test "a pass faults in its turn on a Float that's too large, or an Int that's too small" {
  low = variable("low")
  (source, passes) = each((xs.at(i).to_int(), 300), (low.subtract(i), 101))
  var machine = new_machine(tuning: each(eager, on_cores))
  numbers = List.filled_by(500, at => if at == 300 { 1e30 } else { 1.5 })
  machine.add_array("xs", :float, numbers.size)
  machine.write_floats("xs", [], numbers)
  expect machine.run([
    declare("low", int(Int.min_value() + 100)),
    for_range("i", int(0), xs.length(), [declare("unused", source), assign(xs.at(i), float(7.0))]),
  ]) fails Fault { cause: :overflow, .. }

  expect machine.read_floats("xs", []) == List.filled(passes, 7.0) + numbers[passes..]
}

test "a busy loop's call is refused just when a part meets its whole, in either order" {
  var machine = new_machine(tuning: each(eager, on_cores))
  (nothing, other) = (vector(:int, 0), xs.at(int(150)))
  item = pair(vector(:int, 3), nothing)
  (part, type) = each(
    (other.field("first").at(int(0)), Type.int),
    (other.field("first").at(int(2)), Type.int),
    (other.field("second"), nothing),
  )

  var parameters = [writable("whole", item), writable("part", type)].list()
  var arguments = [xs.at(i).as_writable(), part.as_writable()].list()
  if each(true, false) {
    parameters.reverse()
    arguments.reverse()
  }

  machine.define(Function { name: "ignore", parameters, body: [] })
  machine.add_array("xs", item, 300)
  machine.add_array("passes", :int, 300)
  pass = [perform("ignore", arguments), assign(variable("passes").at(i), int(1))]
  script = [for_range("i", int(0), xs.length(), pass)]
  if type == nothing {
    machine.run(script)
  } else {
    expect machine.run(script) fails Fault { cause: :overlapping_arguments(0, 1), .. }
  }

  expect machine.read_ints("passes", []).sum() == if type == nothing { 300 } else { 150 }
  expect tally_of(machine).batched + tally_of(machine).spread > 140
}

test "a pass may use an item that's most of a batch away, or fault on a number that grows fast" {
  (count, million) = (variable("count"), int(1 << 20))
  other = xs.at(i.add(int(each(16, 17, 40, 63, 64))))
  pass = each<List<Statement>>(
    [assign(xs.at(i), other)],
    [assign(other, xs.at(i))],
    [when(int(20).less(i), [declare("unused", int(1).divide(count))]), assign(other, i)],
    [
      declare("unused", count.multiply(million)),
      assign(count, count.add(int(1 << 37))),
      assign(other, i),
    ],
    [declare("unused", i.multiply(million).multiply(million).multiply(million)), assign(other, i)],
  )

  script = [declare("count", int(0)), for_range("i", int(0), int(200), pass)]
  compare_with_interpreter(each(eager, on_cores), tuning => {
    var machine = new_machine(tuning: tuning)
    machine.add_array("xs", :int, 300)
    machine.write_ints("xs", [], numbers_for("xs", 300))
    outcome_of(edit machine, script, ["xs"])
  })
}
