// Passes that are run side by side all pay for a costly part, whether or not they reach it. So that
// should only be done where enough of them do.

import unboxed { Machine }
import unboxed/script {
  Expr, Function, Statement, assign, call, declare, float, for_range, int, opposite, perform,
  variable, when, writable,
}
import ../src/tunings { tally_of }

const xs = variable("xs")
const i = variable("i")
const y = variable("y")
const item = xs.at(i)

fn is_negative(number: Expr) -> Expr { number.less(float(0.0)) }

fn sines(place: Expr, count: Int) -> Statement {
  for_range("k", int(0), int(count), [assign(place, call("sin", [place]))])
}

fn each_item(pass: [Statement]) -> Statement { for_range("i", int(0), xs.length(), pass) }

// Its "xs" has -1 at the positions that pass a test, and 1 at the others.
fn machine_where(length: Size, is_chosen: fn(Int) -> Bool) -> Machine {
  var machine = Machine.new()
  machine.add_array("xs", :float, length)
  machine.write_floats("xs", [], List.filled_by(length, at => if is_chosen(at) {
    -1.0
  } else {
    1.0
  }))

  machine
}

fn fast_passes(machine: Machine) -> Int { tally_of(machine).batched + tally_of(machine).spread }

test "a sweep doesn't give every item the sines that one in 10,000 needs" {
  set_time_limit(120s)
  var machine = machine_where(50_000, at => at % 10_000 == 0)
  machine.define(Function {
    name: "step",
    parameters: [writable("y", :float)],
    body: [sines(y, 500)],
  })

  pass = each<List<Statement>>(
    [when(is_negative(item), [sines(item, 500)])],
    [when(is_negative(item), [perform("step", [item.as_writable()])])],
    [when(opposite(is_negative(item)), [:continue]), sines(item, 500)],
  )

  machine.run([for_range("sweep", int(0), int(10), [each_item(pass)])])
  numbers = machine.read_floats("xs", [])
  expect numbers[10_000].to_fixed(7) == "-0.0244764" and numbers[1] == 1.0
  expect fast_passes(machine) < 2000
}

test "a sweep in which every item needs them is still spread over the cores" {
  set_time_limit(120s)
  var machine = machine_where(100_000, _ => true)
  pass = [when(is_negative(item), [sines(item, 10)])]
  machine.run([for_range("sweep", int(0), int(10), [each_item(pass)])])
  expect tally_of(machine).spread > 980_000
}

test "a search that ends at its third item doesn't keep working out a batch of them" {
  set_time_limit(120s)
  var machine = machine_where(1000, at => at == 2)
  search = each_item([declare("y", item), sines(y, 500), when(is_negative(y), [:break])])
  machine.run([for_range("search", int(0), int(4000), [search])])
  expect fast_passes(machine) < 200
}
