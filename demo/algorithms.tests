import sim
import ./orbits { define_orbiter, orbiter }

fn new_machine() -> Machine {
  var machine = Machine.new()
  define_algorithms(edit machine)
  define_orbiter(edit machine)
  machine
}

test "the sort agrees with Stet's on Ints" (numbers: List<Int>) {
  var machine = new_machine()
  machine.add_array("items", :int, numbers.size)
  machine.write_ints("items", [], numbers)
  machine.run([perform("sort", [items.as_writable()])])
  expect machine.read_ints("items", []) == numbers.sorted()
}

test "the sort moves whole records, and keeps ties in order" (positions: List<i8>) {
  var machine = new_machine()
  rows = List.filled_by(positions.size, at => [F64(positions[at]), F64(at)].list())
  machine.add_array("items", orbiter(1), rows.size)
  machine.write_floats("items", [], rows.flatten())
  machine.run([perform("sort", [items.as_writable()])])
  expect machine.read_floats("items", []) == rows.sorted_by(row => row[0].abs()).flatten()
}

// The bytes that it takes to compile and run a script, once the stack has grown.
fn bytes_for(count: Size, statement: Statement) -> Int {
  var machine = new_machine()
  machine.add_array("items", orbiter(3), count)
  machine.write_floats("items", [], List.filled_by(count * 6, at => F64(at).sin()))
  machine.run([statement])
  sim.bytes_allocated(() => { machine.run([statement]) })
}

test "a step allocates no more for many bodies than for one" {
  step = perform(each("drift", "midpoint_step"), [items.as_writable(), float(0.1)])
  expect bytes_for(5000, step) == bytes_for(1, step)
}

test "a sort that's too small for other cores allocates only for the depth of its calls" {
  sorting = perform("sort", [items.as_writable()])
  expect bytes_for(2048, sorting) == bytes_for(1025, sorting)
}
