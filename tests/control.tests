import unboxed/errors { Fault, Invalid, Mistake }
import unboxed/script {
  Statement, assign, both, declare, either, for_range, int, return_value, variable, when,
  while_true,
}
import ./fixtures { machine_with }

const i = variable("i")
const n = variable("n")
const xs = variable("xs")

test "a loop makes running totals" (numbers: List<i32>) {
  var machine = machine_with(numbers.map(number => Int(number)))
  machine.run([
    for_range("i", int(1), xs.length(), [
      assign(xs.at(i), xs.at(i).add(xs.at(i.subtract(int(1))))),
    ]),
  ])
  expect machine.read_ints("xs", [])
    == List.filled_by(numbers.size, at => numbers[..=at].sum(number => Int(number)))
}

test "a while loop counts the steps from 27 to 1" {
  var machine = machine_with([0])
  machine.run([
    declare("n", int(27)),
    while_true(int(1).less(n), [
      when(
        n.remainder(int(2)).equal(int(0)),
        [assign(n, n.divide(int(2)))],
        [assign(n, n.multiply(int(3)).add(int(1)))],
      ),
      assign(xs.at(int(0)), xs.at(int(0)).add(int(1))),
    ]),
  ])

  expect machine.read_ints("xs", []) == [111]
}

test "break and continue apply to the innermost loop" {
  var machine = machine_with([0, 0, 0, 0])
  machine.run([
    for_range("n", int(0), int(2), [
      for_range("i", int(0), int(4), [
        when(i.equal(int(1)), [:continue]),
        when(i.equal(int(3)), [:break]),
        assign(xs.at(i), xs.at(i).add(int(1))),
      ]),
    ]),
  ])

  expect machine.read_ints("xs", []) == [2, 0, 2, 0]
}

test "a loop's end is evaluated once, and may be the largest Int" {
  var machine = machine_with([Int.max_value()])
  end = xs.at(int(0))
  machine.run([for_range("i", end.subtract(int(3)), end, [assign(end, end.subtract(int(1)))])])
  expect machine.read_ints("xs", []) == [Int.max_value() - 3]
}

test "an item is found again if the code that found it may have been skipped" {
  var machine = machine_with([7, 8])
  is_positive = int(0).less(xs.at(int(1)))
  skipped = each(
    when(:bool(false), [declare("n", xs.at(int(1)))]),
    when(both(:bool(false), is_positive), []),
    while_true(either(:bool(true), is_positive), [:break]),
    for_range("i", int(0), int(0), [declare("n", xs.at(int(1)))]),
  )

  expect machine.run([skipped, return_value(xs.at(int(1)))]) == :int(8)
}

test "an item is found again if its index may have changed" {
  var machine = machine_with([0, 0])
  machine.run([
    declare("i", int(0)),
    assign(xs.at(i), int(5)),
    assign(i, int(1)),
    assign(xs.at(i), int(6)),
  ])
  expect machine.read_ints("xs", []) == [5, 6]
}

test "what was assigned before a fault stays assigned, and the machine can carry on" {
  var machine = machine_with([0, 0])
  expect machine.run([for_range("i", int(0), int(3), [assign(xs.at(i), int(1))])]) fails Fault {
    cause: :index_out_of_range(2, 2),
    ..,
  }

  expect machine.evaluate(xs.at(int(1))) == :int(1)
}

test "control flow that makes no sense is refused" {
  var machine = machine_with([])
  (body, mistake) = each<(List<Statement>, Mistake)>(
    ([:break], :outside_loop),
    ([when(:bool(true), [:continue])], :outside_loop),
    ([when(:bool(true), [return_value(int(1))])], :missing_return),
    (
      [when(:bool(true), [return_value(int(1))]), return_value(:bool(true))],
      :wrong_type(:int, :bool),
    ),
    ([for_range("i", int(0), int(1), [assign(i, int(0))])], :read_only("i")),
    ([when(:bool(true), [declare("n", int(0))]), return_value(n)], :unknown_variable("n")),
  )

  expect machine.run(body) fails Invalid { subject: "script", mistake }
}
