import unboxed { Limits }
import unboxed/errors { Cause, Fault, Invalid }
import unboxed/script {
  Function, Statement, assign, call, declare, declare_array, for_range, int, make, perform,
  read_only, return_value, variable, vector, when, while_true,
}
import ../src/tunings { on_cores }
import ./fixtures { ints, new_machine, vec3 }

const a = variable("a")
const b = variable("b")
const n = variable("n")

// Adds up 1 to n, and keeps each number in a local array while it works out the rest.
const triangle = Function {
  name: "triangle",
  parameters: [read_only("n", :int)],
  result: :int,
  body: [
    when(n.equal(int(0)), [return_value(int(0))]),
    declare_array("a", :int, n),
    assign(a.at(n.subtract(int(1))), n),
    declare("b", call("triangle", [n.subtract(int(1))])),
    return_value(b.add(a.at(n.subtract(int(1))))),
  ],
}

test "local arrays are apart from each other, and from the frames of later calls" {
  var machine = new_machine()
  machine.define(triangle)
  result = machine.run([
    declare_array("a", :int, int(2)),
    assign(a.at(int(1)), int(7)),
    when(:bool(true), [declare_array("b", vec3, int(9))]),
    declare_array("b", :int, int(2)),
    assign(b.at(int(0)), call("triangle", [int(20)])),
    return_value(make(vector(:int, 4), [a.at(int(0)), a.at(int(1)), b.at(int(0)), b.at(int(1))])),
  ])

  expect result == ints([0, 7, 210, 0])
}

test "a loop's array starts at zero and takes the same words in every pass" {
  var machine = new_machine(Limits { max_words: 150 })
  result = machine.run([
    declare("b", int(0)),
    for_range("n", int(0), int(10), [
      declare_array("a", :int, int(100)),
      assign(a.at(int(99)), a.at(int(99)).add(int(1))),
      assign(b, b.add(a.at(int(99)))),
      when(n.less(int(5)), [:continue]),
    ]),
    return_value(b),
  ])

  expect result == :int(10)
}

test "a length that can't be had is a fault" {
  var machine = new_machine(Limits { max_words: 150 })
  (length, cause) = each<(Int, Cause)>(
    (-1, :negative_length(-1)),
    (50, :out_of_memory),
    (Int.max_value(), :out_of_memory),
  )
  expect machine.run([declare_array("a", vec3, int(length))]) fails Fault {
    function: "script",
    cause,
  }
}

test "a local array's room is its first length unless it's given, as a host's is" {
  var machine = new_machine()
  machine.add_array("xs", :int, 1, room: 4)
  result = machine.run([
    declare_array("a", vec3, int(2)),
    declare_array("b", vec3, int(3), room: a.room().add(int(5))),
    return_value(make(vector(:int, 4), [a.room(), b.length(), b.room(), variable("xs").room()])),
  ])

  expect result == ints([2, 3, 7, 4])
}

test "a local array has to fit in its room, and its whole room in the limit" {
  var machine = new_machine(Limits { max_words: 150 })
  (length, room, cause) = each<(Int, Int, Cause)>(
    (-1, 5, :negative_length(-1)),
    (6, 5, :exceeds_room(6, 5)),
    (0, -1, :exceeds_room(0, -1)),
    (0, 50, :out_of_memory),
    (0, Int.max_value(), :out_of_memory),
  )

  expect machine.run([declare_array("a", vec3, int(length), room: int(room))]) fails Fault {
    function: "script",
    cause,
  }
}

test "a slice, a vector and an Int have no room" {
  var machine = new_machine()
  expect machine.run([
    declare_array("a", :int, int(2)),
    declare("b", make(vector(:int, 1), [int(1)])),
    return_value(each(a.slice(int(0), int(2)), b, a.at(int(0))).room()),
  ]) fails Invalid { mistake: :not_resizable, .. }
}

test "a long array starts as zeros, whatever the stack held before" {
  var machine = new_machine(tuning: on_cores)
  (ones, room) = (variable("ones"), variable("room"))
  machine.add_array("ones", :int, 20)
  machine.write_ints("ones", [], [1; 20])
  for (to, from) in [(room, ones), (ones, room)] {
    machine.run([declare_array("room", :int, int(20)), assign(to, from)])
  }

  expect machine.read_ints("ones", []) == [0; 20]
}

test "an array's words are free for a call once a break has left its block" {
  var machine = new_machine(Limits { max_words: 150 })
  hundred = declare_array("a", :int, int(100))
  machine.define(Function { name: "needs_room", body: [hundred] })
  expect machine.run([
    for_range("n", int(0), int(1), [hundred, :break]),
    perform("needs_room", []),
  ]) succeeds
}

type Block = branch | counted_loop | while_loop

// The block has an array, then the blocks inside it, and then perhaps a jump.
data Level { block: Block, jump: Jump }
type Jump = stay | break | continue
type Levels = List<Level> where it.size <= 4

const array_words = 1000

// After each block, a call takes all but the words of the arrays that are still in scope. A loop's
// second pass begins with one too. The script returns false if a call clears a live array.
fn nested(levels: [Level], free_arrays: Int, is_in_loop: Bool) -> List<Statement> {
  take_the_rest = perform("take_room", [int(free_arrays * array_words)])
  [level, ..] = levels else return [take_the_rest]
  (last, may_jump) = (a.at(int(array_words - 1)), is_in_loop or level.block != :branch)
  var body = [
    take_the_rest,
    declare_array("a", :int, int(array_words)),
    assign(last, int(1)),
  ].list()
    + nested(levels[1..], free_arrays - 1, may_jump)
    + [when(last.equal(int(0)), [return_value(:bool(false))])]
  if may_jump and level.jump != :stay {
    body.push(if level.jump == :break { :break } else { :continue })
  }

  match level.block {
    :branch => [when(:bool(true), body), take_the_rest]
    :counted_loop => [for_range("n", int(0), int(2), body), take_the_rest]
    :while_loop => [
      declare("b", int(0)),
      while_true(b.less(int(2)), [assign(b, b.add(int(1)))] + body),
      take_the_rest,
    ]
  }
}

test "just the arrays that are in scope take room, however blocks are left" (levels: Levels) {
  var machine = new_machine(Limits { max_words: levels.size * array_words + 100 })
  machine.define(Function {
    name: "take_room",
    parameters: [read_only("n", :int)],
    body: [declare_array("a", :int, n)],
  })

  script = nested(levels, levels.size, false) + [return_value(:bool(true))]
  expect machine.run(script) == :bool(true)
}
