import ../script {
  Function, Statement, array, assign, declare, for_range, int, swap_places, variable, while_true,
  writable,
}
import ./catalog { Catalog }
import ./compiler/compiler { compile_function }
import ./descriptors { Descriptors }
import ./layout { lay_out }
import ./tuning { Tuning }

const items = variable("items")
const spare = variable("spare")
const before: List<Int> = [1, 2, 3, 4, 5]

// `items` is the first two words, and `spare` is the rest.
const entered = Entered { instance: 0, depth: 1, frame: 5, arguments: [0, 2, 2, 3] }

fn helper_after(body: [Statement]) -> Helper {
  var descriptors = Descriptors.new()
  (catalog, fast_loops) = (Catalog.new(), FastLoops.new(Tuning {}))
  function = Function {
    name: "f",
    parameters: [writable("items", array(:int)), writable("spare", array(:int))],
    body,
  }

  (instance, _) = lay_out(catalog, edit descriptors, compile_function(catalog, function), [])
  var helper = Helper.new(1000, fast_loops)
  helper.attempt([instance], fast_loops, before, entered, instance.references[1], Budget {
    depth: 9,
    scratch_words: 9,
    work: 1000,
  })

  helper
}

const exchange: List<Statement> = [
  assign(spare.at(int(0)), items.at(int(0))),
  assign(items.at(int(0)), items.at(int(1))),
  assign(items.at(int(1)), spare.at(int(0))),
]

test "a call is replayed though its scratch has changed, and only stores what it wrote" {
  var memory: List<Int> = [1, 2, 7, 8, 9]
  expect helper_after(exchange).replay(entered, edit memory) is not none
  expect memory == [2, 1, 1, 8, 9]
}

test "a call isn't replayed if it has other arguments, or other words in them" {
  (call, words) = each<(Entered, List<Int>)>(
    (Entered { ..entered, arguments: [0, 2, 3, 2] }, before),
    (Entered { ..entered, depth: 2 }, before),
    (entered, [1, 7, 3, 4, 5]),
  )

  var memory = copy words
  expect helper_after(exchange).replay(call, edit memory) is none and memory == words
}

test "a helper gives up on a call that reads its scratch, skips part of it, faults or doesn't end" {
  statement = each(
    assign(items.at(int(0)), spare.at(int(1))),
    assign(spare.at(int(1)), spare.at(int(0).add(int(1)))),
    assign(spare.at(int(1)), spare.at(int(1)).add(int(1))),
    assign(spare.slice(int(1), int(3)), spare.slice(int(0), int(2))),
    swap_places(spare.at(int(1)), items.at(int(0))),
    assign(spare.at(int(2)), int(1)),
    assign(items.at(int(2)), int(1)),
    while_true(:bool(true), []),
  )

  expect helper_after(exchange + [statement]).call is none
}

test "a helper counts the passes of every kind of loop, whichever registers the loop has" {
  (n, is_long) = (variable("n"), each(false, true))
  passes = int(if is_long { 100_000 } else { 2 })
  pass = each<List<Statement>>([], [:continue], [for_range("once", int(0), int(1), [:break])])
  whole_loop = each(
    for_range("i", int(0), passes, pass),
    while_true(n.less(passes), [assign(n, n.add(int(1)))] + pass),
  )

  locals = List.filled(each(0, 233, 234, 235, 236, 300), declare("unused", int(0)))
  expect (helper_after(locals + [declare("n", int(0)), whole_loop]).call is none) == is_long
}
