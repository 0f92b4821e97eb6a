import ../../script {
  Function, Statement, array, assign, declare, float, for_range, int, make, variable, vector, when,
  while_true, writable,
}
import ../catalog { Catalog }
import ../compiler/compiler { compile_function }
import ../descriptors { Descriptors }
import ../layout { lay_out }

const i = variable("i")
const xs = variable("xs")

// Traces a loop over an array of Floats.
fn trace_of(pass: [Statement]) -> Trace {
  var descriptors = Descriptors.new()
  catalog = Catalog.new()
  function = Function {
    name: "f",
    parameters: [writable("xs", array(:float))],
    body: [for_range("i", int(0), xs.length(), pass)],
  }

  (instance, _) = lay_out(catalog, edit descriptors, compile_function(catalog, function), [])
  trace_loop([instance], 0, instance.loops[0])
}

test "a pass is left with just its counter and its item, though it copies through temporaries" {
  Trace { graph, paths, .. } = trace_of([
    declare("pair", make(vector(:float, 2), [float(0.0), xs.at(i)])),
    assign(xs.at(i), variable("pair").at(int(0))),
  ])

  expect paths.size == 1 and paths[0].writes.size == 2 and paths[0].scribbles.size == 2
  expect graph.known(paths[0].writes.value_at(1)) == 0
}

test "each branch makes a path, unless it leaves the loop or has already been decided" {
  is_negative = xs.at(i).less(float(0.0))
  expect trace_of([when(is_negative, [:continue])]).paths.size == 2
  expect trace_of([when(is_negative, []), when(is_negative, [])]).paths.size == 2
  expect trace_of([when(is_negative, [:break])]).paths.size == 1
}

test "an inner loop is only followed if it's short, and its count is known" {
  expect trace_of([for_range("j", int(0), int(3), [])]) succeeds
  inner = each(
    for_range("j", int(0), i, []),
    for_range("j", int(0), int(1 << 30), []),
    while_true(:bool(true), []),
  )

  expect trace_of([inner]) fails Unsuitable {}
}
