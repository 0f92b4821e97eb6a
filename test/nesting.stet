// Shows that no way of nesting code or types overflows the stack of a built program, which runs out
// sooner than a test's does. Each has to work to the promised depth. Beyond that it may be refused,
// but it mustn't panic. tests/nesting.tests checks the answers, and just where the limit lies.

import unboxed { Machine }
import unboxed/errors { Fault, Invalid }
import unboxed/script {
  Expr, Function, Operation, Record, Statement, Type, append, array, assign, both, call, declare,
  declare_array, either, field, for_range, generic, insert, insert_run, int, make, opposite,
  perform, read_only, record, remove_item, return_value, set_length, swap_places, type_parameter,
  variable, vector, when, while_true, writable, zero,
}
import ../tests/snippets { promised_depth }

const t = generic("T")
const a = variable("a")
const xs = variable("xs")
const yes = Expr.bool(true)

data Mismatch { case: Text, depth: Int, what: Text }

fn main() {
  for depth in [promised_depth, 30_000, 500_000] {
    for way in ExprWay.all {
      attempt(way.name, depth, (edit machine) => { machine.run([declare("a", way.nest(depth))]) })
    }

    for way in BlockWay.all {
      attempt(way.name, depth, (edit machine) => { machine.run(way.nest(depth, [])) })
    }

    for way in TypeWay.all {
      attempt(way.name, depth, (edit machine) => {
        type = way.nest(depth, edit machine)
        machine.add_array("deep", type, 1)
        item = variable("deep").at(int(0))
        _ = machine.evaluate(item.add(item))
      })
    }

    attempt("inferred", depth, (edit machine) => { machine.run(inferred(depth, edit machine)) })
    for statement in statements_with(ExprWay.left.nest(depth)) {
      attempt("a statement", depth, (edit machine) => { machine.run([statement]) })
    }

    for use in TypeUse.all {
      attempt(use.name, depth, (edit machine) => {
        type = TypeWay.vector.nest(depth, edit machine)
        use.make(type, edit machine)
      })
    }
  }

  // The compiler goes into blocks, expressions and types on one stack. Some of these are just
  // within its limits.
  for depth in [5000, promised_depth, promised_depth + 90, 12_000, 20_000] {
    for (blocks, comparisons) in [(depth, 0), (0, depth), (depth, depth)] {
      attempt("all at once", max(depth, blocks + comparisons), (edit machine) => {
        number = zero(TypeWay.provided.nest(depth, edit machine))
        var truth = call("is_true", [number.add(number)])
        for _ in 0..comparisons { truth = truth.equal(yes) }
        machine.run(BlockWay.while_body.nest(blocks, [declare("a", truth)]))
      })
    }
  }
}

fn attempt(case: Str, depth: Int, work: fn(edit Machine) fails Invalid | Fault) {
  var machine = new_machine()
  work(edit machine) catch Invalid(invalid) {
    // The host has to be able to print it too.
    what = "{invalid}"
    if depth <= promised_depth { fail Mismatch { case, depth, what: what.last_bytes(100) } }
  }

  if machine.evaluate(int(1).add(int(2))) != :int(3) {
    fail Mismatch { case, depth, what: "the next script" }
  }
}

fn dual(take inner: Type) -> Type { :record("Dual", [inner]) }

fn new_machine() -> Machine {
  var machine = Machine.new()
  fields = [field("inner", t)].list()
  machine.define_record(Record { name: "Box", type_parameters: ["T"], fields, derives: ["add"] })
  machine.define_record(Record { name: "Dual", type_parameters: ["T"], fields })
  machine.define_all([
    Function {
      name: "add_duals",
      type_parameters: [type_parameter("T", ["add"])],
      parameters: [read_only("a", dual(t)), read_only("b", dual(t))],
      result: dual(t),
      body: [return_value(make(dual(t), [a.field("inner").add(variable("b").field("inner"))]))],
    },
    Function {
      name: "is_true",
      type_parameters: [type_parameter("T")],
      parameters: [read_only("a", t)],
      result: :bool,
      body: [return_value(yes)],
    },
    Function {
      name: "lend",
      parameters: [writable("a", :int)],
      result: :int,
      body: [return_value(a)],
    },
  ])

  machine.provide("Dual", "add", "add_duals")
  machine.add_array("xs", :int, 1, room: 2)
  machine
}

// Each step adds this many levels.
table ExprWay   | levels: Int {
  left          | 1
  right         | 1
  comparison    | 1
  both_left     | 1
  either_right  | 1
  negation      | 1
  index         | 1
  slice_owner   | 1
  slice_start   | 2
  slice_end     | 2
  made_field    | 2
  made_item     | 2
  lent_argument | 3
}

fn ExprWay.nest(self, depth: Int) -> Expr {
  var expr = match self {
    :comparison | :both_left | :either_right | :negation => yes
    :slice_owner => xs
    else => int(0)
  }

  for _ in 0..depth / @levels {
    expr = match self {
      :left => expr.add(int(0))
      :right => int(0).add(expr)
      :comparison => expr.equal(yes)
      :both_left => both(expr, yes)
      :either_right => either(yes, expr)
      :negation => opposite(expr)
      :index => xs.at(expr)
      :slice_owner => expr.slice(int(0), int(1))
      :slice_start => xs.slice(expr, int(1)).length()
      :slice_end => xs.slice(int(0), expr).length()
      :made_field => Expr.make(record("Box", [:int]), [expr]).field("inner")
      :made_item => Expr.make(vector(:int, 1), [expr]).at(int(0))
      :lent_argument => Expr.call("lend", [], [xs.at(expr).as_writable()])
    }
  }

  if self == :slice_owner { expr.length() } else { expr }
}

// Puts an expression that comes to 0 wherever a statement has one.
fn statements_with(number: Expr) -> List<Statement> {
  (first, is_negative) = (xs.at(int(0)), number.less(int(0)))
  [
    declare_array("a", :int, number),
    declare_array("a", :int, int(0), room: number),
    assign(xs.at(number), first),
    assign(first, number),
    swap_places(xs.at(number), first),
    swap_places(first, xs.at(number)),
    append(xs, number),
    insert(xs, number, first),
    insert(xs, int(0), number),
    insert_run(xs, number, xs),
    insert_run(xs, int(0), xs.slice(number, int(1))),
    remove_item(xs, number),
    set_length(xs, number),
    perform("is_true", [number]),
    when(is_negative, []),
    while_true(is_negative, []),
    for_range("i", number, int(0), []),
    for_range("i", int(0), number, []),
    return_value(number),
  ]
}

type BlockWay = then | otherwise | while_body | for_body

fn BlockWay.nest(self, depth: Int, take block: List<Statement>) -> List<Statement> {
  for _ in 0..depth {
    block = [
      match self {
        :then => Statement.if(yes, block, [])
        :otherwise => Statement.if(yes, [], block)
        :while_body => Statement.while(:bool(false), block)
        :for_body => Statement.for("i", int(0), int(1), block)
      },
    ]
  }

  block
}

type TypeWay = vector | derived | provided | chain | doubling

fn TypeWay.nest(self, depth: Int, edit machine: Machine) -> Type fails Invalid {
  var type = Type.int
  if self == :doubling { return doubled(depth, edit machine) }
  for level in 0..depth {
    type = match self {
      :vector => vector(type, 1)
      :derived => :record("Box", [type])
      :provided => dual(type)
      else => {
        fields = [field("inner", type)].list()
        machine.define_record(Record { name: "R{level}", fields, derives: ["add"] })
        record("R{level}")
      }
    }
  }

  type
}

// Each of a few records holds the last one inside itself, and so is twice as deep.
fn doubled(depth: Int, edit machine: Machine) -> Type fails Invalid {
  var last: Text = "Box", levels = 1
  while 2 * levels + 1 <= depth {
    (name, inner) = ("Twice{levels}", record(last, [record(last, [t])]))
    fields = [field("inner", inner)].list()
    machine.define_record(Record { name, type_parameters: ["T"], fields, derives: ["add"] })
    (last, levels) = (name, 2 * levels + 1)
  }

  record(last, [:int])
}

// Each call's result is 1,000 levels deeper than its argument, so no deep type is ever written out.
fn inferred(depth: Int, edit machine: Machine) -> List<Statement> fails Invalid {
  var result = t
  for _ in 0..1000 { result = vector(result, 1) }
  machine.define(Function {
    name: "wrap",
    type_parameters: [type_parameter("T")],
    parameters: [read_only("a", t)],
    result,
    body: [return_value(zero(result))],
  })

  [declare("a", int(0))]
    + List.filled(depth / 1000, declare("a", call("wrap", [a])))
    + [return_value(a)]
}

// Wherever else a type can be written.
type TypeUse =
  | in_field
  | in_parameter
  | in_array_parameter
  | in_result
  | in_requirement
  | in_operation
  | in_local_array
  | in_type_argument
  | in_make
  | in_unknown_record

fn TypeUse.make(self, type: Type, edit machine: Machine) fails Invalid | Fault {
  function = Function { name: "f", body: [] }
  match self {
    :in_field => machine.define_record(Record { name: "R", fields: [field("inner", type)] })
    :in_parameter => machine.define(Function { ..function, parameters: [read_only("a", type)] })
    :in_array_parameter =>
      machine.define(Function { ..function, parameters: [read_only("a", array(type))] })
    :in_result =>
      machine.define(Function { ..function, result: type, body: [return_value(zero(type))] })
    :in_requirement => machine.define(Function {
      ..function,
      type_parameters: [type_parameter("T", fields: [field("inner", type)])],
    })
    :in_operation => machine.declare_operation(Operation { name: "f", result: type })
    :in_local_array => machine.run([declare_array("a", type, int(1))])
    :in_type_argument => machine.run([perform("is_true", [zero(type)], [type])])
    :in_make => machine.run([declare("a", make(vector(type, 0), []))])
    :in_unknown_record => _ = machine.describe(record("Unknown", [type])) catch invalid {
      if invalid.mistake != :unknown_type("Unknown") { fail invalid }
    }
  }
}
