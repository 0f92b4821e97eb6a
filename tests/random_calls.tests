// Random loops that call random functions. Each has small vectors of its own, which it indexes by
// constants and by variables, so one word often has several names.

import unboxed/script {
  Expr, Function, Parameter, Statement, Type, array, assign, call, declare, float, for_range, int,
  make, read_only, return_value, swap_places, variable, vector, when,
}
import ../src/tunings { Tally, Tuning, eager, on_cores }
import ./comparison { Outcome, compare_with_interpreter, outcome_of }
import ./dice { Dice }
import ./fixtures { new_machine, pair }

const row = vector(:float, 3)
const length = 150
const i = variable("i")
const one = variable("one")

data Local { expr: Expr, type: Type, is_writable: Bool = true }

type CallWriter { dice: Dice, functions: List<Function> = [], scope: List<Local> = [] }

// Adds a function, which may call the earlier ones.
fn CallWriter.add_function(edit self) {
  parameters = ["a", "b"].map(name => Parameter {
    name,
    type: @dice.pick([Type.float, row, row, array(row)]),
    is_writable: @dice.chance(3),
  })

  @scope = parameters.map(each => Local {
    expr: variable(each.name),
    type: each.type,
    is_writable: each.is_writable,
  })

  result = @type()
  body = @first_locals(i) + @statements(1, @dice.below(3)) + [return_value(@value(result, 1))]
  @functions.push(Function {
    name: "f{@functions.size}",
    parameters: parameters + [read_only("i", :int), read_only("one", :int)],
    result,
    body,
  })
}

fn CallWriter.script(edit self) -> List<Statement> {
  @scope = ["xs", "ys"].map(name => Local { expr: variable(name), type: array(row) })
  [declare("one", int(1))] + @first_locals(one) + [
    for_range(
      "i",
      int(1),
      int(length - @dice.pick([1, 1, 1, 0])),
      @statements(1, 1 + @dice.below(3)),
    ),
    return_value(make(pair(:float, row), [variable("number"), variable("row")])),
  ]
}

fn CallWriter.first_locals(edit self, seed: Expr) -> List<Statement> {
  number = variable("number")
  @scope.extend([Local { expr: number, type: :float }, Local { expr: variable("row"), type: row }])
  [declare("number", seed.to_float()), declare("row", make(row, [float(0.5), number, float(3.0)]))]
}

fn CallWriter.statements(edit self, depth: Int, count: Int) -> List<Statement> {
  List.filled_by(count, _ => @statement(depth))
}

fn CallWriter.statement(edit self, depth: Int) -> Statement {
  type = @type()
  match @dice.below(8) {
    0 if depth > 0 => {
      (condition, count) = (@value(:float, 1).less(@value(:float, 0)), @scope.size)
      body = @statements(depth - 1, 2)
      @scope.truncate(count)
      when(condition, body)
    }
    1 => swap_places(@place(type, true), @place(type, true))
    2 => {
      (name, value) = ("local{@scope.size}", @value(type, 2))
      @scope.push(Local { expr: variable(name), type })
      declare(name, value)
    }
    3 => {
      total = @place(type, true)
      assign(total, total.add(@value(type, 1)))
    }
    else => assign(@place(type, true), @value(type, 2))
  }
}

fn CallWriter.value(edit self, type: Type, depth: Int) -> Expr {
  callable = @functions.filter(function => {
    function.result == type
      and function.parameters[..2].all(each => not @roots(each.type, each.is_writable).is_empty())
  })

  match if depth == 0 { 5 } else { @dice.below(6) } {
    0..=2 if not callable.is_empty() => {
      function = @dice.pick(callable)
      arguments = function.parameters[..2].map(each => {
        place = @place(each.type, each.is_writable)
        if each.is_writable { place.as_writable() } else { place }
      })

      call(function.name, arguments + [i, one])
    }
    3 => @value(type, depth - 1).subtract(@value(type, depth - 1))
    4 if type == row => make(row, List.filled_by(3, _ => @value(:float, depth - 1)))
    else => @place(type, false)
  }
}

fn CallWriter.place(edit self, type: Type, is_writable: Bool) -> Expr {
  found = @dice.pick(@roots(type, is_writable))
  var expr = copy found.expr
  if found.type is :array(_) and type is not :array(_) { expr = expr.at(@index()) }
  if found.type != :float and type == :float {
    expr = expr.at(@dice.pick([int(0), int(1), int(2), one, one.add(one), one.subtract(int(1))]))
  }

  expr
}

// The variables that have this type, or have a part that does.
fn CallWriter.roots(self, type: Type, is_writable: Bool) -> List<Local> {
  @scope.filter(each => {
    (each.is_writable or not is_writable)
      and (each.type == type or type == :float or each.type is :array(_))
  })
}

fn CallWriter.index(edit self) -> Expr {
  @dice.pick([i, i, i, i, i, i.add(int(1)), i.subtract(one), int(length).subtract(i), one])
}

fn CallWriter.type(edit self) -> Type { @dice.pick([Type.float, row]) }

fn outcome(seed: u32, tuning: Tuning) -> Outcome {
  var writer = CallWriter { dice: Dice.new(seed) }, machine = new_machine(tuning: tuning)
  for _ in 0..3 { writer.add_function() }
  machine.define_all(writer.functions)
  for name in ["xs", "ys"] {
    machine.add_array(name, row, length)
    machine.write_floats(
      name,
      [],
      List.filled_by(3 * length, _ => F64(writer.dice.below(999)) / 7.0),
    )
  }

  outcome_of(edit machine, writer.script(), ["xs", "ys"])
}

fn compare(seed: u32, tuning: Tuning) -> Tally {
  compare_with_interpreter(tuning, tried => outcome(seed, tried), seed).tally
}

test "a loop of random calls does what the interpreter does" (seed: u32) {
  set_time_limit(120s)
  _ = compare(seed, each(eager, on_cores))
}

test "many loops of random calls are run side by side, and some on the cores" {
  set_time_limit(120s)
  tallies = List.filled_by(1000, seed => compare(u32(seed), on_cores))
  expect tallies.count(tally => tally.batched + tally.spread > 100) > 200
  expect tallies.count(tally => tally.spread > 100) > 50
}
