// Writes random loops over arrays. Many can be run side by side, and many only seem as if they
// could, since one pass uses what another writes, faults or leaves the loop.

import unboxed/script {
  Expr, Function, Statement, Type, array, assign, both, call, declare, either, float, for_range,
  int, make, perform, read_only, return_value, swap_places, variable, vector, when, while_true,
  writable, zero,
}
import ./dice { Dice }
import ./fixtures { pair, vec3 }

const point = pair(:float, vec3)
const i = variable("i")
const a = variable("a")
const b = variable("b")

pub const loop_arrays: List<(Text, Type)> = [
  ("numbers", :int),
  ("points", point),
  ("others", point),
]

pub const exchange = Function {
  name: "exchange",
  parameters: [writable("a", point), writable("b", point), read_only("rate", :float)],
  body: [
    declare("flow", make(vec3, [a.field("first"), b.field("first"), variable("rate")])),
    assign(a.field("second"), a.field("second").add(variable("flow"))),
    assign(b.field("second"), b.field("second").subtract(variable("flow"))),
  ],
}

// A tame writer mostly keeps to the item that the counter is at.
type LoopWriter { dice: Dice, length: Int, tameness: Int, locals: List<(Expr, Type)> = [] }

// Returns a function with a loop in it, and a script that runs it on arrays of this length.
pub fn random_loop(seed: u32, length: Int) -> (Function, List<Statement>) {
  var writer = LoopWriter { dice: Dice.new(seed), length, tameness: [2, 4, 12][seed % 3] }
  (count, total, sum, row) =
    (variable("count"), variable("total"), variable("sum"), variable("row"))
  writer.locals = [(count, :int), (total, :float), (sum, vec3), (row.at(variable("one")), :float)]
  result = pair(pair(:int, :float), pair(vec3, vector(:float, 2)))
  function = Function {
    name: "sweep",
    parameters: loop_arrays.map(((name, item)) => writable(name, array(item)))
      + [read_only("one", :int)],
    result,
    body: [
      declare("count", int(writer.dice.pick([0, 3, -7, Int.max_value() - 40]))),
      declare("total", float(-0.0)),
      declare("sum", zero(vec3)),
      declare("row", zero(vector(:float, 2))),
    ]
      + writer.whole_loop()
      + [
        return_value(make(result, [
          make(pair(:int, :float), [count, total]),
          make(pair(vec3, vector(:float, 2)), [sum, row]),
        ])),
      ],
  }

  arguments = loop_arrays.map(((name, _)) => variable(name).as_writable()) + [int(1)]
  if writer.dice.chance(2) {
    (function, [return_value(call("sweep", arguments))])
  } else {
    (function, [declare("one", int(1))] + function.body)
  }
}

fn LoopWriter.whole_loop(edit self) -> List<Statement> {
  (start, end) = (int(2), int(@length - @dice.pick([2, 2, 2, 5, -1])))
  body = @block(2, 1 + @dice.below(3))
  if @dice.chance(4) {
    advance = assign(i, i.add(int(@dice.pick([1, 1, 2, 3]))))
    [declare("i", int(1)), while_true(i.add(int(3)).at_most(end), [advance] + body)]
  } else {
    [for_range("i", start, end, body)]
  }
}

fn LoopWriter.block(edit self, depth: Int, size: Int) -> List<Statement> {
  count = @locals.size
  statements = List.filled_by(size, _ => @statement(depth))
  @locals.truncate(count)
  statements
}

fn LoopWriter.statement(edit self, depth: Int) -> Statement {
  type = @dice.pick([Type.int, Type.float, Type.float, vec3, point])
  place = @place(type)
  match @dice.below(16) {
    0 | 1 if depth > 0 =>
      when(@condition(), @block(depth - 1, 1), @block(depth - 1, @dice.below(2)))
    2 => when(@condition(), [:continue])
    3 => when(both(@condition(), @place(:int).equal(int(7))), [:break])
    4 => swap_places(place, @place(type))
    5 | 6 => perform("exchange", [
      @item("points").as_writable(),
      @neighbor("points").as_writable(),
      @value(:float, 0),
    ])
    7 => {
      (name, value) = ("local{@locals.size}", @value(type, 2))
      @locals.push((variable(name), type))
      declare(name, value)
    }
    8 => for_range("k", int(0), int(2), [
      assign(variable("row").at(variable("k")), @value(:float, 1)),
    ])
    9..=12 => assign(place, call(@dice.pick(["add", "subtract"]), [place, @value(type, 1)]))
    else => assign(place, @value(type, 2))
  }
}

fn LoopWriter.condition(edit self) -> Expr {
  (comparison, type) =
    (@dice.pick(["less", "at_most", "equal"]), @dice.pick([Type.int, Type.float]))
  if @dice.chance(3) {
    return call(comparison, [@index(), int(@dice.below(@length))])
  }

  call(comparison, [@value(type, 1), @value(type, 0)])
}

fn LoopWriter.value(edit self, type: Type, depth: Int) -> Expr {
  if depth == 0 or @dice.chance(4) {
    return match (type, @dice.below(6)) {
      (:int, 0) => int(@dice.pick([0, 1, -1, 2, 5, 1 << 58]))
      (:int, 1) => @index()
      (:float, 0) => float(@dice.pick([0.0, -0.0, 0.1, 3.0]))
      else => @place(type)
    }
  }

  first = @value(type, depth - 1)
  match (type, @dice.below(8)) {
    (_, 0) => first.negate()
    (:int, 1) => first.remainder(@value(type, 0))
    (:int, 2) => @value(:float, depth - 1).to_int()
    (:float, 1) => @value(vec3, 0).dot(@value(vec3, 0))
    (:float, 2) => @value(:int, depth - 1).to_float()
    (:float, 3) => call(@dice.pick(["sqrt", "abs"]), [first])
    (:record(_, _), 1) => first.scale(@value(:float, 0))
    (:record(_, _), 2) => first.add(@value(type, 0).scale(@value(:float, 0)))
    else => call(@dice.pick(["add", "subtract", "multiply", "multiply", "divide"]), [
      first,
      @value(type, depth - 1),
    ])
  }
}

fn LoopWriter.place(edit self, type: Type) -> Expr {
  locals = @locals.filter(local => local.1 == type)
  if not locals.is_empty() and @dice.chance(4) { return @dice.pick(locals).0 }
  match type {
    :int => @item("numbers")
    :float if @dice.chance(2) => @place(point).field("first")
    :float => @place(vec3).field(@dice.pick(["x", "y", "z"]))
    _ if type == vec3 => @place(point).field("second")
    else => @item(@dice.pick(["points", "others"]))
  }
}

fn LoopWriter.item(edit self, array: Str) -> Expr { variable(array).at(@index()) }

fn LoopWriter.neighbor(edit self, array: Str) -> Expr {
  variable(array).at(i.add(int(@dice.pick([-2, -1, 1, 2]))))
}

fn LoopWriter.index(edit self) -> Expr {
  if not @dice.chance(@tameness) { return i }
  match @dice.below(8) {
    0 => int(@dice.below(@length))
    1 => variable("one")
    2 => variable("points").length().subtract(i)
    3 => i.subtract(variable("one"))
    4 => i.multiply(int(2))
    else => i.add(int(@dice.below(5) - 2))
  }
}
