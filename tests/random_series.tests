// Random series of calls on slices. The function has loops with several cursors, which may go
// backward or only move in some passes, and many of its loops are merges or nearly so. Each plan is
// used again with other arguments, and a call may be given what the last one returned.

import unboxed { Limits }
import unboxed/script {
  Expr, Function, Statement, Type, array, assign, both, call, declare, declare_array, either, float,
  for_range, int, opposite, read_only, return_value, swap_places, variable, vector, when,
  while_true, writable, zero,
}
import ../src/tunings { Tuning, eager, on_cores, with_helpers }
import ./comparison { Outcome, compare_with_interpreter, outcome_of }
import ./dice { Dice }
import ./fixtures { new_machine, pair, vec3 }
import ./snippets { advance }

const item_types: List<Type> = [
  :int,
  :float,
  vec3,
  vector(:int, 2),
  vector(:float, 11),
  pair(:int, vec3),
  pair(:float, pair(:bool, :float)),
  pair(vector(:int, 0), :float),
]

const call_count = 5
const items = variable("items")
const spare = variable("spare")
const table = variable("table")
const i = variable("i")
const k = variable("k")
const cursors: List<Expr> = [variable("a"), variable("b"), variable("c")]

// Each slice has `length` items. A tame writer seldom does what would stop a faster way.
type SeriesWriter { dice: Dice, item: Type, length: Int, tameness: Int }

fn SeriesWriter.function(edit self) -> Function {
  locals: List<Statement> = [
    declare("held", table.at(int(0))),
    declare("count", int(0)),
    declare("sum", float(0.5)),
    declare("flag", :bool(false)),
    declare("row", zero(vector(@item, 3))),
    declare_array("local", @item, items.length()),
  ]

  // With this many, just some of the function's registers are too far for an instruction to name.
  ballast = List.filled(if @is_wild() { 200 + @dice.below(40) } else { 0 }, declare("ballast", k))
  Function {
    name: "work",
    parameters: [
      writable("items", array(@item)),
      writable("spare", array(@item)),
      read_only("table", array(@item)),
      writable("report", @report_type()),
      read_only("k", :int),
    ],
    result: :int,
    body: ballast + locals + List.filled_by(1 + @dice.below(2), _ => @whole_loop()).flatten() + [
      assign(variable("report").field("second").field("first"), variable("held")),
      assign(variable("report").field("second").field("second"), variable("sum")),
      when(variable("flag"), [return_value(variable("count"))]),
      return_value(cursors[0].add(cursors[1]).add(cursors[2]).add(variable("count"))),
    ],
  }
}

fn SeriesWriter.report_type(self) -> Type { pair(@item, pair(@item, :float)) }

fn SeriesWriter.script(edit self) -> List<Statement> {
  (n, xs, result) = (variable("n"), variable("xs"), variable("result"))
  start = n.multiply(int(if @is_wild() { @length - 3 } else { @length }))
  [own, own_spare] = [xs, spare].map(whole => whole.slice(start, start.add(int(@length))))
    else panic("there are two")
  arguments = [
    own.as_writable(),
    @dice.pick([spare, own_spare]).as_writable(),
    if @is_wild() { xs.slice(start.add(int(@length)), xs.length()) } else { table },
    variable("reports").at(n).as_writable(),
    @dice.pick([int(1), n, result.remainder(int(3))]),
  ]

  [
    declare("result", int(0)),
    for_range("n", int(0), int(call_count), [assign(result, call("work", arguments).add(result))]),
    return_value(result),
  ]
}

fn SeriesWriter.whole_loop(edit self) -> List<Statement> {
  (starts, pass) = if @dice.chance(3) { @merge() } else { @sweep() }
  (first, end) = (int(2), items.length().subtract(int(if @is_wild() { 0 } else { 6 })))
  List.filled_by(3, at => declare(["a", "b", "c"][at], starts[at])) + match @dice.below(4) {
    0 => [declare("i", end), while_true(first.less(i), [advance(i, -1)] + pass)]
    1 => [declare("i", first), while_true(opposite(i.equal(end)), [advance(i, 1)] + pass)]
    else => [for_range("i", first, end, pass)]
  }
}

// Returns where the cursors start, and a pass.
fn SeriesWriter.sweep(edit self) -> (List<Expr>, List<Statement>) {
  steps =
    cursors.map(_ => if @is_wild() { @dice.pick([2, -2, 3]) } else { @dice.pick([1, 1, -1, 0]) })
  (
    steps.map(step => if step < 0 { int(@length - 3) } else { k.add(int(2)) }),
    List.filled_by(3, at => advance(cursors[at], steps[at])) + @statements(2, 1 + @dice.below(3)),
  )
}

fn SeriesWriter.merge(edit self) -> (List<Expr>, List<Statement>) {
  [a, b, c] = cursors else panic("there are three")
  (first, second) = (@array(false).at(a), @array(false).at(b))
  to = @array(true).at(@dice.pick([c, i, a.add(b).subtract(int(@length / 4))]))
  type = @dice.pick(number_types(@item))
  var keys = [first, second].map(side => @part(side, @item, type))
  for edit key in keys {
    if @is_wild() { key = key.subtract(@value(type, 1)) }
  }

  if @dice.chance(2) { keys.reverse() }
  pass: List<Statement> = [
    when(
      call(@dice.pick(["less", "at_most"]), keys),
      [assign(to, first), advance(a, 1)] + @statements(0, Int(@is_wild())),
      [assign(to, second), advance(b, 1), advance(variable("count"), @dice.below(2))],
    ),
    advance(c, 1),
    when(either(items.length().at_most(a), items.length().at_most(b)), [:break]),
  ]

  (
    [@dice.pick([int(0), k]), int(@length / 4), @dice.pick([int(0), k])],
    @statements(1, Int(@is_wild())) + pass,
  )
}

fn SeriesWriter.statements(edit self, depth: Int, count: Int) -> List<Statement> {
  List.filled_by(count, _ => @statement(depth))
}

fn SeriesWriter.statement(edit self, depth: Int) -> Statement {
  number = @dice.pick(number_types(@item) + [Type.int, Type.float].first_items(2 * Int(@is_wild())))
  type = @dice.pick([if @is_wild() { Type.bool } else { number }, number, number, @item])
  match @dice.below(10) {
    0 | 1 if depth > 0 =>
      when(@value(:bool, 2), @statements(depth - 1, 1), @statements(depth - 1, @dice.below(2)))
    2 if @is_wild() => when(@value(:bool, 2), [
      @dice.pick([Statement.break, :continue, return_value(i), advance(@dice.pick(cursors), 1)]),
    ])
    3 => swap_places(@place(type, true), @place(type, true))
    4..=6 => {
      total = @place(number, true)
      assign(total, call(@dice.pick(["add", "subtract"]), [total, @value(number, 1)]))
    }
    else => assign(@place(type, true), @value(type, 2))
  }
}

fn SeriesWriter.value(edit self, type: Type, depth: Int) -> Expr {
  match (type, if depth == 0 { 4 + @dice.below(4) } else { @dice.below(8) }) {
    (:bool, 0) => both(@value(type, depth - 1), opposite(@value(type, depth - 1)))
    (:bool, 1..=6) => {
      number = @dice.pick(number_types(@item) + [Type.int])
      call(@dice.pick(["less", "at_most", "equal"]), [@value(number, 0), @value(number, 0)])
    }
    (:float, 0) => @value(:int, depth - 1).to_float()
    (:int, 0) => @value(type, depth - 1).remainder(int(@dice.pick([-1, 2, 7])))
    (:int | :float, 1..=3) => call(@dice.pick(["add", "subtract", "multiply"]), [
      @value(type, depth - 1),
      @value(type, depth - 1),
    ])
    (:int, 4) => int(@dice.below(@length) - 3)
    (:int, 5) => @index()
    (:float, 4) => float(@dice.pick([0.0, -0.0, 0.1, 3.0, F64.nan()]))
    else => @place(type, false)
  }
}

fn SeriesWriter.place(edit self, type: Type, is_writable: Bool) -> Expr {
  if not holds(@item, type) or @is_wild() {
    match type {
      :int => return variable("count")
      :float => return variable("sum")
      :bool => return variable("flag")
      else => {}
    }
  }

  (held, row) = (variable("held"), variable("row"))
  whole = if @is_wild() {
    @dice.pick([held, variable("report").field("first"), row.at(int(1)), row.at(k.subtract(k))])
  } else {
    @array(is_writable).at(@index())
  }

  @part(whole, @item, type)
}

fn SeriesWriter.array(edit self, is_writable: Bool) -> Expr {
  @dice.pick([
    items,
    items,
    items,
    spare,
    variable("local"),
    if is_writable { spare } else { table },
  ])
}

fn SeriesWriter.index(edit self) -> Expr {
  cursor = if @dice.chance(2) { i } else { @dice.pick(cursors) }
  if not @is_wild() { return cursor }
  @dice.pick([k, int(@dice.below(@length)), i.add(k), cursor.add(int(@dice.below(5) - 2))])
}

fn SeriesWriter.part(edit self, whole: Expr, type: Type, wanted: Type) -> Expr {
  if type == wanted { return whole }
  (part, part_type) = @dice.pick(parts_of(whole, type).filter(each => holds(each.1, wanted)))
  @part(part, part_type, wanted)
}

fn SeriesWriter.is_wild(edit self) -> Bool { @dice.chance(@tameness) }

fn parts_of(whole: Expr, type: Type) -> List<(Expr, Type)> {
  match type {
    :record("Vec3", _) => ["x", "y", "z"].map(name => (whole.field(name), Type.float))
    :record(_, parts) => [(whole.field("first"), parts[0]), (whole.field("second"), parts[1])]
    :vector(item, length) => List.filled_by(length, at => (whole.at(int(at)), item))
    else => []
  }
}

fn holds(type: Type, wanted: Type) -> Bool {
  type == wanted or parts_of(i, type).any(part => holds(part.1, wanted))
}

fn number_types(item: Type) -> List<Type> {
  [Type.int, Type.float].filter(type => holds(item, type))
}

// Gives each scalar in a place a value that mostly rises with `i`, so that runs are nearly sorted.
fn SeriesWriter.filling(edit self, place: Expr, type: Type) -> List<Statement> {
  number = i.multiply(int(1 + @dice.below(9))).remainder(int(@dice.pick([13, 101, 9999])))
  match type {
    :int => [assign(place, number.subtract(int(5)))]
    :float => [assign(place, number.to_float().divide(float(7.0)))]
    :bool => [assign(place, number.less(int(9)))]
    else => parts_of(place, type).flat_map(part => @filling(part.0, part.1))
  }
}

fn outcome(seed: u32, length: u32, tuning: Tuning) -> Outcome {
  var writer = SeriesWriter {
    dice: Dice.new(seed),
    item: item_types[seed % item_types.size],
    length,
    tameness: [3, 6, 15][seed % 3],
  }

  var machine = new_machine(Limits {}, tuning)
  machine.define(writer.function())
  arrays = ["spare", "table", "xs"].map(name => (name, writer.item, length * (call_count + 1)))
    + [("reports", writer.report_type(), u32(call_count))]
  for (name, item, count) in arrays {
    machine.add_array(name, item, count)
    machine.run([for_range("i", int(0), int(count), writer.filling(variable(name).at(i), item))])
  }

  found = outcome_of(edit machine, writer.script(), [])

  // These items may mix Ints, Floats and Bools, so only a script can read them.
  contents = arrays.map(((name, item, count)) => {
    all = variable("all")
    value = machine.run([
      declare("all", zero(vector(item, count))),
      assign(all.slice(int(0), int(count)), variable(name)),
      return_value(all),
    ])

    "{value else panic("it returns the items")}"
  })

  Outcome { ..found, contents }
}

fn compare(seed: u32, length: u32, tuning: Tuning) -> Outcome {
  compare_with_interpreter(tuning, tried => outcome(seed, length, tried), seed)
}

const early = Tuning { ..with_helpers, max_call_words: 2048 }

test "a random series of calls does what the interpreter does" (seed: u32) {
  set_time_limit(120s)
  (length, tuning) = each((u32(90), eager), (u32(200), on_cores), (u32(20), early))
  _ = compare(seed, length, tuning)
}

test "many random series are run in each of the faster ways" {
  set_time_limit(120s)
  tallies = List.filled_by(200, seed => compare(u32(seed), 200, on_cores).tally)
  expect tallies.count(tally => tally.batched > 0) > 50
  expect tallies.count(tally => tally.spread > 0) > 10
  expect tallies.count(tally => tally.merged_on_cores > 0) > 20
  expect List.filled_by(200, seed => compare(u32(seed), 20, early).replays).count(n => n > 0) > 50
}
