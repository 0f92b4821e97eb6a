// A slow, plain version of the machine. It walks a script's syntax, boxes every value, and knows
// nothing of words, offsets or descriptors. It takes the script's types on trust.

import unboxed { Value }
import unboxed/errors { Cause }
import unboxed/script { Expr, Function, Statement, Type }

// The fields of the records in fixtures.tests. No name is in two of them.
const field_positions = Map.of_pairs([("x", 0), ("y", 1), ("z", 2), ("first", 0), ("second", 1)])

// A part of one cell. If it's a slice, `range` has the items that it covers.
data Path { cell: Int, steps: List<Int> = [], range: (Int, Int)? = none }

type Scope = Map<Text, Path>
type Flow = next | break | continue | return(Value)

pub type PlainMachine {
  functions: Map<Text, Function> = Map(),
  cells: List<Value> = [],
  arrays: Scope = Map(),
  // The type of item and the room of each cell that's an array.
  rooms: Map<Int, (Type, Int)> = Map(),
}

pub fn PlainMachine.new(functions: [Function]) -> PlainMachine {
  PlainMachine { functions: Map.of(functions, function => (function.name, function)) }
}

pub fn PlainMachine.add_array(edit self, name: Text, item: Type, length: Int, room: Int? = none) {
  @arrays[name] = @new_array(item, length, room else length)
}

pub fn PlainMachine.run(edit self, body: [Statement]) -> Value? fails Cause {
  if @block(body, copy @arrays) is :return(value) { value } else { none }
}

fn PlainMachine.block(edit self, body: [Statement], take scope: Scope) -> Flow fails Cause {
  for statement in body {
    flow = @statement(statement, edit scope)
    if flow is not :next { return flow }
  }

  :next
}

fn PlainMachine.statement(edit self, statement: Statement, edit scope: Scope) -> Flow fails Cause {
  match statement {
    :declare(name, expr) => {
      value = @value(expr, scope)
      scope[name] = @box(value)
    }
    :declare_array(name, item, length, given_room) => {
      count = @int(length, scope)
      room = given_room.map(expr => @int(expr, scope)) else count
      scope[name] = @new_array(item, count, room)
    }
    :assign(to, from) => {
      path = @path(to, scope)
      value = @value(from, scope)
      @write(path, value)
    }
    :swap(left, right) => {
      (first, second) = (@path(left, scope), @path(right, scope))
      (was_first, was_second) = (@read(first), @read(second))
      @write(first, was_second)
      @write(second, was_first)
    }
    :append(owner, expr) => {
      (whole, value) = (@path(owner, scope), @value(expr, scope))
      length = parts_of(@read(whole)).size
      @set_length(whole, length + 1)
      @write(whole.part(length), value)
    }
    :insert(owner, index, expr) => {
      (whole, position, value) = (@path(owner, scope), @int(index, scope), @value(expr, scope))
      @insert(whole, position, [value])
    }
    :insert_run(owner, index, expr) => {
      (whole, position, run) = (@path(owner, scope), @int(index, scope), @value(expr, scope))
      @insert(whole, position, parts_of(run))
    }
    :remove_item(owner, index) => {
      (whole, item) = (@path(owner, scope), @path(owner.at(index), scope))
      last = parts_of(@read(whole)).size - 1
      @write(item, @read(whole.part(last)))
      @set_length(whole, last)
    }
    :set_length(owner, length) => {
      (whole, count) = (@path(owner, scope), @int(length, scope))
      @set_length(whole, count)
    }
    :perform(name, _, arguments) => _ = @call(name, arguments, scope)
    :if(condition, then, otherwise) => return if @holds(condition, scope) {
      @block(then, scope)
    } else {
      @block(otherwise, scope)
    }
    :while(condition, body) => while @holds(condition, scope) {
      flow = @block(body, scope)
      if flow is :break { break }
      if flow is :return(_) { return flow }
    }
    :for(name, start, end, body) => for count in @int(start, scope)..@int(end, scope) {
      var inner = copy scope
      inner[name] = @box(:int(count))
      flow = @block(body, inner)
      if flow is :break { break }
      if flow is :return(_) { return flow }
    }
    :break => return :break
    :continue => return :continue
    :return(expr) => return :return(@value(expr, scope))
  }

  :next
}

fn PlainMachine.value(edit self, expr: Expr, scope: Scope) -> Value fails Cause {
  match expr {
    :int(number) => :int(number)
    :float(number) => :float(number)
    :bool(truth) => :bool(truth)
    :length_of(owner) => :int(parts_of(@value(owner, scope)).size)
    :room_of(owner) => :int(@rooms[@path(owner, scope).cell].1)
    :make(_, parts) => :parts(parts.map(part => @value(part, scope)))
    :zero(type) => zero_of(type)
    :call(name, _, arguments) => @call(name, arguments, scope) else panic("it has a result")
    :both(left, right) => :bool(@holds(left, scope) and @holds(right, scope))
    :either(left, right) => :bool(@holds(left, scope) or @holds(right, scope))
    :opposite(inner) => :bool(not @holds(inner, scope))
    else => {
      path = @path(expr, scope)
      @read(path)
    }
  }
}

fn PlainMachine.holds(edit self, expr: Expr, scope: Scope) -> Bool fails Cause {
  @value(expr, scope) == :bool(true)
}

fn PlainMachine.int(edit self, expr: Expr, scope: Scope) -> Int fails Cause {
  :int(number) = @value(expr, scope) else panic("it's an Int")
  number
}

fn PlainMachine.path(edit self, expr: Expr, scope: Scope) -> Path fails Cause {
  match expr {
    :variable(name) => scope[name]
    :writable(place) | :resizable(place) => @path(place, scope)
    :field_of(owner, name) => @path(owner, scope).part(field_positions[name])
    :item_of(owner, position) => {
      whole = @path(owner, scope)
      (index, length) = (@int(position, scope), parts_of(@read(whole)).size)
      if index < 0 or index >= length { fail :index_out_of_range(index, length) }
      whole.part(index)
    }
    :slice_of(owner, first, last) => {
      whole = @path(owner, scope)
      (start, end, length) = (@int(first, scope), @int(last, scope), parts_of(@read(whole)).size)
      if start < 0 or end < start or end > length { fail :slice_out_of_range(start, end, length) }
      Path { ..whole, range: (whole.start() + start, whole.start() + end) }
    }
    else => {
      value = @value(expr, scope)
      @box(value)
    }
  }
}

fn PlainMachine.call(edit self, name: Text, arguments: [Expr], scope: Scope) -> Value? fails Cause {
  function = copy @functions.get(name) else {
    operands = arguments.map(argument => @value(argument, scope))
    return operate(name, operands[0], operands[operands.size - 1])
  }

  var inner = Scope()
  for at, parameter in function.parameters {
    var path = @path(arguments[at], scope)
    is_array = path.range is not none or @is_whole_array(path)
    if not parameter.is_writable and not is_array { path = @box(@read(path)) }
    if parameter.type is :array(_) and not is_array { path.range = (0, parts_of(@read(path)).size) }

    inner[parameter.name] = path
  }

  for second, later in function.parameters {
    for first, earlier in function.parameters[..second] {
      (one, other) = (inner[earlier.name], inner[later.name])
      shared = Set.of(@leaves(one)).has_any(Set.of(@leaves(other)))
        or (one == other and (earlier.is_resizable or later.is_resizable))
      if shared and (earlier.is_writable or later.is_writable) {
        fail :overlapping_arguments(first, second)
      }
    }
  }

  if @block(function.body, inner) is :return(value) { value } else { none }
}

// The paths of all the numbers in a value.
fn PlainMachine.leaves(self, path: Path) -> List<List<Int>> {
  :parts(parts) = @read(path) else return [[path.cell] + path.steps]
  List.filled_by(parts.size, at => @leaves(path.part(at))).flatten()
}

fn Path.start(self) -> Int { @range.map(range => range.0) else 0 }

fn Path.part(self, index: Int) -> Path { Path { cell: @cell, steps: @steps + [@start() + index] } }

fn PlainMachine.box(edit self, take value: Value) -> Path {
  @cells.push(value)
  Path { cell: @cells.size - 1 }
}

fn PlainMachine.new_array(edit self, item: Type, length: Int, room: Int) -> Path fails Cause {
  path = @box(:parts([]))
  @rooms[path.cell] = (item, room)
  @set_length(path, length)
  path
}

fn PlainMachine.is_whole_array(self, path: Path) -> Bool {
  @rooms.has(path.cell) and path == Path { cell: path.cell }
}

fn PlainMachine.set_length(edit self, whole: Path, length: Int) fails Cause {
  (item, room) = copy @rooms[whole.cell]
  if length < 0 { fail :negative_length(length) }
  if length > room { fail :exceeds_room(length, room) }
  items = parts_of(@read(whole))
  @cells[whole.cell] = :parts(List.filled_by(length, at => items.get(at) else zero_of(item)))
}

fn PlainMachine.insert(edit self, whole: Path, index: Int, added: [Value]) fails Cause {
  items = parts_of(@read(whole))
  if index < 0 or index > items.size { fail :index_out_of_range(index, items.size) }
  @set_length(whole, items.size + added.size)
  @cells[whole.cell] = :parts(items[..index] + added + items[index..])
}

fn PlainMachine.read(self, path: Path) -> Value {
  var value = copy @cells[path.cell]
  for step in path.steps { value = copy parts_of(value)[step] }
  if path.range is some((start, end)) { :parts(parts_of(value)[start..end]) } else { value }
}

fn PlainMachine.write(edit self, path: Path, value: Value) fails Cause {
  if value is :parts(parts) {
    room = parts_of(@read(path)).size
    if room != parts.size { fail :unequal_lengths(room, parts.size) }
    for at, part in parts { @write(path.part(at), part) }
  } else {
    @cells[path.cell] = replaced(@cells[path.cell], path.steps, value)
  }
}

fn replaced(whole: Value, steps: [Int], value: Value) -> Value {
  [step, ..] = steps else return value
  var parts = parts_of(whole)
  parts[step] = replaced(parts[step], steps[1..], value)
  :parts(parts)
}

fn parts_of(value: Value) -> List<Value> {
  :parts(parts) = value else panic("it has parts")
  parts
}

fn zero_of(type: Type) -> Value {
  match type {
    :int => :int(0)
    :float => :float(0.0)
    :bool => :bool(false)
    :vector(item, length) => :parts(List.filled(length, zero_of(item)))
    :record("Vec3", _) => :parts(List.filled(3, Value.float(0.0)))
    :record("Pair", parts) => :parts(parts.map(part => zero_of(part)))
    else => panic("the plain version doesn't know this type")
  }
}

fn operate(name: Str, left: Value, right: Value) -> Value fails Cause {
  match (name, left, right) {
    ("add", :int(a), :int(b)) => :int(a.checked_add(b) else fail :overflow)
    ("subtract", :int(a), :int(b)) => :int(a.checked_sub(b) else fail :overflow)
    ("multiply", :int(a), :int(b)) => :int(a.checked_mul(b) else fail :overflow)
    ("divide" | "remainder", _, :int(0)) => fail :division_by_zero
    ("divide", :int(a), :int(b)) => :int(a.checked_div(b) else fail :overflow)
    ("remainder", :int(a), :int(b)) => :int(if b == -1 { 0 } else { a % b })
    ("negate", :int(a), _) => :int(0.checked_sub(a) else fail :overflow)
    ("at_most", :int(a), :int(b)) => :bool(a <= b)
    ("less", :int(a), :int(b)) => :bool(a < b)
    ("to_float", :int(a), _) => :float(F64(a))
    ("add", :float(a), :float(b)) => :float(a + b)
    ("subtract", :float(a), :float(b)) => :float(a - b)
    ("multiply" | "scale" | "dot", :float(a), :float(b)) => :float(a * b)
    ("divide", :float(a), :float(b)) => :float(a / b)
    ("negate", :float(a), _) => :float(-a)
    ("sqrt", :float(a), _) => :float(a.sqrt())
    ("abs", :float(a), _) => :float(a.abs())
    ("to_int", :float(a), _) => :int(a.to_int() else fail :overflow)
    ("at_most", :float(a), :float(b)) => :bool(a <= b)
    ("less", :float(a), :float(b)) => :bool(a < b)
    ("equal", _, _) => :bool(left == right)
    ("less", :parts(xs), :parts(ys)) => {
      for at, x in xs {
        if operate(name, x, ys[at]) == :bool(true) { return :bool(true) }
        if operate(name, ys[at], x) == :bool(true) { break }
      }

      :bool(false)
    }
    ("dot", :parts(xs), :parts(ys)) => {
      var total = Value.float(0.0)
      for at, x in xs { total = operate("add", total, operate(name, x, ys[at])) }
      total
    }
    ("scale", :parts(xs), _) => :parts(xs.map(x => operate(name, x, right)))
    (_, :parts(xs), :parts(ys)) =>
      :parts(List.filled_by(xs.size, at => operate(name, xs[at], ys[at])))
    else => panic("the plain version doesn't know this operation")
  }
}
