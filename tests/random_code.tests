// Writes random code whose types are right. There are few types and variables, so that arguments,
// sources and destinations often overlap.

import unboxed/script {
  Expr, Function, Parameter, Statement, Type, append, array, assign, both, call, declare,
  declare_array, either, float, for_range, generic, insert, insert_run, int, make, opposite,
  perform, remove_item, resizable, return_value, set_length, swap_places, type_parameter, variable,
  vector, when, while_true, zero,
}
import ./dice { Dice }
import ./fixtures { pair, vec3 }

const t = generic("T")
const two_ints = pair(:int, :int)
const float_types: List<Type> = [:float, vec3, pair(:float, vec3)]

const concrete_types: List<Type> =
  float_types + [:int, two_ints, vector(:int, 3), vector(two_ints, 2)]

pub const host_arrays: List<(Text, Type)> = [
  ("numbers", :int),
  ("points", pair(:float, vec3)),
  ("nested", pair(vector(two_ints, 2), vector(:int, 3))),
]

data Place { expr: Expr, type: Type, is_writable: Bool, is_resizable: Bool = false }

pub type Writer {
  dice: Dice,
  pub readonly functions: List<Function> = [],
  scope: List<Place> = [],
  types: List<Type> = [],
  name_count: Int = 0,
  // Whether it also resizes arrays, which makes many more indexes fault.
  resizes: Bool,
}

pub fn Writer.new(seed: u32, resizes: Bool) -> Writer { Writer { dice: Dice.new(seed), resizes } }

// Adds a generic function, which may call the earlier ones.
pub fn Writer.add_function(edit self) {
  @types = [t, t, pair(t, t), :int, vec3]
  var parameters = [Parameter { name: "first", type: t, is_writable: @dice.chance(2) }].list()
  for name in ["second", "third"] {
    if @resizes and @dice.chance(3) {
      parameters.push(resizable(name, array(@dice.pick([t, :int]))))
      continue
    }

    type = @type()
    parameters.push(Parameter {
      name,
      type: if @dice.chance(4) { array(@dice.pick([t, :int])) } else { type },
      is_writable: @dice.chance(2),
    })
  }

  @scope = parameters.map(each => Place {
    expr: variable(each.name),
    type: each.type,
    is_writable: each.is_writable,
    is_resizable: each.is_resizable,
  })

  result = @type()
  var body = List.filled_by(3, _ => @statement(2, false)).flatten()
  last_call = if @resizes { @call(result, 1, is_whole: true) } else { none }
  body.push(return_value(last_call else @value(result, 2)))
  type_parameters = [type_parameter("T", ["add", "subtract", "less", "equal"])]
  @functions.push(Function { name: @new_name(), type_parameters, parameters, result, body })
}

pub fn Writer.script(edit self) -> List<Statement> {
  @types = concrete_types
  @scope = host_arrays.map(((name, item)) => Place {
    expr: variable(name),
    type: array(item),
    is_writable: true,
    is_resizable: true,
  })

  // Local variables are compiled differently from arrays, so every script has some.
  var locals = List<Statement>()
  for type in [Type.int, two_ints, @type()] {
    name = @new_name()
    locals.push(declare(name, @literal(type)))
    @scope.push(Place { expr: variable(name), type, is_writable: true })
  }

  refills = host_arrays.map(
    ((name, item)) => assign(variable(name).at(int(@dice.below(2))), @literal(item))
  )
  statements = List.filled_by(5, _ => @statement(2, false)).flatten()

  // It returns the first two locals, so that a wrong value in either is seen.
  watched = @scope[host_arrays.size..host_arrays.size + 2].map(each => each.expr)
  result = @type()
  parts = [make(pair(:int, two_ints), watched), @value(result, 2)]
  refills + locals + statements + [return_value(make(pair(pair(:int, two_ints), result), parts))]
}

fn Writer.literal(edit self, type: Type) -> Expr {
  match type {
    :int => int(@dice.below(99))
    :float => float(F64(@dice.below(99)) / 7.0)
    :bool => :bool(@dice.chance(2))
    else => make(type, part_types(type).map(part => @literal(part)))
  }
}

fn Writer.block(edit self, depth: Int, is_in_loop: Bool) -> List<Statement> {
  count = @scope.size
  statements = List.filled_by(2, _ => @statement(depth, is_in_loop)).flatten()
  @scope.truncate(count)
  statements
}

fn Writer.statement(edit self, depth: Int, is_in_loop: Bool) -> List<Statement> {
  (type, name) = (@type(), @new_name())
  if @resizes and @dice.chance(3) and @resize(type, name) is some(found) { return [found] }
  match @dice.below(12) {
    0 if depth > 0 =>
      return [when(@value(:bool, 2), @block(depth - 1, is_in_loop), @block(depth - 1, is_in_loop))]
    1 if depth > 0 => {
      @scope.push(Place { expr: variable(name), type: :int, is_writable: false })
      body = @block(depth - 1, true)
      @scope.pop()
      return [for_range(name, int(0), int(@dice.below(3)), body)]
    }
    2 if depth > 0 => {
      passes = variable(name)
      condition = both(@value(:bool, 1), passes.less(int(2)))
      body = [assign(passes, passes.add(int(1)))] + @block(depth - 1, true)
      return [declare(name, int(0)), while_true(condition, body)]
    }
    3 if is_in_loop =>
      return [when(@value(:bool, 1), [if @dice.chance(2) { :break } else { :continue }])]
    4 if concrete_types.has(type) => {
      @scope.push(Place {
        expr: variable(name),
        type: array(type),
        is_writable: true,
        is_resizable: true,
      })

      room = if @resizes and not @dice.chance(4) { some(int(6)) } else { none }
      return [declare_array(name, type, int(3), room)]
    }
    5 => if @place(type, true, 1) is some(left) and @place(type, true, 1) is some(right) {
      return [swap_places(left, right)]
    }
    6 => if @items(type, true) is some(to)
        and @items(type, false) is some(from)
        and to is :slice_of(_, _, _) {
      return [assign(to, from)]
    }
    7..=10 => if @place(type, true, 1) is some(to) { return [assign(to, @value(type, 2))] }
    else => {}
  }

  value = @value(type, 2)
  @scope.push(Place { expr: variable(name), type, is_writable: true })
  [declare(name, value)]
}

fn Writer.resize(edit self, type: Type, name: Text) -> Statement? {
  if @dice.chance(2) and @call(type, 1, is_whole: true) is some(found) {
    if @dice.chance(2) and found is :call(function, _, arguments) {
      return perform(function, arguments)
    }

    @scope.push(Place { expr: variable(name), type, is_writable: true })
    return declare(name, found)
  }

  item = @dice.pick(@types + host_arrays.map(each => each.1))
  whole = try @whole_array(item)
  if @dice.chance(3) { return @insertion(whole, item) }
  match @dice.below(5) {
    0 => remove_item(whole, @index(1))
    1 => set_length(whole, @dice.pick([
      int(@dice.below(6)),
      whole.length().subtract(int(1)),
      whole.room(),
    ]))
    else => append(whole, @value(item, 1))
  }
}

fn Writer.insertion(edit self, whole: Expr, item: Type) -> Statement {
  index = @dice.pick([@index(1), int(@dice.below(5)), whole.length()])
  match @dice.below(5) {
    0 => insert_run(whole, index, whole.slice(@index(0), @dice.pick([@index(0), whole.length()])))
    1 => insert_run(whole, index, make(vector(item, 2), [@value(item, 1), @value(item, 1)]))
    2 => insert_run(whole, index, @items(item, false) else whole)
    else => insert(whole, index, @value(item, 1))
  }
}

fn Writer.whole_array(edit self, item: Type) -> Expr? {
  roots = @scope.filter(root => root.is_resizable and root.type == array(item))
  if roots.is_empty() { none } else { @dice.pick(roots).expr }
}

fn Writer.value(edit self, type: Type, depth: Int) -> Expr {
  if @resizes and type == :int and @dice.chance(6) and @whole_array(:int) is some(whole) {
    return if @dice.chance(4) { whole.room() } else { whole.length() }
  }

  if depth > 0 {
    match @dice.below(8) {
      0..=2 => return @operation(type, depth - 1)
      3..=5 => if @call(type, depth - 1) is some(found) { return found }
      else => {}
    }
  }

  if (type == t or not @dice.chance(3)) and @place(type, false, depth) is some(found) {
    return found
  }

  match type {
    :int | :float | :bool => @literal(type)
    _ if concrete_types.has(type) and @dice.chance(8) => zero(type)
    else => make(type, part_types(type).map(part => @value(part, depth - 1)))
  }
}

fn Writer.operation(edit self, type: Type, depth: Int) -> Expr {
  other = @type()
  match (type, @dice.below(5)) {
    (:bool, 0) => both(@value(type, depth), @value(type, depth))
    (:bool, 1) => either(opposite(@value(type, depth)), @value(type, depth))
    (:bool, 2) => @value(other, depth).equal(@value(other, depth))
    (:bool, _) => @value(other, depth).less(@value(other, depth))
    (:float, 0) => @value(:int, depth).to_float()
    (:float, 1) => {
      factors = @dice.pick(float_types)
      @value(factors, depth).dot(@value(factors, depth))
    }
    (_, 2) if float_types.has(type) => @value(type, depth).scale(@value(:float, depth))
    (_, 3) if float_types.has(type) =>
      @value(type, depth).add(@value(type, depth).scale(@value(:float, depth)))
    (_, 4) => @value(type, depth).subtract(@value(type, depth))
    else => @value(type, depth).add(@value(type, depth))
  }
}

// Returns a call that has this result, if a few tries find one. It may only resize an array if it
// `is_whole`, and so is all that its statement evaluates.
fn Writer.call(edit self, result: Type, depth: Int, is_whole: Bool = false) -> Expr? {
  for _ in 0..if @functions.is_empty() { 0 } else { 6 } {
    function = @dice.pick(@functions)
    argument = if @dice.chance(2) and result != :bool { result } else { @type() }
    if function.result.map(type => with_argument(type, argument)) != result { continue }
    if not is_whole and function.parameters.any(each => each.is_resizable) { continue }
    arguments = function.parameters.filter_map(parameter => {
      found = match with_argument(parameter.type, argument) {
        :array(item) if parameter.is_resizable => return (try @whole_array(item)).as_resizable()
        :array(item) => try @items(item, parameter.is_writable)
        type if parameter.is_writable => try @place(type, true, depth)
        type => @value(type, depth)
      }

      some(if parameter.is_writable { found.as_writable() } else { found })
    })

    if arguments.size == function.parameters.size { return call(function.name, arguments) }
  }

  none
}

// Returns an array, a vector or a slice. Now and then the slice is out of range.
fn Writer.items(edit self, item: Type, is_writable: Bool) -> Expr? {
  whole = try @place(@dice.pick([array(item), vector(item, 2), vector(item, 3)]), is_writable, 0)
  start = @index(0)
  if @dice.chance(3) { whole } else { whole.slice(start, start.add(int(2))) }
}

// Returns a variable or a part of one, if there's any that has this type.
fn Writer.place(edit self, type: Type, is_writable: Bool, depth: Int) -> Expr? {
  roots = @scope.filter(root => (root.is_writable or not is_writable) and holds(root.type, type))
  if roots.is_empty() { return none }
  var found = @dice.pick(roots)
  while found.type != type {
    parts = part_types(found.type)
    at = @dice.pick(
      List.filled_by(parts.size, each => each).filter(each => holds(parts[each], type))
    )
    found.expr = match found.type {
      :record("Vec3", _) => found.expr.field(["x", "y", "z"][at])
      :record(_, _) => found.expr.field(["first", "second"][at])
      else => found.expr.at(@index(depth))
    }

    found.type = parts[at]
  }

  found.expr
}

// Returns 0 or 1.
fn Writer.index(edit self, depth: Int) -> Expr {
  counters = @scope.filter(
    root => root.type == :int
      and not root.is_writable
      and root.expr is :variable(name)
      and name.starts_with("n")
  )
  if not counters.is_empty() and @dice.chance(2) { return @dice.pick(counters).expr }
  if depth <= 0 or @dice.chance(2) { return int(@dice.below(2)) }
  @value(:int, depth - 1).remainder(int(2)).add(int(2)).remainder(int(2))
}

fn Writer.type(edit self) -> Type { @dice.pick(@types) }

fn Writer.new_name(edit self) -> Text {
  @name_count += 1
  "n{@name_count}"
}

fn part_types(type: Type) -> List<Type> {
  match type {
    :record("Vec3", _) => [:float, :float, :float]
    :record(_, parts) => parts
    :vector(item, length) => List.filled(length, item)
    :array(item) => [item]
    else => []
  }
}

fn holds(whole: Type, type: Type) -> Bool {
  whole == type or part_types(whole).any(part => holds(part, type))
}

fn with_argument(type: Type, argument: Type) -> Type {
  match type {
    :generic(_) => argument
    :array(item) => array(with_argument(item, argument))
    :record(name, parts) => :record(name, parts.map(part => with_argument(part, argument)))
    else => type
  }
}
