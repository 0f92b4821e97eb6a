part of compiler

// Variables, their parts and the host's arrays are used where they lie, and are never copied here.

fn Compiler.add_variable(edit self, take variable: Variable) {
  @positions.get_or_insert(variable.name, []).push(@variables.size)
  @variables.push(variable)
}

fn Compiler.drop_variables_after(edit self, variable_count: Size) {
  for variable in @variables.split_off(variable_count) { @positions[variable.name].pop() }
}

fn Compiler.position_of(self, name: Str) -> Size? { @positions.get(name)?.last() }

fn Compiler.variable(edit self, name: Text) -> Variable fails Mistake {
  if @position_of(name) is some(at) { return @variables[at] }
  if @imported.get(name) is some(array) { return array }

  // A script is run as soon as it's compiled, so it can have an array's address as a constant,
  // and its length too, unless it resizes it.
  array = @host_arrays.get(name) else fail :unknown_variable(name)
  place = @add_slot(array.item, :reference)
  @prologue.push(:point(place, array.address))
  length = copy @host_lengths.get(name) else @constant(:int, array.length).place
  variable = Variable {
    name,
    holds: Typed { place, type: :array(array.item), length },
    access: :shared,
  }

  @imported[name] = variable
  variable
}

// Returns a place that the code may change, with the variable that it's a part of.
fn Compiler.writable(edit self, expr: Expr) -> (Typed, Variable) fails Mistake {
  root = @variable(root_of(expr) else fail :not_a_place)
  if root.access == :read_only { fail :read_only(root.name) }
  if @position_of(root.name) is some(at) { @changed.add(at) }
  (@lower(expr), root)
}

fn Compiler.field(edit self, owner: Expr, name: Text) -> Typed fails Mistake {
  found = @value(owner)
  Typed {
    place: found.place.then(:field(name)),
    type: @catalog.field_type(found.type, name, @generics),
  }
}

fn Compiler.item(edit self, owner: Expr, index: Expr) -> Typed fails Mistake {
  found = @lower(owner)
  if found.type is :vector(type, length) and index is :int(number) and 0 <= number < length {
    return Typed { place: found.place.then(:item(u32(number))), type }
  }

  (items, type) = @items(found)
  position = @value_of_type(index, :int)
  if @found_items.get((items, position, @era)) is some(place) { return Typed { place, type } }

  place = @add_slot(type, :reference)
  @emit(:item(place, items, position))
  if @is_fixed(index) { @found_items[(items, position, @era)] = place }
  Typed { place, type }
}

// Whether an index keeps its value until the end of the block. If so, `bodies[i]` is only checked
// and found once, however many of its fields are used.
fn Compiler.is_fixed(edit self, index: Expr) -> Bool fails Mistake {
  match index {
    :int(_) => true
    :variable(name) => @variable(name).access == :read_only
    else => false
  }
}

fn Compiler.forget_items_after(edit self, item_count: Size) {
  for at in reverse item_count..@found_items.size {
    @found_items.swap_remove(copy @found_items.key_at(at))
  }
}

fn Compiler.slice(edit self, owner: Expr, start: Expr, end: Expr) -> Typed fails Mistake {
  found = @lower(owner)
  (whole, type) = @items(found)
  first = @int_before(start, end)
  last = @value_of_type(end, :int)
  part = Items { first: @add_slot(type, :reference), length: @temporary(:int) }
  @emit(:slice(part, whole, first, last))
  Typed { place: part.first, type: :array(type), length: part.length }
}

// Returns the items of an array or a vector, with their type.
fn Compiler.items(edit self, found: Typed) -> (Items, Type) fails Mistake {
  match found.type {
    :array(type) => {
      (Items { first: found.place, length: found.length else panic("an array has a length") }, type)
    }
    :vector(type, length) => {
      (Items { first: found.place.then(:item(0)), length: @constant(:int, length).place }, type)
    }
    else => fail :has_no_items(found.type)
  }
}

// The variable that an expression is a part of, if it's a place.
fn root_of(expr: Expr) -> Text? {
  claim every name: Text { (result == name) == is_part_of(expr, name) }

  match expr {
    :variable(name) => name
    :field_of(owner, _) | :item_of(owner, _) | :slice_of(owner, _, _) => root_of(owner)
    else => none
  }
}
