part of compiler

// Compiles an expression, and returns where its value or its array will be. A new value is made at
// the target if that's safe, but one that already exists stays where it is.
fn Compiler.lower(edit self, expr: Expr, target: Target? = none) -> Typed fails Mistake {
  match expr {
    :int(number) => @constant(:int, number)
    :float(number) => @constant(:float, from_float(number))
    :bool(truth) => @constant(:bool, Int(truth))
    :variable(name) => @variable(name).holds
    :field_of(owner, name) => @field(owner, name)
    :item_of(owner, index) => @item(owner, index)
    :slice_of(owner, start, end) => @slice(owner, start, end)
    :length_of(owner) => {
      found = @lower(owner)
      Typed { place: @items(found).0.length, type: :int }
    }
    :room_of(owner) => Typed { place: @resizable(owner).room, type: :int }
    :make(type, parts) => @make(type, parts, target)
    :zero(type) => {
      @check_type(type)
      place = @place_for_whole(type, target)
      @emit(:zero(place))
      Typed { place, type }
    }
    :call(name, _, _) if comparison_named(name) is not none => @truth_value(expr, target)
    :call(name, _, arguments) if may_resize(arguments) => fail :nested_resize(name)
    :call(name, types, arguments) => @call(name, types, arguments, target)
    :writable(_) => fail :misplaced_writable
    :resizable(_) => fail :misplaced_resizable
    :both(_, _) | :either(_, _) | :opposite(_) => @truth_value(expr, target)
  }
}

fn Compiler.value(edit self, expr: Expr, target: Target? = none) -> Typed fails Mistake {
  found = @lower(expr, target)
  check_is_value(found.type)
  found
}

// Like `value`, for all that a statement evaluates. Only then may a call resize an array, since no
// item of it can be in use.
fn Compiler.whole_value(edit self, expr: Expr, target: Target? = none) -> Typed fails Mistake {
  if expr is :call(name, types, arguments) and may_resize(arguments) {
    @call(name, types, arguments, target)
  } else {
    @value(expr, target)
  }
}

fn Compiler.value_of_type(edit self, expr: Expr, type: Type) -> Place fails Mistake {
  found = @value(expr)
  check_same(type, found.type)
  found.place
}

// Evaluates an Int that has to keep its value while `later` is evaluated.
fn Compiler.int_before(edit self, expr: Expr, later: Expr) -> Place fails Mistake {
  place = @value_of_type(expr, :int)
  if contains(later, :any_write) { @copy_of(Typed { place, type: :int }).place } else { place }
}

fn Compiler.store(edit self, expr: Expr, type: Type, target: Target) fails Mistake {
  found = @value(expr, target)
  check_same(type, found.type)
  if found.place != target.place { @emit(:copy(target.place, found.place)) }
}

fn Compiler.make(edit self, type: Type, parts: [Expr], target: Target?) -> Typed fails Mistake {
  @check_type(type)
  place = @place_for_parts(type, target)
  match type {
    :vector(item, length) => {
      check_count(length, parts.size)
      for at, part in parts {
        @store(part, item, Target { place: place.then(:item(u32(at))), is_unseen: true })
      }
    }
    :record(name, _) => {
      catalog = @catalog
      fields = catalog.records[name].fields
      check_count(fields.size, parts.size)
      for at, field in fields {
        field_type = catalog.field_type(type, field.name, @generics)
        @store(parts[at], field_type, Target {
          place: place.then(:field(field.name)),
          is_unseen: true,
        })
      }
    }
    else => fail :has_no_parts(type)
  }

  Typed { place, type }
}

// Conditions are compiled as jumps, so a Bool is only stored when it's used as a value.
fn Compiler.truth_value(edit self, condition: Expr, target: Target?) -> Typed fails Mistake {
  place = @place_for_whole(:bool, target)
  (is_false, done) = (@new_label(), @new_label())
  @branch(condition, false, is_false)
  @code.extend([
    :constant(place, 1),
    :jump(done),
    :label(is_false),
    :constant(place, 0),
    :label(done),
  ])
  Typed { place, type: :bool }
}

// Jumps to `label` if the condition's answer is `when`, and otherwise carries on.
fn Compiler.branch(edit self, condition: Expr, when: Bool, label: Label) fails Mistake {
  match condition {
    :opposite(inner) => @branch(inner, not when, label)
    :both(left, right) => @short_circuit(left, right, false, when, label)
    :either(left, right) => @short_circuit(left, right, true, when, label)
    :call(name, types, arguments) if comparison_named(name) is some(builtin) => {
      places = @prepare_call(name, types, arguments).operands()
      @emit(:branch(builtin, places[0], places[1], when, label))
    }
    else => {
      place = @value_of_type(condition, :bool)
      @emit(:test(place, when, label))
    }
  }
}

// If `left` gives `deciding`, that's the answer, and `right` isn't evaluated.
fn Compiler.short_circuit(
  edit self,
  left: Expr,
  right: Expr,
  deciding: Bool,
  when: Bool,
  label: Label,
) fails Mistake {
  skip = @new_label()
  @branch(left, deciding, if when == deciding { label } else { skip })
  item_count = @found_items.size
  @branch(right, when, label)
  @forget_items_after(item_count)
  @emit(:label(skip))
}

fn comparison_named(name: Str) -> Builtin? {
  builtin = try Builtin.from_name(name)
  if builtin.form == :comparison { builtin } else { none }
}
