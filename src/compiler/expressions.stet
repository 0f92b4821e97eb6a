part of compiler

fn Compiler.value(edit self, expr: Expr) -> Typed fails Mistake {
  match expr {
    :int(number) => @constant(:int, number)
    :float(number) => @constant(:float, from_float(number))
    :bool(truth) => @constant(:bool, Int(truth))
    :call(name, _, _) if comparison_named(name) is not none => @truth_value(expr)
    :call(name, types, arguments) => @call(name, types, arguments)
    :both(_, _) | :either(_, _) | :opposite(_) => @truth_value(expr)
  }
}

fn Compiler.value_of_type(edit self, expr: Expr, type: Type) -> Place fails Mistake {
  found = @value(expr)
  check_same(type, found.type)
  found.place
}

// Conditions are compiled as jumps, so a Bool is only stored when it's used as a value.
fn Compiler.truth_value(edit self, condition: Expr) -> Typed fails Mistake {
  place = @temporary(:bool)
  (is_false, done) = (@new_label(), @new_label())
  @branch(condition, false, is_false)
  @code.extend([
    :constant(place, 1),
    :jump(done),
    :label(is_false),
    :constant(place, 0),
    :label(done),
  ])
  Typed { place, type: :bool }
}

// Jumps to `label` if the condition's answer is `when`, and otherwise carries on.
fn Compiler.branch(edit self, condition: Expr, when: Bool, label: Label) fails Mistake {
  match condition {
    :opposite(inner) => @branch(inner, not when, label)
    :both(left, right) => @short_circuit(left, right, false, when, label)
    :either(left, right) => @short_circuit(left, right, true, when, label)
    :call(name, types, arguments) if comparison_named(name) is some(builtin) => {
      places = @prepare_call(name, types, arguments).places
      @emit(:branch(builtin, places[0], places[1], when, label))
    }
    else => {
      place = @value_of_type(condition, :bool)
      zero = @constant(:bool, 0).place
      @emit(:branch(:equal, place, zero, not when, label))
    }
  }
}

// If `left` gives `deciding`, that's the answer, and `right` isn't evaluated.
fn Compiler.short_circuit(
  edit self,
  left: Expr,
  right: Expr,
  deciding: Bool,
  when: Bool,
  label: Label,
) fails Mistake {
  skip = @new_label()
  @branch(left, deciding, if when == deciding { label } else { skip })
  @branch(right, when, label)
  @emit(:label(skip))
}

fn comparison_named(name: Str) -> Builtin? {
  builtin = try Builtin.from_name(name)
  if builtin.form == :comparison { builtin } else { none }
}
