part of compiler

// The terms in which the claims in aliasing.stet say what may overlap, and what may change. They're
// kept apart from that code, and never call it, so that one slip can't change both.
//
// `could_change` and `could_overlap` are about copies, and go by fields. `could_alias` and
// `tests_pairs` are about the checks at run time, and go by variables alone.

// Whether an expression is this variable, or a field, an item or a slice of it at any depth.
spec fn is_part_of(expr: Expr, name: Str) -> Bool {
  match expr {
    :variable(own) => own == name
    :field_of(owner, _) | :item_of(owner, _) | :slice_of(owner, _, _) => is_part_of(owner, name)
    :int(_) | :float(_) | :bool(_) | :length_of(_) | :make(_, _) | :zero(_) | :call(_, _, _) =>
      false
    :room_of(_) | :writable(_) | :resizable(_) | :both(_, _) | :either(_, _) | :opposite(_) => false
  }
}

spec fn field_count(place: Expr) -> Int {
  match place {
    :field_of(owner, _) => field_count(owner) + 1
    :item_of(owner, _) | :slice_of(owner, _, _) => field_count(owner)
    else => 0
  }
}

// The field that's taken on the way to a place, after `depth` others.
spec fn field_at(place: Expr, depth: Int) -> Text? {
  match place {
    :field_of(owner, name) => if depth == field_count(owner) {
      name
    } else {
      field_at(owner, depth)
    }
    :item_of(owner, _) | :slice_of(owner, _, _) => field_at(owner, depth)
    else => none
  }
}

// Parts of one variable could overlap, unless they lie in different fields of some record.
spec fn could_overlap(one: Expr, other: Expr) -> Bool {
  (any name: Text { is_part_of(one, name) and is_part_of(other, name) }) and not any depth: Int {
    field_at(one, depth) is some(ours) and field_at(other, depth) is some(theirs) and ours != theirs
  }
}

spec fn is_written(argument: Expr, name: Str) -> Bool {
  argument is :writable(place) | :resizable(place) and is_part_of(place, name)
}

// Whether the function is given the variable's own words, whatever the other arguments are.
spec fn is_uncopied(argument: Expr, type: Type, name: Str) -> Bool {
  is_written(argument, name) or (type is :array(_) and is_part_of(argument, name))
}

// Whether a function could write through one of two arguments, and change the other.
spec fn could_alias(arguments: [Expr], values: [Typed], first: Int, second: Int) -> Bool {
  opaque
  if not 0 <= first < second < min(arguments.size, values.size) { return false }
  any name: Text {
    share(arguments[first], values[first].type, arguments[second], values[second].type, name)
  }
}

spec fn share(one: Expr, one_type: Type, other: Expr, other_type: Type, name: Str) -> Bool {
  is_uncopied(one, one_type, name)
    and is_uncopied(other, other_type, name)
    and (is_written(one, name) or is_written(other, name))
}

spec fn is_use(expr: Expr, use: Use) -> Bool {
  match use {
    :any_write => expr is :writable(_) | :resizable(_)
    :write_to(place) => expr is :writable(lent) | :resizable(lent) and could_overlap(lent, place)
    :mention(name) => expr is :variable(own) and own == name
  }
}

spec fn is_anywhere_in(expr: Expr, use: Use) -> Bool {
  is_use(expr, use) or match expr {
    :int(_) | :float(_) | :bool(_) | :variable(_) | :zero(_) => false
    :field_of(inner, _)
      | :length_of(inner)
      | :room_of(inner)
      | :writable(inner)
      | :resizable(inner)
      | :opposite(inner) => is_anywhere_in(inner, use)
    :item_of(left, right) | :both(left, right) | :either(left, right) =>
      is_anywhere_in(left, use) or is_anywhere_in(right, use)
    :slice_of(owner, start, end) =>
      is_anywhere_in(owner, use) or is_anywhere_in(start, use) or is_anywhere_in(end, use)
    :make(_, parts) | :call(_, _, parts) => any part in parts { is_anywhere_in(part, use) }
  }
}

// Whether an argument could be written after it's evaluated, and before the call ends.
spec fn could_change(arguments: [Expr], at: Int) -> Bool {
  0 <= at < arguments.size and any other in 0..arguments.size {
    (other < at and is_use(arguments[other], :write_to(arguments[at])))
      or (other > at and is_anywhere_in(arguments[other], :write_to(arguments[at])))
  }
}

// Whether these ops test the pairs that could alias, and do nothing else. The pairs are taken in
// order of their second argument, and those from (`next_first`, `next_second`) on may be missing.
spec fn tests_pairs(
  ops: [Op],
  arguments: [Expr],
  values: [Typed],
  next_second: Int,
  next_first: Int,
) -> Bool {
  (every op in ops { is_right_test(op, arguments, values) }) and every second in 0..=next_second {
    every first in 0..if second == next_second { next_first } else { second } {
      if could_alias(arguments, values, first, second) {
        any op in ops {
          op is :check_apart(_, _, pair) | :refuse_call(pair)
            and pair.0 == first
            and pair.1 == second
        }
      }
    }
  }
}

spec fn is_right_test(op: Op, arguments: [Expr], values: [Typed]) -> Bool {
  :check_apart(_, _, (first, second)) | :refuse_call((first, second)) = op else return false
  first < second < min(arguments.size, values.size)
    and could_alias(arguments, values, first, second)
    and (op is :refuse_call(_)) == always_overlap(arguments[first], arguments[second])
    and if op is :check_apart(one, other, _) {
      is_extent(one, values[first]) and is_extent(other, values[second])
    }
}

// Whether both are the same whole variable, and either is resizable.
spec fn always_overlap(one: Expr, other: Expr) -> Bool {
  (one is :resizable(_) or other is :resizable(_))
    and whole_variable(one) is some(name)
    and whole_variable(other) == name
}

spec fn whole_variable(argument: Expr) -> Text? {
  if argument is :variable(name) | :writable(:variable(name)) | :resizable(:variable(name)) {
    name
  } else {
    none
  }
}

spec fn is_extent(items: Items, value: Typed) -> Bool {
  items.first == value.place and (value.length is none or items.length == value.length)
}
