part of compiler

// Arguments are passed where they lie, so two of them may be the same words. Different variables
// never are. For parts of one variable, the compiler answers two questions, in different ways.
//
// `needs_copy` says whether a read-only value has to be copied, so that it reaches its function as
// it was. It goes by fields. Nothing looks again at run time, and a needless copy takes time and
// memory in proportion to the value, so it's worth ruling out all that the names can.
//
// `needs_run_time_check` says whether two arguments that are never copied have to be compared, so
// that the call can be refused. It goes by variables alone. The check compares the real addresses,
// so a needless one refuses nothing, and takes the same few steps however large they are.
//
// The claims here are worded in the terms of aliasing_spec.stet.

// Whether the call, or a later argument, may write to the place that an argument is read from.
fn needs_copy(arguments: [Expr], at: Size) -> Bool {
  claim every name: Text {
    if is_part_of(arguments[at], name) { result == could_change(arguments, at) }
  }

  if root_of(arguments[at]) is none { return false }
  write = Use.write_to(arguments[at])
  arguments[..at].any(earlier => write.is_made_by(earlier))
    or arguments[at + 1..].any(later => contains(later, write))
}

// Whether two places are in one variable, and neither takes a field where the other takes another.
// They then share a word if their indexes turn out to be the same.
fn follow_same_fields(one: Expr, other: Expr) -> Bool {
  claim result == could_overlap(one, other)

  root = root_of(one) else return false
  if root_of(other) != root { return false }
  prove is_part_of(one, root) and is_part_of(other, root)
  (ours, theirs) = (fields_of(one), fields_of(other))
  min(ours.size, theirs.size).all_below(depth => ours[depth] == theirs[depth])
}

// The names of the fields that lead from a variable to a place, without the indexes between them.
fn fields_of(place: Expr) -> List<Text> {
  claim result.size == field_count(place)
  claim every depth: Int { result.get(depth) == field_at(place, depth) }

  match place {
    :field_of(owner, name) => fields_of(owner) + [name]
    :item_of(owner, _) | :slice_of(owner, _, _) => fields_of(owner)
    else => []
  }
}

// Tests each writable argument against the others that are passed where they lie, which are the
// writable ones and the arrays.
fn Compiler.check_overlaps(edit self, arguments: [Expr], values: [Typed]) fails Mistake {
  // It adds a test of just those pairs that could alias, and each test is of the two whole values.
  claim if succeeds {
    (old @code).is_prefix_of(@code)
      and tests_pairs(@code[old @code.size..], arguments, values, arguments.size, 0)
  }

  for second in 0..arguments.size {
    for first in 0..second {
      invariant (old @code).is_prefix_of(@code)
        and tests_pairs(@code[old @code.size..], arguments, values, second, first)

      if not needs_run_time_check(arguments, values, first, second) { continue }
      (one, other) = (arguments[first], arguments[second])
      positions = (u32(first), u32(second))
      if resizes_whole_of(one, other) or resizes_whole_of(other, one) {
        @emit(:refuse_call(positions))
      } else {
        (left, right) = (@extent(values[first]), @extent(values[second]))
        @emit(:check_apart(left, right, positions))
      }
    }
  }
}

fn needs_run_time_check(arguments: [Expr], values: [Typed], first: Size, second: Size) -> Bool {
  require first < second < arguments.size, values.size == arguments.size
  claim result == could_alias(arguments, values, first, second)

  // The variable that they share is the one that's written.
  prove every argument in [arguments[first], arguments[second]] {
    if argument is :writable(place) | :resizable(place)
        and root_of(place) is some(name)
        and share(
          arguments[first],
          values[first].type,
          arguments[second],
          values[second].type,
          name,
        ) {
      could_alias(arguments, values, first, second)
    }
  }

  writes_variable_of(arguments[first], arguments[second], values[second].type)
    or writes_variable_of(arguments[second], arguments[first], values[first].type)
}

// Whether an argument writes to the variable that another is passed from, with no copy.
fn writes_variable_of(argument: Expr, other: Expr, other_type: Type) -> Bool {
  root = match other {
    :writable(place) | :resizable(place) => root_of(place)
    else => if other_type is :array(_) { root_of(other) } else { none }
  }

  root is some(name) and writes_variable(argument, name)
}

fn writes_variable(argument: Expr, name: Str) -> Bool {
  argument is :writable(place) | :resizable(place) and root_of(place) == name
}

// Then the two overlap even if they have no words, since the array may be given some.
fn resizes_whole_of(argument: Expr, other: Expr) -> Bool {
  :resizable(:variable(name)) = argument else return false
  match other {
    :variable(own) | :writable(:variable(own)) | :resizable(:variable(own)) => own == name
    else => false
  }
}

// What an expression may do with a place or a variable.
type Use = any_write | write_to(read Expr) | mention(Str)

fn Use.is_made_by(self, expr: Expr) -> Bool {
  match self {
    :any_write => expr is :writable(_) | :resizable(_)
    :write_to(place) =>
      expr is :writable(lent) | :resizable(lent) and follow_same_fields(lent, place)
    :mention(root) => expr is :variable(name) and name == root
  }
}

// Whether an expression, or any that's inside it, makes this use.
fn contains(expr: Expr, use: Use) -> Bool {
  claim result == is_anywhere_in(expr, use)

  var pending: List<read Expr> = [expr]
  while pending.pop() is some(next) {
    invariant is_anywhere_in(expr, use) == any each in pending { is_anywhere_in(each, use) }

    if use.is_made_by(next) { return true }
    match next {
      :int(_) | :float(_) | :bool(_) | :variable(_) | :zero(_) => {}
      :field_of(inner, _)
        | :length_of(inner)
        | :room_of(inner)
        | :writable(inner)
        | :resizable(inner)
        | :opposite(inner) => pending.push(inner)
      :item_of(left, right) | :both(left, right) | :either(left, right) => {
        pending.push(left)
        pending.push(right)
      }
      :slice_of(owner, start, end) => {
        pending.push(owner)
        pending.push(start)
        pending.push(end)
      }
      :make(_, parts) | :call(_, _, parts) => for part in parts { pending.push(part) }
    }
  }

  false
}
