part of compiler

// A call whose arguments have been checked and evaluated.
data Prepared { call: Call, arguments: List<Argument>, result: Type? }

fn Prepared.operands(self) -> List<Place> {
  @arguments.map(argument => match argument {
    :input(place) => place
    else => panic("a builtin only reads its arguments")
  })
}

// allow(may-not-terminate): each step goes to a smaller part of the expression.
fn Compiler.call(edit self, name: Text, types: [Type], arguments: [Expr], target: Target?) -> Typed
    fails Mistake {
  prepared = @prepare_call(name, types, arguments)
  type = prepared.result else fail :no_result(name)
  if Builtin.from_name(name) is some(builtin) {
    place = @place_for_whole(type, target)
    @apply(builtin, place, prepared.operands(), arguments)
    return Typed { place, type }
  }

  // The function builds its result in place, while it's still reading its arguments.
  place = @place_for_parts(type, target)
  @emit_call(prepared.call, [Argument.result(place)] + prepared.arguments)
  Typed { place, type }
}

// Adding a scaled value is what an integrator mostly does, so it's merged into one step.
fn Compiler.apply(edit self, builtin: Builtin, to: Place, operands: [Place], arguments: [Expr]) {
  if builtin == :add and arguments[1] is :call("scale", _, _) {
    some(:apply(:scale, scaled, [step, factor])) =
      @code.pop() else panic("it was the last argument")
    return @emit(:add_scaled(to, operands[0], step, factor, scaled))
  }

  @emit(:apply(builtin, to, operands))
}

fn Compiler.perform(edit self, name: Text, types: [Type], arguments: [Expr]) fails Mistake {
  if @catalog.signatures.get(name) is some(signature) and signature.result is not none {
    _ = @whole_value(:call(name, types, arguments))
  } else {
    prepared = @prepare_call(name, types, arguments)
    @emit_call(prepared.call, prepared.arguments)
  }
}

fn Compiler.emit_call(edit self, call: Call, arguments: [Argument]) {
  @emit(:call(@calls.size, arguments))
  @calls.push(call)
  if arguments.any(each => each is :length(_)) { @era += 1 }
}

fn Compiler.prepare_call(edit self, name: Text, types: [Type], arguments: [Expr]) -> Prepared
    fails Mistake {
  catalog = @catalog
  signature = catalog.signatures.get(name) else fail :unknown_function(name)
  check_count(signature.parameters.size, arguments.size)
  values = List.filled_by(arguments.size, at => @argument(signature.parameters[at], arguments, at))
  known = infer(catalog, @generics, signature, types, values.map(each => each.type))

  // A result can be deeper than any type that's written out.
  result = signature.result.map(type => substitute(type, known))
  if result is some(type) { @check_type(type) }

  @check_overlaps(arguments, values)

  var passed = List<Argument>()
  for at, parameter in signature.parameters {
    if arguments[at] is :resizable(owner) {
      Resizable { items, room, .. } = @resizable(owner)
      passed.extend([:shared(items.first), :length(items.length), :input(room)])
    } else if parameter.type is :array(_) {
      (items, _) = @items(values[at])
      passed.extend([:shared(items.first), :input(items.length)])
    } else if parameter.is_writable {
      passed.push(:shared(values[at].place))
    } else {
      passed.push(:input(values[at].place))
    }
  }

  Prepared {
    call: Call {
      function: name,
      type_arguments: signature.type_parameters.map(each => known[each.name]),
    },
    arguments: passed,
    result,
  }
}

// An argument may be passed by its address. So a read-only value is copied first if the function,
// or a later argument, could change it.
fn Compiler.argument(edit self, parameter: Parameter, arguments: [Expr], at: Size) -> Typed
    fails Mistake {
  claim if succeeds
      and not parameter.is_writable
      and result.type is not :array(_)
      and may_change(arguments, at) {
    @code.last() is some(:copy(to, _)) and to == result.place and @live.last() == to
  }

  if parameter.is_writable {
    place = match (arguments[at], parameter.is_resizable) {
      (:writable(marked), false) | (:resizable(marked), true) => marked
      (_, false) => fail :needs_writable(parameter.name)
      (_, true) => fail :needs_resizable(parameter.name)
    }

    return @writable(place).0
  }

  found = @lower(arguments[at])
  if may_change(arguments, at) and found.type is not :array(_) { @copy_of(found) } else { found }
}

fn may_change(arguments: [Expr], at: Size) -> Bool {
  claim every name: Text {
    if is_part_of(arguments[at], name) { result == could_change(arguments, at) }
  }

  if root_of(arguments[at]) is none { return false }
  write = Use.write_to(arguments[at])
  arguments[..at].any(earlier => write.is_made_by(earlier))
    or arguments[at + 1..].any(later => contains(later, write))
}

// Whether an expression passes a part of this variable to be written.
fn lends(expr: Expr, root: Str) -> Bool {
  expr is :writable(place) | :resizable(place) and root_of(place) == root
}

// Tests each writable argument against the others that are passed where they lie, which are the
// writable ones and the arrays.
fn Compiler.check_overlaps(edit self, arguments: [Expr], values: [Typed]) fails Mistake {
  // It adds a test of just those pairs that could alias, and each test is of the two whole values.
  claim if succeeds {
    (old @code).is_prefix_of(@code)
      and tests_pairs(@code[old @code.size..], arguments, values, arguments.size, 0)
  }

  for second in 0..arguments.size {
    for first in 0..second {
      invariant (old @code).is_prefix_of(@code)
        and tests_pairs(@code[old @code.size..], arguments, values, second, first)

      if not needs_test(arguments, values, first, second) { continue }
      (one, other) = (arguments[first], arguments[second])
      positions = (u32(first), u32(second))
      if resizes_whole_of(one, other) or resizes_whole_of(other, one) {
        @emit(:refuse_call(positions))
      } else {
        (left, right) = (@extent(values[first]), @extent(values[second]))
        @emit(:check_apart(left, right, positions))
      }
    }
  }
}

fn needs_test(arguments: [Expr], values: [Typed], first: Size, second: Size) -> Bool {
  require first < second < arguments.size, values.size == arguments.size
  claim result == could_alias(arguments, values, first, second)

  // The variable that they share is the one that's written.
  prove every argument in [arguments[first], arguments[second]] {
    if argument is :writable(place) | :resizable(place)
        and root_of(place) is some(name)
        and share(
          arguments[first],
          values[first].type,
          arguments[second],
          values[second].type,
          name,
        ) {
      could_alias(arguments, values, first, second)
    }
  }

  may_clash(arguments[first], arguments[second], values[second].type)
    or may_clash(arguments[second], arguments[first], values[first].type)
}

fn may_clash(argument: Expr, other: Expr, other_type: Type) -> Bool {
  root = match other {
    :writable(place) | :resizable(place) => root_of(place)
    else => if other_type is :array(_) { root_of(other) } else { none }
  }

  root is some(name) and lends(argument, name)
}

// Then the two overlap even if they have no words, since the array may be given some.
fn resizes_whole_of(argument: Expr, other: Expr) -> Bool {
  :resizable(:variable(name)) = argument else return false
  match other {
    :variable(own) | :writable(:variable(own)) | :resizable(:variable(own)) => own == name
    else => false
  }
}

// All the words of an array, or of a value as an array of one.
fn Compiler.extent(edit self, found: Typed) -> Items {
  Items { first: found.place, length: found.length else @constant(:int, 1).place }
}
