part of compiler

// A call whose arguments have been checked and evaluated.
data Prepared { call: Call, arguments: List<Argument>, result: Type? }

fn Prepared.operands(self) -> List<Place> {
  @arguments.map(argument => match argument {
    :input(place) => place
    else => panic("a builtin only reads its arguments")
  })
}

// allow(may-not-terminate): each step goes to a smaller part of the expression.
fn Compiler.call(edit self, name: Text, types: [Type], arguments: [Expr], target: Target?) -> Typed
    fails Mistake {
  prepared = @prepare_call(name, types, arguments)
  type = prepared.result else fail :no_result(name)
  if Builtin.from_name(name) is some(builtin) {
    place = @place_for_whole(type, target)
    @apply(builtin, place, prepared.operands(), arguments)
    return Typed { place, type }
  }

  // The function builds its result in place, while it's still reading its arguments.
  place = @place_for_parts(type, target)
  @emit_call(prepared.call, [Argument.result(place)] + prepared.arguments)
  Typed { place, type }
}

// Adding a scaled value is what an integrator mostly does, so it's merged into one step.
fn Compiler.apply(edit self, builtin: Builtin, to: Place, operands: [Place], arguments: [Expr]) {
  if builtin == :add and arguments[1] is :call("scale", _, _) {
    some(:apply(:scale, scaled, [step, factor])) =
      @code.pop() else panic("it was the last argument")
    return @emit(:add_scaled(to, operands[0], step, factor, scaled))
  }

  @emit(:apply(builtin, to, operands))
}

fn Compiler.perform(edit self, name: Text, types: [Type], arguments: [Expr]) fails Mistake {
  if @catalog.signatures.get(name) is some(signature) and signature.result is not none {
    _ = @whole_value(:call(name, types, arguments))
  } else {
    prepared = @prepare_call(name, types, arguments)
    @emit_call(prepared.call, prepared.arguments)
  }
}

fn Compiler.emit_call(edit self, call: Call, arguments: [Argument]) {
  @emit(:call(@calls.size, arguments))
  @calls.push(call)
  if arguments.any(each => each is :length(_)) { @era += 1 }
}

fn Compiler.prepare_call(edit self, name: Text, types: [Type], arguments: [Expr]) -> Prepared
    fails Mistake {
  catalog = @catalog
  signature = catalog.signatures.get(name) else fail :unknown_function(name)
  check_count(signature.parameters.size, arguments.size)
  values = List.filled_by(arguments.size, at => @argument(signature.parameters[at], arguments, at))
  known = infer(catalog, @generics, signature, types, values.map(each => each.type))

  // A result can be deeper than any type that's written out.
  result = signature.result.map(type => substitute(type, known))
  if result is some(type) { @check_type(type) }

  @check_overlaps(arguments, values)

  var passed = List<Argument>()
  for at, parameter in signature.parameters {
    if arguments[at] is :resizable(owner) {
      Resizable { items, room, .. } = @resizable(owner)
      passed.extend([:shared(items.first), :length(items.length), :input(room)])
    } else if parameter.type is :array(_) {
      (items, _) = @items(values[at])
      passed.extend([:shared(items.first), :input(items.length)])
    } else if parameter.is_writable {
      passed.push(:shared(values[at].place))
    } else {
      passed.push(:input(values[at].place))
    }
  }

  Prepared {
    call: Call {
      function: name,
      type_arguments: signature.type_parameters.map(each => known[each.name]),
    },
    arguments: passed,
    result,
  }
}

// An argument may be passed by its address. So a read-only value is copied first if the function,
// or a later argument, could change it.
fn Compiler.argument(edit self, parameter: Parameter, arguments: [Expr], at: Size) -> Typed
    fails Mistake {
  claim if succeeds
      and not parameter.is_writable
      and result.type is not :array(_)
      and needs_copy(arguments, at) {
    @code.last() is some(:copy(to, _)) and to == result.place and @live.last() == to
  }

  if parameter.is_writable {
    place = match (arguments[at], parameter.is_resizable) {
      (:writable(marked), false) | (:resizable(marked), true) => marked
      (_, false) => fail :needs_writable(parameter.name)
      (_, true) => fail :needs_resizable(parameter.name)
    }

    return @writable(place).0
  }

  found = @lower(arguments[at])
  if needs_copy(arguments, at) and found.type is not :array(_) { @copy_of(found) } else { found }
}

// All the words of an array, or of a value as an array of one.
fn Compiler.extent(edit self, found: Typed) -> Items {
  Items { first: found.place, length: found.length else @constant(:int, 1).place }
}
