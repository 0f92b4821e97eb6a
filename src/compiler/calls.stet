part of compiler

// A call whose arguments have been checked and evaluated.
data Prepared { call: Call, places: List<Place>, result: Type? }

fn Compiler.call(edit self, name: Text, types: [Type], arguments: [Expr], target: Target?) -> Typed
    fails Mistake {
  prepared = @prepare_call(name, types, arguments)
  type = prepared.result else fail :no_result(name)
  if Builtin.from_name(name) is some(builtin) {
    place = @place_for_whole(type, target)
    @emit(:apply(builtin, place, prepared.places))
    return Typed { place, type }
  }

  // The function builds its result in place, while it's still reading its arguments.
  place = @place_for_parts(type, target)
  @emit_call(prepared.call, [place] + prepared.places)
  Typed { place, type }
}

fn Compiler.emit_call(edit self, call: Call, references: [Place]) {
  @emit(:call(@calls.size, references))
  @calls.push(call)
}

fn Compiler.prepare_call(edit self, name: Text, types: [Type], arguments: [Expr]) -> Prepared
    fails Mistake {
  catalog = @catalog
  signature = catalog.signatures.get(name) else fail :unknown_function(name)
  values = arguments.map(argument => @lower(argument))
  known = infer(catalog, @generics, signature, types, values.map(each => each.type))

  var places = List<Place>()
  for at, parameter in signature.parameters {
    if parameter.type is :array(_) {
      (items, _) = @items(values[at])
      places.extend([items.first, items.length])
    } else {
      places.push(values[at].place)
    }
  }

  Prepared {
    call: Call {
      function: name,
      type_arguments: signature.type_parameters.map(each => known[each.name]),
    },
    places,
    result: signature.result.map(type => substitute(type, known)),
  }
}
