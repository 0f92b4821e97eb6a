part of compiler

// A call whose arguments have been checked and evaluated.
data Prepared { places: List<Place>, result: Type? }

fn Compiler.call(edit self, name: Text, types: [Type], arguments: [Expr], target: Target?) -> Typed
    fails Mistake {
  prepared = @prepare_call(name, types, arguments)
  builtin = Builtin.from_name(name) else panic("only a builtin has a signature")
  type = prepared.result else panic("a builtin has a result")
  place = @place_for_whole(type, target)
  @emit(:apply(builtin, place, prepared.places))
  Typed { place, type }
}

fn Compiler.prepare_call(edit self, name: Text, types: [Type], arguments: [Expr]) -> Prepared
    fails Mistake {
  catalog = @catalog
  signature = catalog.signatures.get(name) else fail :unknown_function(name)
  values = arguments.map(argument => @value(argument))
  known = infer(catalog, @generics, signature, types, values.map(each => each.type))
  Prepared {
    places: values.map(each => each.place),
    result: signature.result.map(type => substitute(type, known)),
  }
}
