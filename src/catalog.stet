// What a machine has been told: its records, signatures and operations. Everything in here has been
// checked.

import ../errors { Mistake }
import ../script { Operation, Record, Signature, Type, TypeParameter, generic, type_parameter }
import ./builtins { Builtin }
import ./nesting { check_level }

pub type Catalog {
  pub readonly records: Map<Text, Record> = Map(),
  pub readonly signatures: Map<Text, Signature>,
  // The signatures that are those of operations, and not of functions.
  pub readonly operations: Set<Text>,
  // The function for each record and operation. None is ever replaced, so compiled code stays
  // right.
  pub readonly provided: Map<(Text, Text), Text> = Map(),
  record_depths: Map<Text, Depths> = Map(),
}

// How far down a type goes, through the fields of its records as well as their type arguments, and
// the deepest level at which it has each type parameter, in the order that they're declared.
data Depths { deepest: Int = 0, parameter_levels: Map<Text, Int> = Map() }

pub fn Catalog.new() -> Catalog {
  Catalog {
    signatures: Map.of(Builtin.all, builtin => (Text(builtin.name), builtin.signature())),
    operations: Set.of(Builtin.all.map(builtin => Text(builtin.name))),
  }
}

pub fn Catalog.add_record(edit self, take record: Record) fails Mistake {
  if @records.has(record.name) { fail :duplicate_name(record.name) }
  check_distinct(record.type_parameters)
  check_distinct(record.fields.map(field => field.name))
  var depths = Depths { parameter_levels: Map.of(record.type_parameters, name => (name, 1)) }
  for field in record.fields {
    @check_type_at(field.type, record.type_parameters, 1, edit depths)
  }

  for operation in record.derives {
    if not is_derivable(operation) { fail :cannot_derive(operation) }
    generics = record.type_parameters.map(name => type_parameter(name, [operation]))
    for field in record.fields { @check_operation(field.type, operation, generics) }
  }

  @record_depths[record.name] = depths
  @records[record.name] = record
}

pub fn Catalog.add_signature(edit self, take signature: Signature) fails Mistake {
  if @signatures.has(signature.name) { fail :duplicate_name(signature.name) }
  generics = signature.type_parameters.map(each => each.name)
  check_distinct(generics)
  for parameter in signature.type_parameters {
    check_distinct(parameter.fields.map(field => field.name))
    for field in parameter.fields { @check_type(field.type, generics) }
    for operation in parameter.operations {
      if not @operations.has(operation) { fail :unknown_operation(operation) }
    }
  }

  check_distinct(signature.parameters.map(each => each.name))
  for parameter in signature.parameters {
    @check_type(if parameter.type is :array(item) { item } else { parameter.type }, generics)
    if parameter.is_resizable and not (parameter.is_writable and parameter.type is :array(_)) {
      fail :not_resizable
    }
  }

  if signature.result is some(type) { @check_type(type, generics) }
  @signatures[signature.name] = signature
}

pub fn Catalog.add_operation(edit self, operation: Operation) fails Mistake {
  Operation { name, parameters, result } = operation
  @add_signature(Signature { name, type_parameters: [type_parameter("Self")], parameters, result })

  // It couldn't ask for itself until it had been added.
  @operations.add(name)
  @signatures[name].type_parameters[0].operations.push(name)
}

pub fn Catalog.provide(edit self, record: Text, operation: Text, function: Text) fails Mistake {
  definition = @records.get(record) else fail :unknown_type(record)
  if not @operations.has(operation) { fail :unknown_operation(operation) }
  if not @signatures.has(function) or @operations.has(function) { fail :unknown_function(function) }
  if definition.derives.has(operation) or @provided.has((record, operation)) {
    fail :duplicate_name(operation)
  }

  given = @signatures[function]
  owner = Type.record(record, given.type_parameters.map(each => generic(each.name)))
  if given.type_parameters.size != definition.type_parameters.size
      or not fits(given, @signatures[operation], owner) {
    fail :wrong_signature(operation)
  }

  @provided[(record, operation)] = function
}

fn fits(function: Signature, operation: Signature, owner: Type) -> Bool {
  known = bind(["Self"], [owner])
  wanted = operation.parameters.map(
    each => (substitute(each.type, known), each.is_writable, each.is_resizable)
  )

  function.parameters.map(each => (each.type, each.is_writable, each.is_resizable)) == wanted
    and function.result == operation.result.map(type => substitute(type, known))
}

// Takes back the latest signatures, whose functions turned out to have a mistake.
pub fn Catalog.keep_signatures(edit self, count: Size) {
  for at in reverse count..@signatures.size { @signatures.swap_remove(copy @signatures.key_at(at)) }
}

// Checks the type of a value. `generics` has the names of the type parameters that are in scope.
// Code that calls itself for a checked type's parts or fields won't run out of stack.
pub fn Catalog.check_type(self, type: Type, generics: [Text]) fails Mistake {
  var depths = Depths {}
  @check_type_at(type, generics, 0, edit depths)
}

// Checks a type that's at this level inside another, and adds it to that one's depths. Only the
// type parameters that are already among those are followed.
fn Catalog.check_type_at(self, type: Type, generics: [Text], level: Int, edit depths: Depths)
    fails Mistake {
  depths.reach(level)
  match type {
    :int | :float | :bool => {}
    :vector(item, _) => @check_type_at(item, generics, level + 1, edit depths)
    :record(name, arguments) => {
      record = @records.get(name) else fail :unknown_type(name)
      check_count(record.type_parameters.size, arguments.size)
      inside = @record_depths[name]
      depths.reach(level + inside.deepest)
      for at, argument in arguments {
        @check_type_at(
          argument,
          generics,
          level + inside.parameter_levels.value_at(at),
          edit depths,
        )
      }
    }
    :generic(name) => {
      if not generics.has(name) { fail :unknown_type(name) }
      if edit depths.parameter_levels.get(name) is some(deepest) { deepest = max(deepest, level) }
    }
    :array(_) => fail :misplaced_array
  }
}

fn Depths.reach(edit self, level: Int) fails Mistake {
  check_level(level)
  @deepest = max(@deepest, level)
}

pub fn Catalog.field_type(self, owner: Type, name: Str, generics: [TypeParameter]) -> Type
    fails Mistake {
  match owner {
    :record(record_name, arguments) => {
      record = @records[record_name]
      field = record.fields.first_where(each => each.name == name) else fail :unknown_field(name)
      substitute(field.type, bind(record.type_parameters, arguments))
    }
    :generic(parameter) => {
      fields = declared(generics, parameter).fields
      fields.first_where(each => each.name == name)?.type else fail :unknown_field(name)
    }
    else => fail :unknown_field(name)
  }
}

pub fn Catalog.check_operation(self, type: Type, operation: Text, generics: [TypeParameter])
    fails Mistake {
  var asked = Asked {}
  @check_once(type, operation, generics, edit asked)
}

// The provided operations that one check has already asked of a record, and of its type arguments.
// If each level of a type asks the next for several, it would otherwise repeat them many times.
data Asked { operations: List<Text> = [], arguments: List<Asked> = [] }

fn Catalog.check_once(
  self,
  type: Type,
  operation: Text,
  generics: [TypeParameter],
  edit asked: Asked,
) fails Mistake {
  if type is :record(_, arguments) { asked.arguments.grow_to(arguments.size, Asked {}) }
  has_it = match type {
    :generic(name) => declared(generics, name).operations.has(operation)
    :vector(item, _) if is_derivable(operation) =>
      return @check_once(item, operation, generics, edit asked)
    :record(name, arguments) if @records[name].derives.has(operation) => {
      for at, argument in arguments {
        @check_once(argument, operation, generics, edit asked.arguments[at])
      }

      true
    }
    :record(name, arguments) if @provided.get((name, operation)) is some(function) => {
      if asked.operations.has(operation) { return }
      asked.operations.push(operation)
      parameters = @signatures[function].type_parameters
      return @check_needs(parameters, arguments, generics, edit asked.arguments)
    }
    else => Builtin.from_name(operation) is some(builtin) and builtin.works_on(type)
  }

  if not has_it { fail :lacks_operation(type, operation) }
}

// Checks that each type argument has the operations and fields that its parameter asks for.
fn Catalog.check_needs(
  self,
  parameters: [TypeParameter],
  arguments: [Type],
  generics: [TypeParameter],
  edit asked: [Asked],
) fails Mistake {
  // Binding copies the arguments, with all the levels below this one.
  has_fields = parameters.any(each => not each.fields.is_empty())
  known = if has_fields { bind(parameters.map(each => each.name), arguments) } else { Map() }
  for at, parameter in parameters {
    for operation in parameter.operations {
      @check_once(arguments[at], operation, generics, edit asked[at])
    }

    for field in parameter.fields {
      check_same(substitute(field.type, known), @field_type(arguments[at], field.name, generics))
    }
  }
}

fn is_derivable(operation: Str) -> Bool { Builtin.from_name(operation)?.is_derivable else false }

fn declared(generics: [TypeParameter], name: Str) -> read TypeParameter {
  from generics

  generics.first_where(each => each.name == name) else panic("check_type has found this name")
}

// What each type parameter stands for.
pub type Substitution = Map<Text, Type>

// Pairs type parameters with their arguments.
pub fn bind<T: Owned + Copy>(names: [Text], arguments: [T]) -> Map<Text, T> {
  require names.size == arguments.size

  Map.of_pairs(List.filled_by(names.size, at => (names[at], arguments[at])))
}

pub fn substitute(type: Type, known: Substitution) -> Type {
  match type {
    :int | :float | :bool => type
    :vector(item, length) => :vector(substitute(item, known), length)
    :record(name, arguments) => :record(name, arguments.map(each => substitute(each, known)))
    :generic(name) => known.get(name) else type
    :array(item) => :array(substitute(item, known))
  }
}

pub fn check_count(expected: Int, found: Int) fails Mistake {
  if found != expected { fail :wrong_count(expected, found) }
}

pub fn check_same(expected: Type, found: Type) fails Mistake {
  if found != expected { fail :wrong_type(expected, found) }
}

fn check_distinct(names: [Text]) fails Mistake {
  var seen = Set<Text>()
  for name in names {
    if not seen.add(name) { fail :duplicate_name(name) }
  }
}
