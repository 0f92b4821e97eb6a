// What a machine has been told: its records and signatures. Everything in here has been checked.

import ../errors { Mistake }
import ../script { Record, Signature, Type, TypeParameter, type_parameter }
import ./builtins { Builtin }

pub type Catalog {
  pub readonly records: Map<Text, Record> = Map(),
  pub readonly signatures: Map<Text, Signature>,
}

pub fn Catalog.new() -> Catalog {
  Catalog { signatures: Map.of(Builtin.all, builtin => (Text(builtin.name), builtin.signature())) }
}

pub fn Catalog.add_record(edit self, take record: Record) fails Mistake {
  if @records.has(record.name) { fail :duplicate_name(record.name) }
  check_distinct(record.type_parameters)
  check_distinct(record.fields.map(field => field.name))
  for field in record.fields { @check_type(field.type, record.type_parameters) }
  for operation in record.derives {
    if not is_derivable(operation) { fail :cannot_derive(operation) }
    generics = record.type_parameters.map(name => type_parameter(name, [operation]))
    for field in record.fields { @check_operation(field.type, operation, generics) }
  }

  @records[record.name] = record
}

pub fn Catalog.add_signature(edit self, take signature: Signature) fails Mistake {
  if @signatures.has(signature.name) { fail :duplicate_name(signature.name) }
  generics = signature.type_parameters.map(each => each.name)
  check_distinct(generics)
  for parameter in signature.type_parameters {
    check_distinct(parameter.fields.map(field => field.name))
    for field in parameter.fields { @check_type(field.type, generics) }
    for operation in parameter.operations {
      if Builtin.from_name(operation) is none { fail :unknown_operation(operation) }
    }
  }

  check_distinct(signature.parameters.map(each => each.name))
  for parameter in signature.parameters {
    @check_type(if parameter.type is :array(item) { item } else { parameter.type }, generics)
  }

  if signature.result is some(type) { @check_type(type, generics) }
  @signatures[signature.name] = signature
}

// Takes back the latest signatures, whose functions turned out to have a mistake.
pub fn Catalog.keep_signatures(edit self, count: Size) {
  for at in reverse count..@signatures.size { @signatures.swap_remove(copy @signatures.key_at(at)) }
}

// Checks the type of a value. `generics` has the names of the type parameters that are in scope.
pub fn Catalog.check_type(self, type: Type, generics: [Text]) fails Mistake {
  match type {
    :int | :float | :bool => {}
    :vector(item, _) => @check_type(item, generics)
    :record(name, arguments) => {
      record = @records.get(name) else fail :unknown_type(name)
      check_count(record.type_parameters.size, arguments.size)
      for argument in arguments { @check_type(argument, generics) }
    }
    :generic(name) => if not generics.has(name) { fail :unknown_type(name) }
    :array(_) => fail :misplaced_array
  }
}

pub fn Catalog.field_type(self, owner: Type, name: Str, generics: [TypeParameter]) -> Type
    fails Mistake {
  match owner {
    :record(record_name, arguments) => {
      record = @records[record_name]
      field = record.fields.first_where(each => each.name == name) else fail :unknown_field(name)
      substitute(field.type, bind(record.type_parameters, arguments))
    }
    :generic(generic) => {
      fields = declared(generics, generic).fields
      fields.first_where(each => each.name == name)?.type else fail :unknown_field(name)
    }
    else => fail :unknown_field(name)
  }
}

pub fn Catalog.check_operation(self, type: Type, operation: Text, generics: [TypeParameter])
    fails Mistake {
  has_it = match type {
    :generic(name) => declared(generics, name).operations.has(operation)
    :vector(item, _) if is_derivable(operation) =>
      return @check_operation(item, operation, generics)
    :record(name, arguments) if @records[name].derives.has(operation) => {
      for argument in arguments { @check_operation(argument, operation, generics) }
      true
    }
    else => Builtin.from_name(operation) is some(builtin) and builtin.works_on(type)
  }

  if not has_it { fail :lacks_operation(type, operation) }
}

fn is_derivable(operation: Str) -> Bool { Builtin.from_name(operation)?.is_derivable else false }

fn declared(generics: [TypeParameter], name: Str) -> read TypeParameter {
  from generics

  generics.first_where(each => each.name == name) else panic("check_type has found this name")
}

// What each type parameter stands for.
pub type Substitution = Map<Text, Type>

// Pairs type parameters with their arguments.
pub fn bind<T: Owned + Copy>(names: [Text], arguments: [T]) -> Map<Text, T> {
  require names.size == arguments.size

  Map.of_pairs(List.filled_by(names.size, at => (names[at], arguments[at])))
}

pub fn substitute(type: Type, known: Substitution) -> Type {
  match type {
    :int | :float | :bool => type
    :vector(item, length) => :vector(substitute(item, known), length)
    :record(name, arguments) => :record(name, arguments.map(each => substitute(each, known)))
    :generic(name) => known.get(name) else type
    :array(item) => :array(substitute(item, known))
  }
}

pub fn check_count(expected: Int, found: Int) fails Mistake {
  if found != expected { fail :wrong_count(expected, found) }
}

fn check_distinct(names: [Text]) fails Mistake {
  var seen = Set<Text>()
  for name in names {
    if not seen.add(name) { fail :duplicate_name(name) }
  }
}
