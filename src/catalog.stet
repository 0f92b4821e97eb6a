// What a machine has been told: its records. Everything in here has been checked.

import ../errors { Mistake }
import ../script { Record, Type }

pub type Catalog { pub readonly records: Map<Text, Record> = Map() }

pub fn Catalog.new() -> Catalog { Catalog {} }

pub fn Catalog.add_record(edit self, take record: Record) fails Mistake {
  if @records.has(record.name) { fail :duplicate_name(record.name) }
  check_distinct(record.type_parameters)
  check_distinct(record.fields.map(field => field.name))
  for field in record.fields { @check_type(field.type, record.type_parameters) }
  @records[record.name] = record
}

// `generics` has the names of the type parameters that are in scope.
pub fn Catalog.check_type(self, type: Type, generics: [Text]) fails Mistake {
  match type {
    :int | :float | :bool => {}
    :vector(item, _) => @check_type(item, generics)
    :record(name, arguments) => {
      record = @records.get(name) else fail :unknown_type(name)
      check_count(record.type_parameters.size, arguments.size)
      for argument in arguments { @check_type(argument, generics) }
    }
    :generic(name) => if not generics.has(name) { fail :unknown_type(name) }
  }
}

pub fn check_count(expected: Int, found: Int) fails Mistake {
  if found != expected { fail :wrong_count(expected, found) }
}

fn check_distinct(names: [Text]) fails Mistake {
  var seen = Set<Text>()
  for name in names {
    if not seen.add(name) { fail :duplicate_name(name) }
  }
}
