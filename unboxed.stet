// A bytecode machine that keeps vectors and nested records directly in its frames and arrays, and
// runs generic functions through layout descriptors.

pub module

import ./errors { Fault, Invalid, Mistake }
import ./script { Expr, Function, Operation, Record, Statement, Type }
import ./src/bytecode { Bytecode }
import ./src/catalog { Catalog }
import ./src/compiler/compiler { compile_function, compile_script }
import ./src/descriptors { Descriptors }
import ./src/loops/fast_loops { Tally }
import ./src/memory { Array, Column, Memory }
import ./src/runtime { Runtime, script_name }
import ./src/tuning { Tuning }
import ./src/values
import ./src/word

pub type Descriptor = descriptors.Descriptor
pub type DescriptorId = descriptors.DescriptorId
pub type FieldLayout = descriptors.FieldLayout
pub type Implementation = descriptors.Implementation
pub type Shape = descriptors.Shape
pub type Value = values.Value

pub data Limits {
  // The 8-byte words that arrays and frames may take in all. They're only allocated as needed.
  // The registers of the calls in progress may take as many again, or 32 MB if that's more.
  max_words: Size = 1 << 30,
  // The calls that may be in progress at once.
  max_call_depth: Size = 100_000,
}

pub type Machine { catalog: Catalog, runtime: Runtime }
  // Nothing that a machine does, even if it fails, gives an id to another type.
  claim every method { @runtime.descriptors.extends(old @runtime.descriptors) }

pub fn Machine.new(limits: Limits = Limits {}) -> Machine { Machine.tuned(Tuning {}, limits) }

// Tests use these four, to run small scripts in the ways that are meant for large ones.
internal fn Machine.tuned(tuning: Tuning, limits: Limits) -> Machine {
  Machine {
    catalog: Catalog.new(),
    runtime: Runtime.new(limits.max_words, limits.max_call_depth, tuning),
  }
}

internal fn Machine.tally(self) -> Tally { @runtime.fast_loops.tally }

internal fn Machine.lane_steps(self) -> Int { @runtime.fast_loops.lane_steps() }

internal fn Machine.replay_count(self) -> Int { @runtime.lookahead.replay_count }

pub fn Machine.define_record(edit self, record: Record) fails Invalid {
  @catalog.add_record(record) catch mistake { fail Invalid { subject: record.name, mistake } }
}

// Checks and compiles a function, once for all the types that it may be given. It can call itself,
// and any function that's already defined.
pub fn Machine.define(edit self, function: Function) fails Invalid { @define_all([function]) }

// Defines functions that may call each other. If one is refused, none is defined.
pub fn Machine.define_all(edit self, functions: [Function]) fails Invalid {
  count = @catalog.signatures.size
  compiled = @compile_all(functions) catch invalid {
    @catalog.keep_signatures(count)
    fail invalid
  }

  for at, bytecode in take compiled { @runtime.add_function(functions[at].name, bytecode) }
}

fn Machine.compile_all(edit self, functions: [Function]) -> List<Bytecode> fails Invalid {
  for function in functions {
    @catalog.add_signature(function.signature()) catch mistake {
      fail Invalid { subject: function.name, mistake }
    }
  }

  functions.map(function => compile_function(@catalog, function) catch mistake {
    fail Invalid { subject: function.name, mistake }
  })
}

pub fn Machine.declare_operation(edit self, operation: Operation) fails Invalid {
  @catalog.add_operation(operation) catch mistake {
    fail Invalid { subject: operation.name, mistake }
  }
}

// Makes a function the record's way of doing an operation, which it mustn't already have. The
// function's type parameters stand for the record's, in order, and the record has the operation
// whenever its type arguments suit them.
pub fn Machine.provide(edit self, record: Str, operation: Str, function: Str) fails Invalid {
  @catalog.provide(record, operation, function) catch mistake {
    fail Invalid { subject: record, mistake }
  }

  @runtime.update_operations(@catalog)
}

// Runs statements, in which the machine's arrays are variables. Returns a copy of what they return.
pub fn Machine.run(edit self, body: [Statement]) -> ignorable Value? fails Invalid | Fault {
  (script, result) = compile_script(@catalog, @runtime.memory.arrays, body) catch mistake {
    fail Invalid { subject: script_name, mistake }
  }

  @runtime.run(@catalog, script, result)
}

// Returns a copy of an expression's value.
pub fn Machine.evaluate(edit self, expr: Expr) -> Value fails Invalid | Fault {
  @run([:return(expr)]) else panic("the script returns a value")
}

// Returns the id of a type's descriptor, which is the same each time that it's asked for.
pub fn Machine.describe(edit self, type: Type) -> DescriptorId fails Invalid {
  claim if succeeds { @runtime.descriptors.is_id_of(result, type, Map()) }

  @catalog.check_type(type, []) catch mistake { fail Invalid { subject: "{type}", mistake } }
  @runtime.describe(@catalog, type) catch _ {
    fail Invalid { subject: "{type}", mistake: :too_large }
  }
}

// The id has to come from this machine.
pub fn Machine.descriptor(self, id: DescriptorId) -> read Descriptor {
  @runtime.descriptors.get(id)
}

pub fn Machine.descriptor_count(self) -> Size { @runtime.descriptors.count() }

// The frames that have been laid out: one for each function and type arguments that were called.
pub fn Machine.layout_count(self) -> Size { @runtime.layout_count() }

// Adds an array whose items are all zero. Its room is the most items that it can hold, which is
// `length` unless it's given. It takes its room times the item's size, in words.
pub fn Machine.add_array(edit self, name: Str, item: Type, length: Size, room: Size? = none)
    fails Invalid {
  id = @describe(item)
  stride = @descriptor(id).size
  @runtime.memory.add_array(name, item, id, stride, length, room else length) catch mistake {
    fail Invalid { subject: name, mistake }
  }
}

// Frees an array's words for the machine's other uses.
pub fn Machine.remove_array(edit self, name: Str) fails Invalid {
  @runtime.memory.remove_array(name) catch mistake { fail Invalid { subject: name, mistake } }
}

pub fn Machine.length(self, array: Str) -> Size fails Invalid { @array(array).length }

pub fn Machine.room(self, array: Str) -> Size fails Invalid { @array(array).room }

// Drops items from the end of an array, or adds ones that are all zero, within its room.
pub fn Machine.set_length(edit self, array: Str, length: Int) fails Invalid {
  @runtime.memory.set_length(array, length) catch mistake {
    fail Invalid { subject: array, mistake }
  }
}

// Keeps an array's items, which have to fit. Only the new total has to be within
// `Limits.max_words`.
pub fn Machine.set_room(edit self, array: Str, room: Int) fails Invalid {
  @runtime.memory.set_room(array, room) catch mistake { fail Invalid { subject: array, mistake } }
}

// The words that the arrays' rooms take.
pub fn Machine.words_in_use(self) -> Size { @runtime.memory.array_words() }

// Returns one part of each item in an array, such as `["position"]` or `["position", "x"]`. An
// empty path stands for the whole item. The part has to be made only of Floats. It covers the items
// from `start` to just before `end`, which is the array's length unless it's given.
pub fn Machine.read_floats(
  self,
  array: Str,
  path: [Str],
  start: Int = 0,
  end: Int? = none,
) -> List<F64> fails Invalid {
  @runtime.memory.read_column(@column(array, path, :float, start, end), word.to_float)
}

// Replaces what `read_floats` would return, with exactly as many numbers.
pub fn Machine.write_floats(
  edit self,
  array: Str,
  path: [Str],
  numbers: [F64],
  start: Int = 0,
  end: Int? = none,
) fails Invalid {
  @runtime.memory.write_column(
    @column(array, path, :float, start, end),
    numbers,
    word.from_float,
  ) catch Mistake(mistake) {
    fail Invalid { subject: array, mistake }
  }
}

// Like `read_floats`, for a part that's made only of Ints.
pub fn Machine.read_ints(
  self,
  array: Str,
  path: [Str],
  start: Int = 0,
  end: Int? = none,
) -> List<Int> fails Invalid {
  @runtime.memory.read_column(@column(array, path, :int, start, end), number => number)
}

// Replaces what `read_ints` would return, with exactly as many numbers.
pub fn Machine.write_ints(
  edit self,
  array: Str,
  path: [Str],
  numbers: [Int],
  start: Int = 0,
  end: Int? = none,
) fails Invalid {
  @runtime.memory.write_column(
    @column(array, path, :int, start, end),
    numbers,
    number => number,
  ) catch Mistake(mistake) {
    fail Invalid { subject: array, mistake }
  }
}

fn Machine.array(self, name: Str) -> read Array fails Invalid {
  from self

  @runtime.memory.arrays.get(name)
    else fail Invalid { subject: name, mistake: :unknown_variable(name) }
}

fn Machine.column(self, name: Str, path: [Str], scalar: Type, start: Int, end: Int?) -> Column
    fails Invalid {
  array = @array(name)
  items = array.column(start, end else array.length) catch mistake {
    fail Invalid { subject: name, mistake }
  }

  var part = array.descriptor, address = items.address
  for step in path {
    field = @descriptor(part).field(step)
      else fail Invalid { subject: name, mistake: :unknown_field(step) }
    address += field.offset
    part = field.descriptor
  }

  if @descriptor(part).made_of != scalar {
    fail Invalid { subject: name, mistake: :not_made_of(scalar) }
  }

  Column { ..items, address, width: @descriptor(part).size }
}
