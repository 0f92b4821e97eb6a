// Layout descriptors. Sizes and offsets count 64-bit words, and each Int, Float or Bool takes one.

part descriptor_laws

import ../script { Type }
import ./builtins { Builtin }
import ./catalog { Catalog, bind }

// Two types are the same exactly when one machine gives them the same id.
pub type DescriptorId = distinct Int

// A type, with descriptors in place of its type arguments.
pub type Shape = int | float | bool | vector(DescriptorId, u32) | record(Text, List<DescriptorId>)

pub data Descriptor {
  shape: Shape,
  size: u32,
  fields: List<FieldLayout> = [],
  // Int, Float or Bool, if every word of the value is one of those, and all are the same.
  made_of: Type?,
  operations: Map<Text, Implementation> = Map(),
}

pub type Implementation =
  // An instruction for one Int, Float or Bool.
  | scalar
  // An instruction that takes the whole value as a row of Floats, however they're nested.
  | floats
  // A function that the machine writes, which works on each field or item in turn.
  | derived
  // A function that was provided. It's passed the record's type arguments.
  | function(Text)

// A record's type arguments, or the type of a vector's items.
pub fn Shape.arguments(self) -> List<DescriptorId> {
  match self {
    :int | :float | :bool => []
    :vector(item, _) => [item]
    :record(_, arguments) => arguments
  }
}

pub data FieldLayout { name: Text, offset: u32, descriptor: DescriptorId }

pub fn Descriptor.field(self, name: Str) -> read FieldLayout? {
  from self

  @fields.first_where(field => field.name == name)
}

// The descriptor of each type parameter that's in scope.
pub type Bindings = Map<Text, DescriptorId>

// A size doesn't fit in the 32 bits that an instruction has for an offset.
pub data TooLarge {}

// An id is a position in the map, so no shape can have two. Nothing is ever removed.
pub type Descriptors { by_shape: Map<Shape, Descriptor> = Map() }
  claim every method { @extends(old self) }

pub spec fn Descriptors.shape_of(self, id: DescriptorId) -> Shape? { @by_shape.keys().get(Int(id)) }

// Whether every id that there was still has its shape.
pub spec fn Descriptors.extends(self, earlier: Descriptors) -> Bool {
  earlier.by_shape.keys().is_prefix_of(@by_shape.keys())
}

// Whether an id's shape is that of a type, all the way down.
pub spec fn Descriptors.is_id_of(self, id: DescriptorId, type: Type, bindings: Bindings) -> Bool {
  match type {
    :int => @shape_of(id) is some(:int)
    :float => @shape_of(id) is some(:float)
    :bool => @shape_of(id) is some(:bool)
    :vector(item, length) => @shape_of(id) is some(:vector(part, count))
      and count == length
      and @is_id_of(part, item, bindings)
    :record(name, arguments) => @shape_of(id) is some(:record(own, parts))
      and own == name
      and parts.size == arguments.size
      and every at in 0..arguments.size { @is_id_of(parts[at], arguments[at], bindings) }
    :generic(name) => bindings.get(name) == id
    :array(_) => false
  }
}

pub fn Descriptors.new() -> Descriptors { Descriptors {} }

pub fn Descriptors.count(self) -> Size { @by_shape.size }

pub fn Descriptors.get(self, id: DescriptorId) -> read Descriptor { @by_shape.value_at(Int(id)) }

// Returns the descriptor of a type that the catalog has checked, and makes it if it's new.
// allow(may-not-terminate): it goes to a smaller type, or to a record that was defined earlier.
pub fn Descriptors.describe(
  edit self,
  catalog: Catalog,
  type: Type,
  bindings: Bindings,
) -> DescriptorId fails TooLarge {
  claim if succeeds { @is_id_of(result, type, bindings) }

  shape: Shape = match type {
    :int => :int
    :float => :float
    :bool => :bool
    :vector(item, length) => :vector(@describe(catalog, item, bindings), length)
    :record(name, arguments) => :record(name, @describe_all(catalog, arguments, bindings))
    :generic(name) => return bindings[name]
    :array(_) => panic("the catalog refuses an array as the type of a value")
  }

  @find_or_add(catalog, shape)
}

fn Descriptors.find_or_add(edit self, catalog: Catalog, shape: Shape) -> DescriptorId
    fails TooLarge {
  claim if succeeds { @shape_of(result) == shape }

  if @by_shape.position(shape) is some(at) { return DescriptorId(at) }
  var descriptor = @lay_out(catalog, shape)
  descriptor.operations = @operations_of(catalog, descriptor)
  DescriptorId(@by_shape.position_or_insert(shape, descriptor))
}

fn Descriptors.describe_all(
  edit self,
  catalog: Catalog,
  types: [Type],
  bindings: Bindings,
) -> List<DescriptorId> fails TooLarge {
  claim if succeeds {
    result.size == types.size
      and every at in 0..types.size { @is_id_of(result[at], types[at], bindings) }
  }

  var ids = List<DescriptorId>()
  for done, type in types {
    invariant ids.size == done and @extends(old self)

    ids.push(@describe(catalog, type, bindings))
  }

  ids
}

// Brings the descriptors up to date after an operation is provided. A descriptor's parts come
// before it, so they're done first.
pub fn Descriptors.update_operations(edit self, catalog: Catalog) {
  for at in 0..@by_shape.size {
    @by_shape.value_at(at).operations = @operations_of(catalog, @by_shape.value_at(at))
  }
}

fn Descriptors.lay_out(edit self, catalog: Catalog, shape: Shape) -> Descriptor fails TooLarge {
  match shape {
    :int => Descriptor { shape, size: 1, made_of: :int }
    :float => Descriptor { shape, size: 1, made_of: :float }
    :bool => Descriptor { shape, size: 1, made_of: :bool }
    :vector(item, length) => {
      size = @get(item).size.checked_mul(length) else fail TooLarge {}
      Descriptor { shape, size, made_of: @get(item).made_of }
    }
    :record(name, arguments) => {
      record = catalog.records[name]
      bindings = bind(record.type_parameters, arguments)
      parts = record.fields.map(field => @describe(catalog, field.type, bindings))
      (offsets, size) = pack(parts.map(part => @get(part).size))
      fields = List.filled_by(parts.size, at => FieldLayout {
        name: record.fields[at].name,
        offset: offsets[at],
        descriptor: parts[at],
      })

      Descriptor { shape, size, fields, made_of: @common_scalar(fields) }
    }
  }
}

// Puts fields of these sizes one after another, and returns their offsets and their total size.
fn pack(sizes: [u32]) -> (List<u32>, u32) fails TooLarge {
  claim succeeds == (sizes.sum() < 1 << 32)
  claim if succeeds { result.0.size == sizes.size and result.1 == sizes.sum() }

  // Writing a field can't touch another field, or anything beyond the record.
  claim if succeeds {
    every at in 0..sizes.size {
      result.0[at] + sizes[at] <= result.1
        and every later in at + 1..sizes.size { result.0[at] + sizes[at] <= result.0[later] }
    }
  }

  var offsets = List<u32>(), total: u32 = 0
  for size in sizes {
    offsets.push(total)
    total = total.checked_add(size) else fail TooLarge {}
  }

  (offsets, total)
}

fn Descriptors.common_scalar(self, fields: [FieldLayout]) -> Type? {
  occupied = fields.map(field => field.descriptor).filter(part => @get(part).size > 0)
  first = @get(try occupied.first()).made_of
  if occupied.all(part => @get(part).made_of == first) { first } else { none }
}

fn Descriptors.operations_of(
  self,
  catalog: Catalog,
  descriptor: Descriptor,
) -> Map<Text, Implementation> {
  var operations = Map<Text, Implementation>()
  for operation in catalog.operations {
    if @provided(catalog, descriptor.shape, operation) is some(function) {
      operations[operation] = :function(function)
    } else if Builtin.from_name(operation) is some(builtin)
        and @built_in(catalog, descriptor, builtin) is some(found) {
      operations[operation] = found
    }
  }

  operations
}

// The function that was provided for a record, if these type arguments suit it.
fn Descriptors.provided(self, catalog: Catalog, shape: Shape, operation: Text) -> Text? {
  :record(name, arguments) = shape else return none
  function = try catalog.provided.get((name, operation))
  parameters = catalog.signatures[function].type_parameters
  bindings = bind(parameters.map(each => each.name), arguments)
  for parameter in parameters {
    argument = @get(bindings[parameter.name])
    if not parameter.operations.all(needed => argument.operations.has(needed)) { return none }
    for field in parameter.fields {
      if @find(field.type, bindings) != (try argument.field(field.name)).descriptor { return none }
    }
  }

  function
}

// Like `describe`, but only if the descriptor has already been made.
fn Descriptors.find(self, type: Type, bindings: Bindings) -> DescriptorId? {
  shape: Shape = match type {
    :int => :int
    :float => :float
    :bool => :bool
    :vector(item, length) => :vector(try @find(item, bindings), length)
    :record(name, arguments) => {
      var found = List<DescriptorId>()
      for argument in arguments { found.push(try @find(argument, bindings)) }
      :record(name, found)
    }
    :generic(name) => return bindings[name]
    :array(_) => return none
  }

  DescriptorId(try @by_shape.position(shape))
}

fn Descriptors.built_in(
  self,
  catalog: Catalog,
  descriptor: Descriptor,
  builtin: Builtin,
) -> Implementation? {
  parts: List<DescriptorId> = match descriptor.shape {
    :int | :float | :bool => return if builtin.works_on(try descriptor.made_of) {
      :scalar
    } else {
      none
    }
    :vector(item, _) if builtin.is_derivable => [item]
    :record(name, _) if catalog.records[name].derives.has(builtin.name) =>
      descriptor.fields.map(field => field.descriptor)
    else => return none
  }

  if not descriptor.shape.arguments().all(id => @get(id).operations.has(builtin.name)) {
    return none
  }

  if parts.all(id => fits_in_row(@get(id), builtin)) { :floats } else { :derived }
}

// Whether an operation can treat this part of a value as just more Floats.
fn fits_in_row(part: Descriptor, builtin: Builtin) -> Bool {
  match builtin.form {
    :comparison => false
    // A nested part's products are added up by themselves first, which rounds differently.
    :product => part.shape == :float
    else => part.shape == :float or part.operations[builtin.name] == :floats
  }
}
