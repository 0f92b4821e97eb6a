// The calls that build a script's types and code. They only make plain data, which a Machine checks
// when it's given it.

pub module

// Code or a type that's nested deeper than this is refused. It leaves room for a few statements and
// calls around something that's 10,000 deep.
pub const max_nesting = 10_100

pub type Type =
  | int
  | float
  | bool
  // A fixed number of items, which are stored in place.
  | vector(Type, u32)
  // A record that the machine knows by this name, with its type arguments.
  | record(Text, List<Type>)
  // A type parameter of the record or function that's being defined.
  | generic(Text)
  // Any number of items. An array isn't a value, so it can't be a field, an item or a result.
  | array(Type)

pub fn vector(take item: Type, length: u32) -> Type { :vector(item, length) }

pub fn record(name: Str, arguments: [Type] = []) -> Type { :record(name, arguments) }

pub fn generic(name: Str) -> Type { :generic(name) }

pub fn array(take item: Type) -> Type { :array(item) }

Type is Shown {
  // It doesn't call itself, since a type that has been refused may be of any depth.
  fn text(self) -> Text {
    var text = "", pending: List<Piece> = [:type(self)]
    while pending.pop() is some(piece) {
      match piece {
        :text(own) => text.add(own)
        :type(type) => pending.append(type.pieces().reversed())
      }
    }

    text
  }
}

type Piece = text(Text) | type(read Type)

fn Type.pieces(self) -> List<Piece> {
  match self {
    :int => [:text("Int")]
    :float => [:text("Float")]
    :bool => [:text("Bool")]
    :vector(item, length) => [:text("["), :type(item), :text("; {length}]")]
    :record(name, arguments) if arguments.is_empty() => [:text(name)]
    :record(name, arguments) => {
      var pieces: List<Piece> = [:text(name)]
      for at, argument in arguments {
        pieces.append([:text(if at == 0 { "<" } else { ", " }), :type(argument)])
      }

      pieces + [:text(">")]
    }
    :generic(name) => [:text(name)]
    :array(item) => [:text("["), :type(item), :text("]")]
  }
}

// A record's fields can only use records that were defined before it, so none contains itself.
pub data Record {
  name: Text,
  type_parameters: List<Text> = [],
  fields: List<Field>,
  // The operations that it gets from its fields. A generic record has each of them whenever all of
  // its type arguments do.
  derives: List<Text> = [],
}

pub data Field { name: Text, type: Type }

pub fn field(name: Str, take type: Type) -> Field { Field { name, type } }

// Stands for any type that has these operations, and these fields among others.
pub data TypeParameter { name: Text, operations: List<Text>, fields: List<Field> }

pub fn type_parameter(name: Str, operations: [Str] = [], fields: [Field] = []) -> TypeParameter {
  TypeParameter { name, operations: operations.map(operation => Text(operation)), fields }
}

// In an operation's signature, the type that has the operation.
pub const self_type: Type = :generic("Self")

pub data Parameter { name: Text, type: Type, is_writable: Bool = false, is_resizable: Bool = false }

// A vector can be passed for a parameter whose type is an array.
pub fn read_only(name: Str, take type: Type) -> Parameter { Parameter { name, type } }

// The function works directly on its caller's place.
pub fn writable(name: Str, take type: Type) -> Parameter {
  Parameter { name, type, is_writable: true }
}

// A writable array that the function can also resize, and whose new length its caller sees.
pub fn resizable(name: Str, take type: Type) -> Parameter {
  Parameter { name, type, is_writable: true, is_resizable: true }
}

pub data Signature {
  name: Text,
  type_parameters: List<TypeParameter> = [],
  parameters: List<Parameter> = [],
  result: Type? = none,
}

pub data Function {
  name: Text,
  type_parameters: List<TypeParameter> = [],
  parameters: List<Parameter> = [],
  result: Type? = none,
  body: List<Statement>,
}

pub fn Function.signature(self) -> Signature {
  Signature {
    name: @name,
    type_parameters: @type_parameters,
    parameters: @parameters,
    result: @result,
  }
}

// An operation of your own, which a record can provide and a type parameter can ask for. It's
// called like a function, and its types may mention `self_type`.
pub data Operation { name: Text, parameters: List<Parameter> = [], result: Type? = none }

// An expression's parts are evaluated from left to right.
pub type Expr =
  | int(Int)
  | float(F64)
  | bool(Bool)
  | variable(Text)
  | field_of(Expr, Text)
  | item_of(Expr, Expr)
  | slice_of(Expr, Expr, Expr)
  | length_of(Expr)
  | room_of(Expr)
  | make(Type, List<Expr>)
  | zero(Type)
  | call(Text, List<Type>, List<Expr>)
  | writable(Expr)
  | resizable(Expr)
  | both(Expr, Expr)
  | either(Expr, Expr)
  | opposite(Expr)

pub fn int(number: Int) -> Expr { :int(number) }

pub fn float(number: F64) -> Expr { :float(number) }

// A local variable or a parameter. In a script that the host runs, it can also be a host's array.
pub fn variable(name: Str) -> Expr { :variable(name) }

pub fn Expr.field(take self, name: Str) -> Expr { :field_of(self, name) }

// An item of an array or a vector, counting from 0.
pub fn Expr.at(take self, take index: Expr) -> Expr { :item_of(self, index) }

// The items of an array or a vector from `start` to just before `end`, as an array. It isn't a
// copy.
pub fn Expr.slice(take self, take start: Expr, take end: Expr) -> Expr {
  :slice_of(self, start, end)
}

pub fn Expr.length(take self) -> Expr { :length_of(self) }

// The most items that a whole array can hold.
pub fn Expr.room(take self) -> Expr { :room_of(self) }

// Builds a record from all of its fields, in order, or a vector from all of its items.
pub fn make(take type: Type, parts: [Expr]) -> Expr { :make(type, parts) }

// A value whose numbers are all 0, and whose Bools are false.
pub fn zero(take type: Type) -> Expr { :zero(type) }

// Calls a function or an operation. If `types` is left out, the arguments decide them.
pub fn call(name: Str, arguments: [Expr], types: [Type] = []) -> Expr {
  :call(name, types, arguments)
}

// Marks the argument for a writable parameter.
pub fn Expr.as_writable(take self) -> Expr { :writable(self) }

// Marks the argument for a resizable parameter, which has to be a whole array. The call has to be a
// statement, or the whole value of a `declare` or a return.
pub fn Expr.as_resizable(take self) -> Expr { :resizable(self) }

// `right` is only evaluated if `left` is true.
pub fn both(take left: Expr, take right: Expr) -> Expr { :both(left, right) }

// `right` is only evaluated if `left` is false.
pub fn either(take left: Expr, take right: Expr) -> Expr { :either(left, right) }

pub fn opposite(take condition: Expr) -> Expr { :opposite(condition) }

// These are short for calls of the built-in operations that have the same names.
pub fn Expr.add(take self, take other: Expr) -> Expr { :call("add", [], [self, other]) }
pub fn Expr.subtract(take self, take other: Expr) -> Expr { :call("subtract", [], [self, other]) }
pub fn Expr.multiply(take self, take other: Expr) -> Expr { :call("multiply", [], [self, other]) }
pub fn Expr.divide(take self, take other: Expr) -> Expr { :call("divide", [], [self, other]) }
pub fn Expr.remainder(take self, take other: Expr) -> Expr { :call("remainder", [], [self, other]) }
pub fn Expr.scale(take self, take factor: Expr) -> Expr { :call("scale", [], [self, factor]) }
pub fn Expr.dot(take self, take other: Expr) -> Expr { :call("dot", [], [self, other]) }
pub fn Expr.equal(take self, take other: Expr) -> Expr { :call("equal", [], [self, other]) }
pub fn Expr.less(take self, take other: Expr) -> Expr { :call("less", [], [self, other]) }
pub fn Expr.at_most(take self, take other: Expr) -> Expr { :call("at_most", [], [self, other]) }
pub fn Expr.negate(take self) -> Expr { :call("negate", [], [self]) }
pub fn Expr.sqrt(take self) -> Expr { :call("sqrt", [], [self]) }
pub fn Expr.to_float(take self) -> Expr { :call("to_float", [], [self]) }
pub fn Expr.to_int(take self) -> Expr { :call("to_int", [], [self]) }

pub type Statement =
  | declare(Text, Expr)
  | declare_array(Text, Type, length: Expr, room: Expr?)
  | assign(Expr, Expr)
  | swap(Expr, Expr)
  | append(Expr, value: Expr)
  | insert(Expr, index: Expr, value: Expr)
  | insert_run(Expr, index: Expr, run: Expr)
  | remove_item(Expr, index: Expr)
  | set_length(Expr, length: Expr)
  | perform(Text, List<Type>, List<Expr>)
  | if(Expr, List<Statement>, List<Statement>)
  | while(Expr, List<Statement>)
  | for(Text, Expr, Expr, List<Statement>)
  | break
  | continue
  | return(Expr)

// Adds a local variable, which lasts until the end of its block and hides any other of that name.
pub fn declare(name: Str, take value: Expr) -> Statement { :declare(name, value) }

// Adds a local array whose items are all zero. It's kept on the stack, until the end of its block.
// Its room is `length` unless it's given.
pub fn declare_array(
  name: Str,
  take item: Type,
  take length: Expr,
  take room: Expr? = none,
) -> Statement {
  :declare_array(name, item, length, room)
}

// Stores an independent copy of the value, as it was before the assignment. An array or a slice
// can be assigned the items of another that's as long, and the two may overlap.
pub fn assign(take place: Expr, take value: Expr) -> Statement { :assign(place, value) }

pub fn swap_places(take left: Expr, take right: Expr) -> Statement { :swap(left, right) }

// Adds a copy of the value to the end of a whole array. It's evaluated before the room is checked.
pub fn append(take items: Expr, take value: Expr) -> Statement { :append(items, value) }

// Puts a copy of the value in a whole array, and moves up the items from that index on. The index
// may be the length. It's checked after the value is evaluated, and before the room is.
pub fn insert(take items: Expr, take index: Expr, take value: Expr) -> Statement {
  :insert(items, index, value)
}

// Like `insert`, for all the items of an array, a slice or a vector. They may be this array's own,
// and are then copied as they were before the insertion.
pub fn insert_run(take items: Expr, take index: Expr, take run: Expr) -> Statement {
  :insert_run(items, index, run)
}

// Removes an item from a whole array, by moving the last item into its place.
pub fn remove_item(take items: Expr, take index: Expr) -> Statement { :remove_item(items, index) }

// Drops items from the end of a whole array, or adds ones that are all zero.
pub fn set_length(take items: Expr, take length: Expr) -> Statement { :set_length(items, length) }

// Makes a call for what it writes, and ignores any result.
pub fn perform(name: Str, arguments: [Expr], types: [Type] = []) -> Statement {
  :perform(name, types, arguments)
}

pub fn when(take condition: Expr, then: [Statement], otherwise: [Statement] = []) -> Statement {
  :if(condition, then, otherwise)
}

pub fn while_true(take condition: Expr, body: [Statement]) -> Statement { :while(condition, body) }

// Runs the body with a read-only counter that goes from `start` to just below `end`. Those two are
// evaluated once, before the loop.
pub fn for_range(counter: Str, take start: Expr, take end: Expr, body: [Statement]) -> Statement {
  :for(counter, start, end, body)
}

pub fn return_value(take value: Expr) -> Statement { :return(value) }
