// The operations that every machine starts with.

import ../script { Signature, Type, generic, read_only, self_type, type_parameter }

// `Self` is the type that has the operation.
pub type Form =
  | unary       // (Self) -> Self
  | binary      // (Self, Self) -> Self
  | scaling     // (Self, Float) -> Self
  | product     // (Self, Self) -> Float
  | comparison  // (Self, Self) -> Bool
  | to_float    // (Self) -> Float
  | to_int      // (Self) -> Int

// A vector has each derivable operation that its items have, and a record may ask for them.
pub table Builtin | form: Form  | on_int: Bool | on_float: Bool | is_derivable: Bool {
  add             | :binary     | true         | true           | true
  subtract        | :binary     | true         | true           | true
  multiply        | :binary     | true         | true           | true
  divide          | :binary     | true         | true           | true
  remainder       | :binary     | true         | false          | false
  negate          | :unary      | true         | true           | true
  scale           | :scaling    | false        | true           | true
  dot             | :product    | false        | true           | true
  equal           | :comparison | true         | true           | true
  less            | :comparison | true         | true           | true
  at_most         | :comparison | true         | true           | false
  abs             | :unary      | false        | true           | false
  floor           | :unary      | false        | true           | false
  sqrt            | :unary      | false        | true           | false
  sin             | :unary      | false        | true           | false
  cos             | :unary      | false        | true           | false
  exp             | :unary      | false        | true           | false
  ln              | :unary      | false        | true           | false
  to_float        | :to_float   | true         | false          | false
  to_int          | :to_int     | false        | true           | false
}

// Whether an instruction does this for a single Int, Float or Bool.
pub fn Builtin.works_on(self, scalar: Type) -> Bool {
  match scalar {
    :int => @on_int
    :float => @on_float
    :bool => self == :equal
    else => false
  }
}

pub fn Builtin.signature(self) -> Signature {
  (types, result): (List<Type>, Type) = match @form {
    :unary => ([self_type], self_type)
    :binary => ([self_type, self_type], self_type)
    :scaling => ([self_type, :float], self_type)
    :product => ([self_type, self_type], :float)
    :comparison => ([self_type, self_type], :bool)
    :to_float => ([self_type], :float)
    :to_int => ([self_type], :int)
  }

  Signature {
    name: @name,
    type_parameters: [type_parameter("Self", [@name])],
    parameters: List.filled_by(types.size, at => read_only(["left", "right"][at], types[at])),
    result,
  }
}
