// The operations that every machine starts with.

import ../script { Signature, Type, generic, read_only, self_type, type_parameter }

// `Self` is the type that has the operation.
pub type Form =
  | unary       // (Self) -> Self
  | binary      // (Self, Self) -> Self
  | scaling     // (Self, Float) -> Self
  | product     // (Self, Self) -> Float
  | comparison  // (Self, Self) -> Bool
  | to_float    // (Self) -> Float
  | to_int      // (Self) -> Int

pub table Builtin | form: Form  | on_int: Bool | on_float: Bool {
  add             | :binary     | true         | true
  subtract        | :binary     | true         | true
  multiply        | :binary     | true         | true
  divide          | :binary     | true         | true
  remainder       | :binary     | true         | false
  negate          | :unary      | true         | true
  scale           | :scaling    | false        | true
  dot             | :product    | false        | true
  equal           | :comparison | true         | true
  less            | :comparison | true         | true
  at_most         | :comparison | true         | true
  abs             | :unary      | false        | true
  floor           | :unary      | false        | true
  sqrt            | :unary      | false        | true
  sin             | :unary      | false        | true
  cos             | :unary      | false        | true
  exp             | :unary      | false        | true
  ln              | :unary      | false        | true
  to_float        | :to_float   | true         | false
  to_int          | :to_int     | false        | true
}

// Whether an instruction does this for a single Int, Float or Bool.
pub fn Builtin.works_on(self, scalar: Type) -> Bool {
  match scalar {
    :int => @on_int
    :float => @on_float
    :bool => self == :equal
    else => false
  }
}

pub fn Builtin.signature(self) -> Signature {
  (types, result): (List<Type>, Type) = match @form {
    :unary => ([self_type], self_type)
    :binary => ([self_type, self_type], self_type)
    :scaling => ([self_type, :float], self_type)
    :product => ([self_type, self_type], :float)
    :comparison => ([self_type, self_type], :bool)
    :to_float => ([self_type], :float)
    :to_int => ([self_type], :int)
  }

  Signature {
    name: @name,
    type_parameters: [type_parameter("Self", [@name])],
    parameters: List.filled_by(types.size, at => read_only(["left", "right"][at], types[at])),
    result,
  }
}
