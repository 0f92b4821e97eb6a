// The calls that build a script's types. They only make plain data, which a Machine checks when
// it's given it.

pub module

pub type Type =
  | int
  | float
  | bool
  // A fixed number of items, which are stored in place.
  | vector(Type, u32)
  // A record that the machine knows by this name, with its type arguments.
  | record(Text, List<Type>)
  // A type parameter of the record or function that's being defined.
  | generic(Text)

pub fn vector(take item: Type, length: u32) -> Type { :vector(item, length) }

pub fn record(name: Str, arguments: [Type] = []) -> Type { :record(name, arguments) }

pub fn generic(name: Str) -> Type { :generic(name) }

Type is Shown {
  fn text(self) -> Text {
    match self {
      :int => "Int"
      :float => "Float"
      :bool => "Bool"
      :vector(item, length) => "[{item}; {length}]"
      :record(name, arguments) if arguments.is_empty() => name
      :record(name, arguments) => "{name}<{arguments.map(each => each.text()).join(", ")}>"
      :generic(name) => name
    }
  }
}

// A record's fields can only use records that were defined before it, so none contains itself.
pub data Record { name: Text, type_parameters: List<Text> = [], fields: List<Field> }

pub data Field { name: Text, type: Type }

pub fn field(name: Str, take type: Type) -> Field { Field { name, type } }

// Stands for any type that has these operations, and these fields among others.
pub data TypeParameter { name: Text, operations: List<Text>, fields: List<Field> }

pub fn type_parameter(name: Str, operations: [Str] = [], fields: [Field] = []) -> TypeParameter {
  TypeParameter { name, operations: operations.map(operation => Text(operation)), fields }
}

// In an operation's signature, the type that has the operation.
pub const self_type: Type = :generic("Self")

pub data Parameter { name: Text, type: Type }

pub fn read_only(name: Str, take type: Type) -> Parameter { Parameter { name, type } }

pub data Signature {
  name: Text,
  type_parameters: List<TypeParameter> = [],
  parameters: List<Parameter> = [],
  result: Type? = none,
}
