// The calls that build a script's types. They only make plain data, which a Machine checks when
// it's given it.

pub module

pub type Type =
  | int
  | float
  | bool
  // A fixed number of items, which are stored in place.
  | vector(Type, u32)
  // A record that the machine knows by this name, with its type arguments.
  | record(Text, List<Type>)
  // A type parameter of the record that's being defined.
  | generic(Text)

pub fn vector(take item: Type, length: u32) -> Type { :vector(item, length) }

pub fn record(name: Str, arguments: [Type] = []) -> Type { :record(name, arguments) }

pub fn generic(name: Str) -> Type { :generic(name) }

Type is Shown {
  fn text(self) -> Text {
    match self {
      :int => "Int"
      :float => "Float"
      :bool => "Bool"
      :vector(item, length) => "[{item}; {length}]"
      :record(name, arguments) if arguments.is_empty() => name
      :record(name, arguments) => "{name}<{arguments.map(each => each.text()).join(", ")}>"
      :generic(name) => name
    }
  }
}

// A record's fields can only use records that were defined before it, so none contains itself.
pub data Record { name: Text, type_parameters: List<Text> = [], fields: List<Field> }

pub data Field { name: Text, type: Type }

pub fn field(name: Str, take type: Type) -> Field { Field { name, type } }
