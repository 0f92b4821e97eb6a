import ../script { Record, field, generic, read_only, record, type_parameter, vector }

const body = Record {
  name: "Body",
  type_parameters: ["V"],
  fields: [field("position", generic("V")), field("mass", :float)],
}

// fn move<V: add, P: { position: V }>(thing: P)
const move = Signature {
  name: "move",
  type_parameters: [
    type_parameter("V", ["add"]),
    type_parameter("P", fields: [field("position", generic("V"))]),
  ],
  parameters: [read_only("thing", generic("P"))],
}

fn inferred(
  signature: Signature,
  arguments: [Type],
  generics: [TypeParameter] = [],
) -> Substitution {
  var catalog = Catalog.new()
  catalog.add_record(body)
  infer(catalog, generics, signature, [], arguments)
}

test "a type argument can come from a field of another" {
  expect inferred(move, [record("Body", [:int])])["V"] == :int
}

test "a type has to have the fields and operations that are asked for" {
  expect inferred(move, [:int]) fails :unknown_field("position")
  expect inferred(move, [record("Body", [:bool])]) fails :lacks_operation(:bool, "add")
}

test "a caller's type parameter has only what the caller asked for" {
  argument = record("Body", [generic("P")])
  expect inferred(move, [argument], [type_parameter("P", ["add"])])["V"] == generic("P")
  expect inferred(move, [argument], [type_parameter("P", ["less"])]) fails :lacks_operation(
    _,
    "add",
  )
}

test "a type parameter stands for one type" {
  add = Catalog.new().signatures["add"]
  expect inferred(add, [:int, :float]) fails :wrong_type(:int, :float)
  expect inferred(add, [vector(:int, 2), vector(:int, 3)]) fails :wrong_type(_, _)
  expect inferred(add, [:int]) fails :wrong_count(2, 1)
}

test "a type parameter that nothing settles is reported" {
  signature = Signature { name: "origin", type_parameters: [type_parameter("T")] }
  expect inferred(signature, []) fails :cannot_infer("T")
}

test "a vector suits a parameter of its own length" {
  signature = Signature {
    name: "area",
    type_parameters: [type_parameter("T")],
    parameters: [read_only("sides", vector(generic("T"), 2))],
  }

  expect inferred(signature, [vector(:float, 2)])["T"] == :float
  expect inferred(signature, [vector(:float, 3)]) fails :wrong_type(_, _)
}
