// Writes the function that applies an operation to a record's fields or a vector's items, one by
// one. It's only needed when no single instruction does the job.

import ../script {
  Expr, Function, Parameter, Statement, Type, assign, call, declare, float, for_range, int,
  opposite, return_value, type_parameter, variable, when, zero,
}
import ./builtins { Builtin }
import ./catalog { Catalog, bind, substitute }

const left = variable("left")
const right = variable("right")
const answer = variable("answer")

// `owner` is a record or a vector whose type arguments are all generics.
pub fn derived_function(catalog: Catalog, builtin: Builtin, owner: Type) -> Function {
  var generics = List<Type>(), steps = List<Statement>()
  match owner {
    :record(name, arguments) => {
      generics = arguments
      for field in catalog.records[name].fields {
        steps.append(step(builtin, whole => whole.field(field.name)))
      }
    }
    :vector(item, length) => {
      generics = [item]
      steps = [
        for_range(
          "index",
          int(0),
          int(length),
          step(builtin, whole => whole.at(variable("index"))),
        ),
      ]
    }
    else => panic("only a record or a vector has parts")
  }

  known = bind(["Self"], [owner])
  signature = builtin.signature()
  result = substitute(signature.result else panic("a builtin has a result"), known)

  // If every part has tied, then the two are equal, and neither is less.
  initial: Expr = if builtin == :equal { :bool(true) } else { zero(result) }
  Function {
    name: builtin.name,
    type_parameters: generics.map(each => type_parameter("{each}", [builtin.name])),
    parameters: signature.parameters.map(each => Parameter {
      ..each,
      type: substitute(each.type, known),
    }),
    result,
    body: [declare("answer", initial)] + steps + [return_value(answer)],
  }
}

// The statements for one part.
fn step(builtin: Builtin, part: fn(Expr) -> Expr) -> List<Statement> {
  (first, second) = (part(left), part(right))
  match builtin {
    :equal => [when(opposite(first.equal(second)), [return_value(:bool(false))])]
    :less => [
      when(first.less(second), [return_value(:bool(true))]),
      when(second.less(first), [return_value(:bool(false))]),
    ]
    :dot => [assign(answer, answer.add(first.dot(second)))]
    :scale => [assign(part(answer), first.scale(right))]
    :negate => [assign(part(answer), first.negate())]
    else => [assign(part(answer), call(builtin.name, [first, second]))]
  }
}
