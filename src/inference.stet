// Works out a call's type arguments, and checks that they suit the function. It's done once, in
// terms of the caller's own type parameters, so nothing about types can go wrong at run time.

import ../errors { Mistake }
import ../script { Signature, Type, TypeParameter }
import ./catalog { Catalog, Substitution, check_count, substitute }

// Returns the type that each of the signature's type parameters stands for. `explicit` is either
// empty or has them all. `generics` are the type parameters of the code that makes the call.
pub fn infer(
  catalog: Catalog,
  generics: [TypeParameter],
  signature: Signature,
  explicit: [Type],
  arguments: [Type],
) -> Substitution fails Mistake {
  var known = Substitution()
  if not explicit.is_empty() { check_count(signature.type_parameters.size, explicit.size) }
  for at, type in explicit {
    catalog.check_type(type, generics.map(each => each.name))
    known[signature.type_parameters[at].name] = type
  }

  check_count(signature.parameters.size, arguments.size)
  for at, parameter in signature.parameters { unify(parameter.type, arguments[at], edit known) }

  // A field's type can settle another parameter, whose own fields then have to be looked at.
  loop {
    count = known.size
    for parameter in signature.type_parameters {
      owner = copy known.get(parameter.name) else continue
      for field in parameter.fields {
        unify(field.type, catalog.field_type(owner, field.name, generics), edit known)
      }
    }

    if known.size == count { break }
  }

  for parameter in signature.type_parameters {
    type = known.get(parameter.name) else fail :cannot_infer(parameter.name)
    for operation in parameter.operations { catalog.check_operation(type, operation, generics) }
  }

  known
}

fn unify(pattern: Type, type: Type, edit known: Substitution) fails Mistake {
  if not matches(pattern, type, edit known) { fail :wrong_type(substitute(pattern, known), type) }
}

// The generics in `pattern` are the callee's, and those in `type` are the caller's, even if they
// have the same names.
fn matches(pattern: Type, type: Type, edit known: Substitution) -> Bool {
  match (pattern, type) {
    (:array(wanted), :array(item)) | (:array(wanted), :vector(item, _)) =>
      matches(wanted, item, edit known)
    (_, :array(_)) => false
    (:generic(name), _) => known.get_or_insert(name, type) == type
    (:vector(wanted, count), :vector(item, length)) =>
      count == length and matches(wanted, item, edit known)
    (:record(wanted_name, wanted), :record(name, arguments)) => {
      wanted_name == name
        and wanted.size.all_below(at => matches(wanted[at], arguments[at], edit known))
    }
    else => pattern == type
  }
}
