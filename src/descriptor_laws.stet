part of descriptors

// `describe` returns an id of its type. These laws say that there's only ever one of those.

// An id never loses its type.
proof fn keeps_its_type(
  earlier: Descriptors,
  later: Descriptors,
  id: DescriptorId,
  type: Type,
  bindings: Bindings,
) {
  about later.extends(earlier), earlier.is_id_of(id, type, bindings)
  claim if later.extends(earlier) and earlier.is_id_of(id, type, bindings) {
    later.is_id_of(id, type, bindings)
  }

  match (type, earlier.shape_of(id)) {
    (:vector(item, _), some(:vector(part, _))) =>
      keeps_its_type(earlier, later, part, item, bindings)
    (:record(_, arguments), some(:record(_, parts))) => {
      prove every at in 0..min(arguments.size, parts.size) {
        if later.extends(earlier) and earlier.is_id_of(parts[at], arguments[at], bindings) {
          later.is_id_of(parts[at], arguments[at], bindings)
        }
      } by {
        keeps_its_type(earlier, later, parts[at], arguments[at], bindings)
      }
    }
    else => {}
  }
}

// Whether `plain` is what a type comes to, when its parameters stand for the types that are bound.
pub spec fn Descriptors.spells(self, type: Type, bindings: Bindings, plain: Type) -> Bool {
  match type {
    :int | :float | :bool => plain == type
    :vector(item, length) =>
      plain is :vector(part, count) and count == length and @spells(item, bindings, part)
    :record(name, arguments) => plain is :record(own, parts)
      and own == name
      and parts.size == arguments.size
      and every at in 0..arguments.size { @spells(arguments[at], bindings, parts[at]) }
    :generic(name) => bindings.get(name) is some(id) and @is_id_of(id, plain, Map())
    :array(_) => false
  }
}

// Two types share a descriptor exactly when they're the same, however much was described between
// the two requests.
pub proof fn one_descriptor_for_each_type(
  earlier: Descriptors,
  later: Descriptors,
  id: DescriptorId,
  type: Type,
  other_id: DescriptorId,
  other: Type,
) {
  require later.extends(earlier),
    earlier.is_id_of(id, type, Map()),
    later.is_id_of(other_id, other, Map())
  claim (id == other_id) == (type == other)

  // The first id is still right later on, so the two can be compared there.
  keeps_its_type(earlier, later, id, type, Map())
  ids_match_types(later, id, type, other_id, other)
}

proof fn ids_match_types(
  all: Descriptors,
  id: DescriptorId,
  type: Type,
  other_id: DescriptorId,
  other: Type,
) {
  require all.is_id_of(id, type, Map()), all.is_id_of(other_id, other, Map())
  claim (id == other_id) == (type == other)

  match (type, all.shape_of(id), other, all.shape_of(other_id)) {
    (:vector(a, _), some(:vector(a_id, _)), :vector(b, _), some(:vector(b_id, _))) =>
      ids_match_types(all, a_id, a, b_id, b)
    (:record(_, a), some(:record(_, a_ids)), :record(_, b), some(:record(_, b_ids)))
        if a.size == b.size => {
      prove every at in 0..a.size { (a_ids[at] == b_ids[at]) == (a[at] == b[at]) } by {
        ids_match_types(all, a_ids[at], a[at], b_ids[at], b[at])
      }
    }
    else => {}
  }
}

// A type that's reached through type parameters has the descriptor that it has when it's written
// out.
pub proof fn parameters_make_no_difference(
  all: Descriptors,
  id: DescriptorId,
  type: Type,
  bindings: Bindings,
  plain: Type,
) {
  require all.is_id_of(id, type, bindings), all.spells(type, bindings, plain)
  claim all.is_id_of(id, plain, Map())

  match (type, all.shape_of(id), plain) {
    (:vector(item, _), some(:vector(part, _)), :vector(plain_item, _)) =>
      parameters_make_no_difference(all, part, item, bindings, plain_item)
    (:record(_, arguments), some(:record(_, parts)), :record(_, plain_arguments)) => {
      prove every at in 0..arguments.size {
        all.is_id_of(parts[at], plain_arguments[at], Map())
      } by {
        parameters_make_no_difference(all, parts[at], arguments[at], bindings, plain_arguments[at])
      }
    }
    else => {}
  }
}
