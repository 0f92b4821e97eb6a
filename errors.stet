// The ways in which a machine's calls fail.

pub module

import ./script { Type, max_nesting }

// A definition or a request was refused, and nothing was run. `subject` names what was refused.
pub data Invalid { subject: Text, mistake: Mistake }

pub type Mistake =
  | duplicate_name(Text)
  | unknown_type(Text)
  | unknown_variable(Text)
  | unknown_function(Text)
  | unknown_operation(Text)
  | unknown_field(Text)
  | wrong_count(expected: Int, found: Int)
  | wrong_type(expected: Type, found: Type)
  | lacks_operation(Type, Text)
  | cannot_derive(Text)
  | wrong_signature(operation: Text)
  | cannot_infer(Text)
  | has_no_items(Type)
  | has_no_parts(Type)
  | misplaced_array
  | not_a_place
  | read_only(Text)
  | needs_writable(parameter: Text)
  | misplaced_writable
  | not_resizable
  | needs_resizable(parameter: Text)
  | misplaced_resizable
  | nested_resize(function: Text)
  | outside_loop
  | missing_return
  | no_result(Text)
  | not_made_of(Type)
  | negative_length(Int)
  | exceeds_room(length: Int, room: Int)
  | slice_out_of_range(start: Int, end: Int, length: Int)
  | too_large
  | out_of_memory
  | too_deep

Invalid is Shown {
  fn text(self) -> Text { "{@subject}: {@mistake}" }
}

Mistake is Shown {
  fn text(self) -> Text {
    match self {
      :duplicate_name(name) => "the name {name} is already in use"
      :unknown_type(name) => "there's no type named {name}"
      :unknown_variable(name) => "there's no variable or array named {name}"
      :unknown_function(name) => "there's no function or operation named {name}"
      :unknown_operation(name) => "there's no operation named {name}"
      :unknown_field(name) => "there's no field named {name}"
      :wrong_count(expected, found) => "expected a list of {expected}, but found one of {found}"
      :wrong_type(expected, found) => "expected {expected}, but found {found}"
      :lacks_operation(type, name) => "{type} doesn't have the operation {name}"
      :cannot_derive(name) => "the operation {name} can't be derived from a record's fields"
      :wrong_signature(name) =>
        "the function doesn't have the signature that {name} has for this record"
      :cannot_infer(name) => "the arguments don't say what {name} is, so give the type arguments"
      :has_no_items(type) => "{type} isn't an array or a vector"
      :has_no_parts(type) => "{type} isn't a record or a vector"
      :misplaced_array => "an array can't be used where a value is needed"
      :not_a_place => "only a variable, or a part of one, can be changed"
      :read_only(name) => "{name} is read-only"
      :needs_writable(name) => "the argument for {name} has to be marked with as_writable"
      :misplaced_writable => "as_writable is only for the argument of a writable parameter"
      :not_resizable =>
        "only a whole host's array, local array or resizable parameter has a room to be resized in"
      :needs_resizable(name) => "the argument for {name} has to be marked with as_resizable"
      :misplaced_resizable => "as_resizable is only for the argument of a resizable parameter"
      :nested_resize(name) =>
        "this call of {name} has to be a statement, or the whole value of a declare or a return"
      :outside_loop => "break and continue have to be inside a loop"
      :missing_return => "the code could end without returning its result"
      :no_result(name) => "{name} doesn't return a value"
      :not_made_of(type) => "that part isn't made only of {type}s"
      :negative_length(length) => "an array can't have {length} items"
      :exceeds_room(length, room) => "{length} items don't fit in an array with room for {room}"
      :slice_out_of_range(start, end, length) =>
        "there's no slice {start}..{end} in a run of {length}"
      :out_of_memory => "the machine would need more than Limits.max_words"
      :too_large => "a value would take 2^32 words or more"
      :too_deep => "code or a type is nested more than {max_nesting} deep"
    }
  }
}

// A script stopped while it was running `function`. What it had assigned until then stays assigned.
pub data Fault { function: Text, cause: Cause }

pub type Cause =
  | overflow
  | division_by_zero
  | index_out_of_range(index: Int, length: Int)
  | slice_out_of_range(start: Int, end: Int, length: Int)
  | negative_length(Int)
  | exceeds_room(length: Int, room: Int)
  | unequal_lengths(to: Int, from: Int)
  // The function was about to make a call with these two arguments, counting from 0.
  | overlapping_arguments(Int, Int)
  | too_deep
  | too_large
  | out_of_memory

Fault is Shown {
  fn text(self) -> Text { "{@function}: {@cause}" }
}

Cause is Shown {
  fn text(self) -> Text {
    match self {
      :overflow => "the answer doesn't fit in an Int"
      :division_by_zero => "an Int was divided by zero"
      :index_out_of_range(index, length) => "there's no item {index} in a run of {length}"
      :slice_out_of_range(start, end, length) =>
        "there's no slice {start}..{end} in a run of {length}"
      :negative_length(length) => "an array can't have {length} items"
      :exceeds_room(length, room) => "{length} items don't fit in an array with room for {room}"
      :unequal_lengths(to, from) => "a run of {to} was assigned one of {from}"
      :overlapping_arguments(first, second) =>
        "a call was refused, since its arguments {first} and {second} overlap"
      :too_deep => "calls are nested deeper than Limits.max_call_depth"
      :too_large => "a value or a frame would take 2^32 words or more"
      :out_of_memory => "the machine would need more than Limits.max_words"
    }
  }
}
