// A function as it's compiled, once for all of its type arguments. It has slots and field names
// where the instructions will have offsets.

import ../script { Parameter, Type }
import ./builtins { Builtin }

pub data Bytecode {
  type_parameters: List<Text>,
  parameters: List<Parameter>,
  has_result: Bool,
  // The host's arrays that a script may resize. It's given their lengths as its arguments.
  resized_arrays: List<Text>,
  slots: List<Slot>,
  code: List<Op>,
  calls: List<Call>,
  loops: List<Loop>,
  label_count: Size,
}

// A function's first slots are filled by its caller: one for the result, and then one for each
// argument. An array has two, which are its first item and its length, and a resizable one has a
// third for its room.
pub data Slot { type: Type, kind: SlotKind }

pub type SlotKind =
  // A value that belongs to this call.
  | local
  | constant(word: Int)
  // The address of a value that's kept elsewhere.
  | reference
  // A read-only argument or a result. It's a copy if it turns out to be a lone Int, Float or Bool,
  // and otherwise a reference.
  | passed

// What a caller gives for one of a function's slots. Only `shared` is always for a reference. A
// resizable array's `length` is copied in, and then copied back.
pub type Argument = result(Place) | input(Place) | shared(Place) | length(Place)

// A part of a slot's value. The whole path becomes one offset when the frame is laid out.
pub data Place { slot: Size, path: List<Step> = [] }

pub type Step = field(Text) | item(u32)

pub fn Place.then(self, step: Step) -> Place { Place { slot: @slot, path: @path + [step] } }

// An array's first item, and the Int that says how many there are.
pub data Items { first: Place, length: Place }

pub data Call { function: Text, type_arguments: List<Type> }

pub type Label = distinct Int

// A loop's code is between `start` and `end`, and each pass begins at `top`.
pub data Loop {
  start: Label,
  top: Label,
  end: Label,
  // The slots of the locals that it changes, and that last longer than one pass.
  kept: List<Size>,
}

pub type Op =
  | constant(to: Place, word: Int)
  | copy(to: Place, from: Place)
  | zero(Place)
  | swap(Place, Place)
  | point(reference: Place, address: Size)
  | item(reference: Place, Items, index: Place)
  | slice(to: Items, whole: Items, start: Place, end: Place)
  | copy_items(to: Items, from: Items)
  // Puts an array of zeros, with all its room, on top of the stack, and points its `first` at that.
  | push_array(Items, room: Place)
  // Makes an array one item longer, and points a reference at that item, which has to be set next.
  | add_item(reference: Place, Items, room: Place)
  // The new items may be some of the array's own, or a lone value as an array of one.
  | insert(Items, room: Place, index: Place, from: Items)
  | remove_item(Items, index: Place)
  | set_length(Items, room: Place, length: Place)
  | save_top(reference: Place)
  | restore_top(reference: Place)
  // `to` is only written once the answer is known, so it may overlap the operands.
  | apply(Builtin, to: Place, operands: List<Place>)
  // Stores `start + step.scale(factor)`, and may use `scaled` for the second half of that.
  | add_scaled(to: Place, start: Place, step: Place, factor: Place, scaled: Place)
  // Jumps if a comparison's answer is `when`.
  | branch(Builtin, left: Place, right: Place, when: Bool, Label)
  | test(Place, when: Bool, Label)
  | jump(Label)
  | enter_loop(number: Size)
  | repeat(Label)
  | count_up(counter: Place, end: Place, Label)
  | label(Label)
  // Faults if two arguments, which are at these positions in their call, share a word.
  | check_apart(Items, Items, positions: (u32, u32))
  // Faults because two arguments are the same whole array, and one is resizable.
  | refuse_call(positions: (u32, u32))
  // Makes one of the bytecode's calls.
  | call(number: Size, arguments: List<Argument>)
  | return
