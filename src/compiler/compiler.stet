// Checks a script's types and turns it into bytecode, in one pass.

part statements, expressions, places, calls, resizing, aliasing, aliasing_spec

import ../../errors { Mistake }
import ../../script { Expr, Function, Parameter, Statement, Type, TypeParameter }
import ../builtins { Builtin }
import ../bytecode { Argument, Bytecode, Call, Items, Label, Loop, Op, Place, Slot, SlotKind }
import ../catalog { Catalog, check_count, check_same, substitute }
import ../inference { infer }
import ../memory { Array }
import ../nesting { check_nesting }
import ../word { from_float }

type Compiler {
  catalog: read Catalog,
  generics: [TypeParameter],
  host_arrays: read Map<Text, Array>,
  // None for a script.
  function: read Function? = none,
  result: Type? = none,
  // The names by which the code resizes arrays, anywhere in it.
  resized: Set<Text>,
  // The slots that a script is given for the lengths of the host's arrays that have those names.
  host_lengths: Map<Text, Place> = Map(),
  variables: List<Variable> = [],
  // Where each name is in `variables`. Its last position hides the others.
  positions: Map<Text, List<Size>> = Map(),
  // The host's arrays that the script has used so far.
  imported: Map<Text, Variable> = Map(),
  slots: List<Slot> = [],
  // The temporaries and locals that are in use, and those that may be used again.
  live: List<Place> = [],
  spare: Map<Type, List<Place>> = Map(),
  // What's done once on entry, so that loops don't repeat it.
  prologue: List<Op> = [],
  constants: Map<(Type, Int), Place> = Map(),
  code: List<Op> = [],
  calls: List<Call> = [],
  label_count: Size = 0,
  // References to where the stack's top was: on entry, and after each local array that's in scope.
  entry_top: Place? = none,
  array_tops: List<Place> = [],
  open_loops: List<OpenLoop> = [],
  loops: List<Loop> = [],
  // The positions in `variables` of those that have been changed since the latest loop began.
  changed: Set<Size> = Set(),
  // The items whose addresses have been worked out on every path to this point, oldest first.
  // Each is only good in the era that it was found in, since a resize may have removed it.
  found_items: Map<(Items, Place, Era), Place> = Map(),
  era: Era = 0,
}

// A stretch of code in which no array is resized.
type Era = Size

// Where `continue` and `break` go, and how many local arrays are in scope there.
data OpenLoop { next: Label, exit: Label, array_count: Size }

// Where a value is, and what it is. For an array, `place` is its first item.
data Typed { place: Place, type: Type, length: Place? = none }

// Two variables never overlap if either can be written, so what may overlap has the same root.
data Variable { name: Text, holds: Typed, access: Access, room: Place? = none }

// Changes to a `shared` variable can be seen after a fault, but a `private` one is gone by then.
type Access = read_only | private | shared

// Where a value is wanted. It `is_unseen` if the expression doesn't read it, and nobody could look
// at it after a fault. Only then may the value be built there, one part at a time.
data Target { place: Place, is_unseen: Bool }

const result_place = Place { slot: 0 }

// Compiles code that the host runs once, and returns it with the type of its result.
pub fn compile_script(
  catalog: Catalog,
  host_arrays: Map<Text, Array>,
  body: [Statement],
) -> (Bytecode, Type?) fails Mistake {
  var compiler = Compiler { catalog, generics: [], host_arrays, resized: resized_in(body) }

  // `return_value` gives it the result's real type.
  _ = compiler.add_slot(:int, :reference)
  for name in compiler.resized.keys().filter(each => host_arrays.has(each)) {
    length = compiler.add_slot(:int, :passed)
    compiler.host_lengths[name] = length
  }

  compiler.body(body)
  result = copy compiler.result
  (compiler.finish(), result)
}

// The function's signature has to be in the catalog. It can't use the host's arrays, except as
// arguments, since nothing could then tell what it overlaps.
pub fn compile_function(catalog: Catalog, function: Function) -> Bytecode fails Mistake {
  host_arrays = Map<Text, Array>()
  var compiler = Compiler {
    catalog,
    generics: function.type_parameters,
    host_arrays,
    function,
    result: function.result,
    resized: resized_in(function.body),
  }

  if function.result is some(type) { _ = compiler.add_slot(type, :passed) }
  for parameter in function.parameters {
    holds = compiler.add_parameter(parameter)
    access: Access = if parameter.is_writable { :shared } else { :read_only }
    room = if parameter.is_resizable { some(compiler.add_slot(:int, :passed)) } else { none }
    compiler.add_variable(Variable { name: parameter.name, holds, access, room })
  }

  compiler.body(function.body)
  compiler.finish()
}

fn Compiler.add_parameter(edit self, parameter: Parameter) -> Typed {
  type = parameter.type
  if type is :array(item) {
    return Typed { place: @add_slot(item, :reference), type, length: @add_slot(:int, :passed) }
  }

  Typed { place: @add_slot(type, if parameter.is_writable { :reference } else { :passed }), type }
}

fn Compiler.finish(take self) -> Bytecode {
  Bytecode {
    type_parameters: @generics.map(each => each.name),
    parameters: @function?.parameters else [],
    has_result: @function?.result is not none,
    resized_arrays: @host_lengths.keys(),
    slots: @slots,
    code: @prologue + @code + [:return],
    calls: @calls,
    loops: @loops,
    label_count: @label_count,
  }
}

fn Compiler.emit(edit self, take op: Op) { @code.push(op) }

fn Compiler.new_label(edit self) -> Label {
  @label_count += 1
  Label(@label_count - 1)
}

fn Compiler.add_slot(edit self, type: Type, kind: SlotKind = :local) -> Place {
  @slots.push(Slot { type, kind })
  Place { slot: @slots.size - 1 }
}

fn Compiler.temporary(edit self, type: Type) -> Place {
  place = @spare.get_or_insert(type, []).pop() else @add_slot(type)
  @live.push(place)
  place
}

fn Compiler.release_after(edit self, live_count: Size) {
  for place in @live.split_off(live_count) {
    @spare.get_or_insert(@slots[place.slot].type, []).push(place)
  }
}

fn Compiler.copy_of(edit self, found: Typed) -> Typed {
  place = @temporary(found.type)
  @emit(:copy(place, found.place))
  Typed { place, type: found.type }
}

// Returns the place for a value that's written in one step, once nothing more can go wrong.
fn Compiler.place_for_whole(edit self, type: Type, target: Target?) -> Place {
  target?.place else @temporary(type)
}

// Returns the place for a value that's written bit by bit, while its inputs are still being read.
fn Compiler.place_for_parts(edit self, type: Type, target: Target?) -> Place {
  if target is some(wanted) and wanted.is_unseen { wanted.place } else { @temporary(type) }
}

fn Compiler.check_type(self, type: Type) fails Mistake {
  @catalog.check_type(type, @generics.map(each => each.name))
}

fn Compiler.constant(edit self, type: Type, word: Int) -> Typed {
  key = (copy type, word)
  if @constants.get(key) is some(place) { return Typed { place, type } }
  place = @add_slot(type, :constant(word))
  @constants.put(key, place)
  Typed { place, type }
}

fn check_is_value(type: Type) fails Mistake {
  if type is :array(_) { fail :misplaced_array }
}
