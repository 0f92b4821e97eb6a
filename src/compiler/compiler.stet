// Checks a script's types and turns it into bytecode, in one pass.

part expressions, calls

import ../../errors { Mistake }
import ../../script { Expr, Type, TypeParameter }
import ../builtins { Builtin }
import ../bytecode { Bytecode, Label, Op, Place, Slot }
import ../catalog { Catalog, substitute }
import ../inference { infer }
import ../word { from_float }

type Compiler {
  catalog: read Catalog,
  generics: [TypeParameter],
  slots: List<Slot> = [],
  // The constants are set once on entry, so that loops don't repeat them.
  prologue: List<Op> = [],
  constants: Map<(Type, Int), Place> = Map(),
  code: List<Op> = [],
  label_count: Size = 0,
}

// Where a value is, and what it is.
data Typed { place: Place, type: Type }

// Compiles code that the host runs once, and returns it with the type of its result.
pub fn compile_script(catalog: Catalog, result: Expr) -> (Bytecode, Type) fails Mistake {
  var compiler = Compiler { catalog, generics: [] }
  found = compiler.value(result)
  to = compiler.add_slot(found.type, is_reference: true)
  compiler.emit(:copy(to, found.place))
  (compiler.finish(), found.type)
}

fn Compiler.finish(take self) -> Bytecode {
  Bytecode {
    type_parameters: @generics.map(each => each.name),
    slots: @slots,
    code: @prologue + @code + [:return],
    label_count: @label_count,
  }
}

fn Compiler.emit(edit self, take op: Op) { @code.push(op) }

fn Compiler.new_label(edit self) -> Label {
  @label_count += 1
  Label(@label_count - 1)
}

fn Compiler.add_slot(edit self, type: Type, is_reference: Bool = false) -> Place {
  @slots.push(Slot { type, is_reference })
  Place { slot: @slots.size - 1 }
}

fn Compiler.temporary(edit self, type: Type) -> Place { @add_slot(type) }

fn Compiler.constant(edit self, type: Type, word: Int) -> Typed {
  if @constants.get((type, word)) is some(place) { return Typed { place, type } }
  place = @add_slot(type)
  @prologue.push(:constant(place, word))
  @constants[(type, word)] = place
  Typed { place, type }
}

fn check_same(expected: Type, found: Type) fails Mistake {
  if found != expected { fail :wrong_type(expected, found) }
}
