// Lays out a function's frame for one list of descriptors, and turns its bytecode into
// instructions.

import ./builtins { Builtin }
import ./bytecode { Bytecode, Items, Op, Place, Step }
import ./catalog { Catalog, bind }
import ./descriptors { Descriptor, DescriptorId, Descriptors, TooLarge }
import ./instructions {
  Binary, Branch, Call, Instance, Instruction, Operand, Run, Unary, first_reference, frame_base,
}

// Where a value lies, and what it is.
data Located { operand: Operand, descriptor: DescriptorId }

// A function, with the descriptors that it's passed.
pub data Callee { function: Text, type_arguments: List<DescriptorId> }

type Layout {
  descriptors: read Descriptors,
  slots: List<Located> = [],
  frame_size: u32 = 0,
  base_count: u32 = first_reference,
  // Until the end, a jump's target is the number of its label.
  code: List<Instruction> = [],
  label_positions: List<u32>,
  arguments: List<Operand> = [],
  callees: List<Callee>,
}

// Each call in the instance has the position of its callee in the list that's returned with it.
pub fn lay_out(
  catalog: Catalog,
  edit descriptors: Descriptors,
  bytecode: Bytecode,
  type_arguments: [DescriptorId],
) -> (Instance, List<Callee>) fails TooLarge {
  bindings = bind(bytecode.type_parameters, type_arguments)
  slot_types = bytecode.slots.map(slot => descriptors.describe(catalog, slot.type, bindings))

  callees = bytecode.calls.map(call => Callee {
    function: call.function,
    type_arguments: call.type_arguments.map(type => descriptors.describe(catalog, type, bindings)),
  })

  var layout = Layout {
    descriptors,
    callees,
    label_positions: List.filled(bytecode.label_count, u32(0)),
  }

  for at, slot in bytecode.slots {
    located = if slot.is_reference {
      layout.add_reference(slot_types[at])
    } else {
      layout.add_value(slot_types[at])
    }

    layout.slots.push(located)
  }

  for op in bytecode.code { layout.translate(op) }
  layout.finish()
}

fn Layout.add_value(edit self, descriptor: DescriptorId) -> Located fails TooLarge {
  operand = Operand { base: frame_base, offset: @frame_size }
  @frame_size = @frame_size.checked_add(@descriptors.get(descriptor).size) else fail TooLarge {}
  Located { operand, descriptor }
}

fn Layout.add_reference(edit self, descriptor: DescriptorId) -> Located {
  @base_count += 1
  Located { operand: Operand { base: @base_count - 1, offset: 0 }, descriptor }
}

// Collapses a path into a single offset.
fn Layout.locate(self, place: Place) -> Located {
  var found = copy @slots[place.slot]
  for step in place.path {
    (offset, descriptor) = @step_into(@descriptors.get(found.descriptor), step)
    found.operand.offset += offset
    found.descriptor = descriptor
  }

  found
}

fn Layout.step_into(self, owner: Descriptor, step: Step) -> (u32, DescriptorId) {
  match step {
    :field(name) => {
      field = owner.field(name) else panic("the compiler has found this field")
      (field.offset, field.descriptor)
    }
    :item(index) => {
      :vector(item, _) = owner.shape else panic("only a vector's items have fixed offsets")
      (index * @descriptors.get(item).size, item)
    }
  }
}

fn Layout.operand(self, place: Place) -> Operand { @locate(place).operand }

fn Layout.size_of(self, place: Place) -> u32 { @descriptors.get(@locate(place).descriptor).size }

fn Layout.run(self, items: Items) -> Run {
  Run {
    first: @operand(items.first),
    length: @operand(items.length),
    stride: @size_of(items.first),
  }
}

fn Layout.emit(edit self, instruction: Instruction) { @code.push(instruction) }

fn Layout.translate(edit self, op: Op) {
  match op {
    :constant(to, word) => @emit(:constant(@operand(to), word))
    :copy(to, from) => @copy_value(@locate(to), @locate(from))
    :zero(to) => @emit(:zero(@operand(to), @size_of(to)))
    :swap(first, second) => @emit(:swap(@operand(first), @operand(second), @size_of(first)))
    :point(reference, address) => @emit(:point(@operand(reference).base, address))
    :item(reference, items, index) =>
      @emit(:item(@operand(reference).base, @run(items), @operand(index)))
    :apply(builtin, to, operands) => {
      @apply(builtin, @locate(to), operands.map(place => @locate(place)))
    }
    :branch(builtin, left, right, when, label) => {
      @branch(builtin, @locate(left), @locate(right), when, u32(Int(label)))
    }
    :jump(label) => @emit(:jump(u32(Int(label))))
    :count_up(counter, end, label) =>
      @emit(:count_up(@operand(counter), @operand(end), u32(Int(label))))
    :label(label) => @label_positions[Int(label)] = u32(@code.size)
    :check_apart(first, second, positions) =>
      @emit(:check_apart(@run(first), @run(second), positions))
    :call(number, references) => @call(u32(number), references.map(place => @operand(place)))
    :return => @emit(:return)
  }
}

fn Layout.call(edit self, callee: u32, references: [Operand]) {
  first_argument = u32(@arguments.size)
  @arguments.extend(references)
  @emit(:call(Call { callee, first_argument, end_argument: u32(@arguments.size) }))
}

fn Layout.copy_value(edit self, to: Located, from: Located) {
  move = Unary { to: to.operand, from: from.operand }
  size = @descriptors.get(from.descriptor).size
  @emit(if size == 1 { :copy_word(move) } else { :copy(move, size) })
}

fn Layout.apply(edit self, builtin: Builtin, to: Located, operands: [Located]) {
  on = Binary {
    to: to.operand,
    left: operands[0].operand,
    right: operands[operands.size - 1].operand,
  }

  is_int = @descriptors.get(operands[0].descriptor).shape == :int
  @emit(if is_int { int_instruction(builtin, on) } else { float_instruction(builtin, on) })
}

// An operation that has one operand gets it as both `left` and `right`.
fn int_instruction(builtin: Builtin, on: Binary) -> Instruction {
  unary = Unary { to: on.to, from: on.left }
  match builtin {
    :add => :add_int(on)
    :subtract => :subtract_int(on)
    :multiply => :multiply_int(on)
    :divide => :divide_int(on)
    :remainder => :remainder_int(on)
    :negate => :negate_int(unary)
    :to_float => :to_float(unary)
    else => panic("the compiler only applies what an Int has")
  }
}

fn float_instruction(builtin: Builtin, on: Binary) -> Instruction {
  unary = Unary { to: on.to, from: on.left }
  match builtin {
    :add => :add_float(on)
    :subtract => :subtract_float(on)
    :multiply | :scale | :dot => :multiply_float(on)
    :divide => :divide_float(on)
    :negate => :float_function(:negate, unary)
    :abs => :float_function(:abs, unary)
    :floor => :float_function(:floor, unary)
    :sqrt => :float_function(:sqrt, unary)
    :sin => :float_function(:sin, unary)
    :cos => :float_function(:cos, unary)
    :exp => :float_function(:exp, unary)
    :ln => :float_function(:ln, unary)
    :to_int => :to_int(unary)
    else => panic("the compiler only applies what a Float has")
  }
}

fn Layout.branch(
  edit self,
  builtin: Builtin,
  left: Located,
  right: Located,
  when: Bool,
  target: u32,
) {
  on = Branch { left: left.operand, right: right.operand, when, target }
  is_float = @descriptors.get(left.descriptor).shape == :float
  @emit(match builtin {
    :equal if is_float => :equal_float(on)
    :less if is_float => :less_float(on)
    :at_most if is_float => :at_most_float(on)
    :equal => :equal_int(on)
    :less => :less_int(on)
    :at_most => :less_int(Branch { left: on.right, right: on.left, when: not when, target })
    else => panic("the compiler only branches on a comparison")
  })
}

fn Layout.finish(take self) -> (Instance, List<Callee>) {
  for edit instruction in @code {
    match edit instruction {
      :jump(target) | :count_up(_, _, target) => target = @label_positions[target]
      :less_int(on) | :equal_int(on) | :less_float(on) | :at_most_float(on) | :equal_float(on) => {
        on.target = @label_positions[on.target]
      }
      else => {}
    }
  }

  (
    Instance {
      code: @code,
      arguments: @arguments,
      frame_size: @frame_size,
      base_count: @base_count,
    },
    @callees,
  )
}
