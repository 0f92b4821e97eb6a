// Lays out a function's frame for one list of descriptors, and turns its bytecode into
// instructions.

import ../script { Type, generic, record, vector }
import ./builtins { Builtin }
import ./bytecode { Bytecode, Items, Op, Place, Step }
import ./catalog { Catalog, bind }
import ./descriptors { Descriptor, DescriptorId, Descriptors, TooLarge }
import ./instructions {
  Binary, Branch, Call, Instance, Instruction, Operand, Run, Unary, first_reference, frame_base,
  stack_top,
}

// Where a value lies, and what it is.
data Located { operand: Operand, descriptor: DescriptorId }

// A function, with the descriptors that it's passed.
pub data Callee { routine: Routine, type_arguments: List<DescriptorId> }

// A derived operation has one function for each record, and one for each length of vector.
pub type Routine = function(Text) | derived(Builtin, owner: Type)

pub Routine is Shown {
  fn text(self) -> Text {
    match self {
      :function(name) => name
      :derived(builtin, owner) => "{owner}.{builtin.name}"
    }
  }
}

type Layout {
  catalog: read Catalog,
  descriptors: read Descriptors,
  slots: List<Located> = [],
  frame_size: u32 = 0,
  base_count: u32 = first_reference,
  // Until the end, a jump's target is the number of its label.
  code: List<Instruction> = [],
  label_positions: List<u32>,
  arguments: List<Operand> = [],
  callees: List<Callee>,
}

// Each call in the instance has the position of its callee in the list that's returned with it.
pub fn lay_out(
  catalog: Catalog,
  edit descriptors: Descriptors,
  bytecode: Bytecode,
  type_arguments: [DescriptorId],
) -> (Instance, List<Callee>) fails TooLarge {
  bindings = bind(bytecode.type_parameters, type_arguments)
  slot_types = bytecode.slots.map(slot => descriptors.describe(catalog, slot.type, bindings))

  callees = bytecode.calls.map(call => {
    arguments = call.type_arguments.map(type => descriptors.describe(catalog, type, bindings))
    if catalog.operations.has(call.function) {
      operation_callee(catalog, descriptors.get(arguments[0]), call.function)
    } else {
      Callee { routine: :function(call.function), type_arguments: arguments }
    }
  })

  var layout = Layout {
    catalog,
    descriptors,
    callees,
    label_positions: List.filled(bytecode.label_count, u32(0)),
  }

  for at, slot in bytecode.slots {
    located = if slot.is_reference {
      layout.add_reference(slot_types[at])
    } else {
      layout.add_value(slot_types[at])
    }

    layout.slots.push(located)
  }

  for op in bytecode.code { layout.translate(op) }
  layout.finish()
}

// Looks up an operation that isn't an instruction in its type's descriptor.
fn operation_callee(catalog: Catalog, descriptor: Descriptor, operation: Str) -> Callee {
  type_arguments = descriptor.shape.arguments()
  if descriptor.operations[operation] is :function(name) {
    return Callee { routine: :function(name), type_arguments }
  }

  owner = match descriptor.shape {
    :vector(_, length) => vector(generic("T"), length)
    :record(name, _) =>
      record(name, catalog.records[name].type_parameters.map(each => generic(each)))
    else => panic("a scalar's operations are instructions")
  }

  builtin = Builtin.from_name(operation) else panic("only a builtin can be derived")
  Callee { routine: :derived(builtin, owner), type_arguments }
}

fn Layout.add_value(edit self, descriptor: DescriptorId) -> Located fails TooLarge {
  Located { operand: @add_words(@descriptors.get(descriptor).size), descriptor }
}

fn Layout.add_words(edit self, size: u32) -> Operand fails TooLarge {
  operand = Operand { base: frame_base, offset: @frame_size }
  @frame_size = @frame_size.checked_add(size) else fail TooLarge {}
  operand
}

fn Layout.add_reference(edit self, descriptor: DescriptorId) -> Located {
  @base_count += 1
  Located { operand: Operand { base: @base_count - 1, offset: 0 }, descriptor }
}

// Collapses a path into a single offset.
fn Layout.locate(self, place: Place) -> Located {
  var found = copy @slots[place.slot]
  for step in place.path {
    (offset, descriptor) = @step_into(@descriptors.get(found.descriptor), step)
    found.operand.offset += offset
    found.descriptor = descriptor
  }

  found
}

fn Layout.step_into(self, owner: Descriptor, step: Step) -> (u32, DescriptorId) {
  match step {
    :field(name) => {
      field = owner.field(name) else panic("the compiler has found this field")
      (field.offset, field.descriptor)
    }
    :item(index) => {
      :vector(item, _) = owner.shape else panic("only a vector's items have fixed offsets")
      (index * @descriptors.get(item).size, item)
    }
  }
}

fn Layout.operand(self, place: Place) -> Operand { @locate(place).operand }

fn Layout.size_of(self, place: Place) -> u32 { @descriptors.get(@locate(place).descriptor).size }

fn Layout.run(self, items: Items) -> Run {
  Run {
    first: @operand(items.first),
    length: @operand(items.length),
    stride: @size_of(items.first),
  }
}

fn Layout.emit(edit self, instruction: Instruction) { @code.push(instruction) }

fn Layout.translate(edit self, op: Op) fails TooLarge {
  match op {
    :constant(to, word) => @emit(:constant(@operand(to), word))
    :copy(to, from) => @copy_value(@locate(to), @locate(from))
    :zero(to) => @emit(:zero(@operand(to), @size_of(to)))
    :swap(first, second) => @emit(:swap(@operand(first), @operand(second), @size_of(first)))
    :point(reference, address) => @emit(:point(@operand(reference).base, address))
    :item(reference, items, index) =>
      @emit(:item(@operand(reference).base, @run(items), @operand(index)))
    :slice(to, whole, start, end) => {
      (base, length_offset) = (@operand(to.first).base, @operand(to.length).offset)
      @emit(:slice(base, length_offset, @run(whole), @operand(start), @operand(end)))
    }
    :copy_items(to, from) => @emit(:copy_items(@run(to), @run(from)))
    :push_array(items) => @emit(:push_array(@run(items)))
    :save_top(reference) => @emit(:copy_base(@operand(reference).base, stack_top))
    :restore_top(reference) => @emit(:copy_base(stack_top, @operand(reference).base))
    :apply(builtin, to, operands) => {
      @apply(builtin, @locate(to), operands.map(place => @locate(place)))
    }
    :add_scaled(to, start, step, factor, scaled) => {
      @add_scaled(@locate(to), @locate(start), @locate(step), @locate(factor), @locate(scaled))
    }
    :branch(builtin, left, right, when, label) => {
      @branch(builtin, @locate(left), @locate(right), when, u32(Int(label)))
    }
    :test(condition, when, label) => @emit(:test(@operand(condition), when, u32(Int(label))))
    :jump(label) => @emit(:jump(u32(Int(label))))
    :count_up(counter, end, label) =>
      @emit(:count_up(@operand(counter), @operand(end), u32(Int(label))))
    :label(label) => @label_positions[Int(label)] = u32(@code.size)
    :check_apart(first, second, positions) =>
      @emit(:check_apart(@run(first), @run(second), positions))
    :call(number, references) => @call(u32(number), references.map(place => @operand(place)))
    :return => @emit(:return)
  }
}

fn Layout.call(edit self, callee: u32, references: [Operand]) {
  first_argument = u32(@arguments.size)
  @arguments.extend(references)
  @emit(:call(Call { callee, first_argument, end_argument: u32(@arguments.size) }))
}

fn Layout.copy_value(edit self, to: Located, from: Located) {
  move = Unary { to: to.operand, from: from.operand }
  size = @descriptors.get(from.descriptor).size
  @emit(if size == 1 { :copy_word(move) } else { :copy(move, size) })
}

fn Layout.apply(edit self, builtin: Builtin, to: Located, operands: [Located]) fails TooLarge {
  on = Binary {
    to: to.operand,
    left: operands[0].operand,
    right: operands[operands.size - 1].operand,
  }

  descriptors = @descriptors
  owner = descriptors.get(operands[0].descriptor)
  match owner.operations[builtin.name] {
    :scalar if owner.shape == :int => @emit(int_instruction(builtin, on))
    :scalar => @emit(float_instruction(builtin, on))
    :floats => @emit(row_instruction(builtin, on, owner.size))
    :derived | :function(_) => {
      // A function builds its result in place, and `to` may be one of the operands.
      answer = @add_value(to.descriptor)
      @call_operation(builtin, answer.operand, operands)
      @copy_value(to, answer)
    }
  }
}

fn Layout.add_scaled(
  edit self,
  to: Located,
  start: Located,
  step: Located,
  factor: Located,
  scaled: Located,
) fails TooLarge {
  descriptors = @descriptors
  owner = descriptors.get(step.descriptor)
  if owner.operations["add"] == :floats and owner.operations["scale"] == :floats {
    on = Binary { to: to.operand, left: start.operand, right: step.operand }
    return @emit(:add_scaled_floats(on, factor.operand, owner.size))
  }

  @apply(:scale, scaled, [step, factor])
  @apply(:add, to, [start, scaled])
}

fn Layout.call_operation(edit self, builtin: Builtin, answer: Operand, operands: [Located]) {
  @callees.push(operation_callee(@catalog, @descriptors.get(operands[0].descriptor), builtin.name))
  @call(u32(@callees.size - 1), [answer] + operands.map(each => each.operand))
}

// An operation that has one operand gets it as both `left` and `right`.
fn int_instruction(builtin: Builtin, on: Binary) -> Instruction {
  unary = Unary { to: on.to, from: on.left }
  match builtin {
    :add => :add_int(on)
    :subtract => :subtract_int(on)
    :multiply => :multiply_int(on)
    :divide => :divide_int(on)
    :remainder => :remainder_int(on)
    :negate => :negate_int(unary)
    :to_float => :to_float(unary)
    else => panic("the compiler only applies what an Int has")
  }
}

fn float_instruction(builtin: Builtin, on: Binary) -> Instruction {
  unary = Unary { to: on.to, from: on.left }
  match builtin {
    :add => :add_float(on)
    :subtract => :subtract_float(on)
    :multiply | :scale | :dot => :multiply_float(on)
    :divide => :divide_float(on)
    :negate => :float_function(:negate, unary)
    :abs => :float_function(:abs, unary)
    :floor => :float_function(:floor, unary)
    :sqrt => :float_function(:sqrt, unary)
    :sin => :float_function(:sin, unary)
    :cos => :float_function(:cos, unary)
    :exp => :float_function(:exp, unary)
    :ln => :float_function(:ln, unary)
    :to_int => :to_int(unary)
    else => panic("the compiler only applies what a Float has")
  }
}

fn row_instruction(builtin: Builtin, on: Binary, size: u32) -> Instruction {
  match builtin {
    :add => :add_floats(on, size)
    :subtract => :subtract_floats(on, size)
    :multiply => :multiply_floats(on, size)
    :divide => :divide_floats(on, size)
    :negate => :negate_floats(Unary { to: on.to, from: on.left }, size)
    :scale => :scale_floats(on, size)
    :dot => :dot_floats(on, size)
    else => panic("a descriptor has no other operations on rows")
  }
}

fn Layout.branch(
  edit self,
  builtin: Builtin,
  left: Located,
  right: Located,
  when: Bool,
  target: u32,
) fails TooLarge {
  if @descriptors.get(left.descriptor).operations[builtin.name] != :scalar {
    answer = @add_words(1)
    @call_operation(builtin, answer, [left, right])
    return @emit(:test(answer, when, target))
  }

  on = Branch { left: left.operand, right: right.operand, when, target }
  is_float = @descriptors.get(left.descriptor).shape == :float
  @emit(match builtin {
    :equal if is_float => :equal_float(on)
    :less if is_float => :less_float(on)
    :at_most if is_float => :at_most_float(on)
    :equal => :equal_int(on)
    :less => :less_int(on)
    :at_most => :less_int(Branch { left: on.right, right: on.left, when: not when, target })
    else => panic("the compiler only branches on a comparison")
  })
}

fn Layout.finish(take self) -> (Instance, List<Callee>) {
  for edit instruction in @code {
    match edit instruction {
      :jump(target) | :test(_, _, target) | :count_up(_, _, target) =>
        target = @label_positions[target]
      :less_int(on) | :equal_int(on) | :less_float(on) | :at_most_float(on) | :equal_float(on) => {
        on.target = @label_positions[on.target]
      }
      else => {}
    }
  }

  (
    Instance {
      code: @code,
      arguments: @arguments,
      frame_size: @frame_size,
      base_count: @base_count,
    },
    @callees,
  )
}
