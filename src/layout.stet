// Lays out a function's frame for one list of descriptors, and turns its bytecode into
// instructions.

import ../script { Type, generic, record, vector }
import ./builtins { Builtin }
import ./bytecode { Argument, Bytecode, Items, Op, Place, SlotKind, Step }
import ./catalog { Catalog, bind }
import ./descriptors { Descriptor, DescriptorId, Descriptors, TooLarge }
import ./fuse { fuse }
import ./instructions {
  Address, AnyRegister, Binary, Branch, Call, Given, Instance, Instruction, Item, LentLength, Loop,
  Reference, Register, Row, Rows, Run, Unary, first_argument, first_constant, first_scratch,
  frame_base, stack_top,
}
import ./loops/prices { time_of }

// A stretch of code has its time counted once it takes this many nanoseconds.
const long_stretch = 200

// Where a value lies, and what it is. A local that's in a register has an address too, where it's
// put while a function has it as a writable argument.
data Located { descriptor: DescriptorId, home: Given? = none, register: AnyRegister? = none }

fn Located.given(self) -> Given {
  @home else panic("a copied argument is never passed by address")
}

fn Located.length_register(self) -> AnyRegister {
  @register else panic("an array's length is always in a register")
}

// An argument, and the way that it's passed.
type Passed = result(Located) | input(Located) | shared(Located) | length(Located)

// A function, with the descriptors that it's passed.
pub data Callee { routine: Routine, type_arguments: List<DescriptorId> }

// A derived operation has one function for each record, and one for each length of vector.
pub type Routine = function(Text) | derived(Builtin, owner: Type)

pub Routine is Shown {
  fn text(self) -> Text {
    match self {
      :function(name) => name
      :derived(builtin, owner) => "{owner}.{builtin.name}"
    }
  }
}

type Layout {
  catalog: read Catalog,
  descriptors: read Descriptors,
  slots: List<Located> = [],
  // Until the end, a jump's target is the number of its label.
  instance: Instance = Instance {},
  label_positions: List<u32>,
  next_constant: Register = first_constant,
  // Scratch registers only hold values within one op.
  next_scratch: Register = first_scratch,
  // What has to follow the instruction that's being made, to get its answers where they belong.
  afterward: List<Instruction> = [],
  callees: List<Callee>,
  // The time of the instructions since the last label, or since it was last counted.
  stretch: Int = 0,
}

// Each call in the instance has the position of its callee in the list that's returned with it.
pub fn lay_out(
  catalog: Catalog,
  edit descriptors: Descriptors,
  bytecode: Bytecode,
  type_arguments: [DescriptorId],
) -> (Instance, List<Callee>) fails TooLarge {
  claim descriptors.extends(old descriptors)

  bindings = bind(bytecode.type_parameters, type_arguments)
  slot_types = bytecode.slots.map(slot => descriptors.describe(catalog, slot.type, bindings))

  callees = bytecode.calls.map(call => {
    arguments = call.type_arguments.map(type => descriptors.describe(catalog, type, bindings))
    if catalog.operations.has(call.function) {
      operation_callee(catalog, descriptors.get(arguments[0]), call.function)
    } else {
      Callee { routine: :function(call.function), type_arguments: arguments }
    }
  })

  var layout = Layout {
    catalog,
    descriptors,
    callees,
    label_positions: List.filled(bytecode.label_count, u32(0)),
  }

  for at, slot in bytecode.slots {
    layout.next_scratch = first_scratch
    located = layout.add_slot(slot.kind, slot_types[at])
    layout.slots.push(located)
  }

  for op in bytecode.code {
    layout.next_scratch = first_scratch
    start = layout.instance.code.size
    layout.translate(op)
    layout.count_time(op, start)
  }

  layout.instance.loops = bytecode.loops.map(each => layout.locate_loop(each))
  layout.describe_arguments(bytecode)
  layout.finish()
}

// Looks up an operation that isn't an instruction in its type's descriptor.
fn operation_callee(catalog: Catalog, descriptor: Descriptor, operation: Str) -> Callee {
  type_arguments = descriptor.shape.arguments()
  if descriptor.operations[operation] is :function(name) {
    return Callee { routine: :function(name), type_arguments }
  }

  owner = match descriptor.shape {
    :vector(_, length) => vector(generic("T"), length)
    :record(name, _) =>
      record(name, catalog.records[name].type_parameters.map(each => generic(each)))
    else => panic("a scalar's operations are instructions")
  }

  builtin = Builtin.from_name(operation) else panic("only a builtin can be derived")
  Callee { routine: :derived(builtin, owner), type_arguments }
}

fn Layout.add_slot(edit self, kind: SlotKind, descriptor: DescriptorId) -> Located fails TooLarge {
  match kind {
    :local => @add_local(descriptor)
    :constant(word) => @add_constant(descriptor, word)
    :passed if @is_scalar(descriptor) => Located { descriptor, register: @add_register() }
    :passed | :reference => Located { descriptor, home: Given { base: @add_register() } }
  }
}

fn Layout.add_constant(edit self, descriptor: DescriptorId, word: Int) -> Located fails TooLarge {
  // It counts toward the frame's size, like any other local.
  home = @add_words(1)
  register = if @next_constant < first_scratch { u32(@next_constant) } else { @add_register() }
  if register < first_scratch {
    @instance.first_registers[register] = word
    @next_constant += 1
  } else {
    @emit(:constant(@set(register), word))
  }

  @instance.constants.push((register, word))
  Located { descriptor, home, register }
}

fn Layout.add_local(edit self, descriptor: DescriptorId) -> Located fails TooLarge {
  Located {
    descriptor,
    home: @add_words(@descriptors.get(descriptor).size),
    register: if @is_scalar(descriptor) { @add_register() } else { none },
  }
}

fn Layout.add_words(edit self, size: u32) -> Given fails TooLarge {
  address = Given { base: frame_base, offset: @instance.frame_size }
  @instance.frame_size = @instance.frame_size.checked_add(size) else fail TooLarge {}
  address
}

fn Layout.add_register(edit self) -> AnyRegister {
  @instance.register_count += 1
  @instance.register_count - 1
}

fn Layout.is_scalar(self, descriptor: DescriptorId) -> Bool {
  @descriptors.get(descriptor).shape is :int | :float | :bool
}

// Collapses a path into a single offset.
fn Layout.locate(self, place: Place) -> Located {
  var found = copy @slots[place.slot]
  for step in place.path {
    (offset, descriptor) = @step_into(@descriptors.get(found.descriptor), step)
    owner = found.given()
    found = Located { descriptor, home: Given { ..owner, offset: owner.offset + offset } }
  }

  found
}

fn Layout.step_into(self, owner: Descriptor, step: Step) -> (u32, DescriptorId) {
  match step {
    :field(name) => {
      field = owner.field(name) else panic("the compiler has found this field")
      (field.offset, field.descriptor)
    }
    :item(index) => {
      :vector(item, _) = owner.shape else panic("only a vector's items have fixed offsets")
      (index * @descriptors.get(item).size, item)
    }
  }
}

fn Layout.size_of(self, value: Located) -> u32 { @descriptors.get(value.descriptor).size }

// The register that has a reference's address.
fn Layout.base(self, reference: Place) -> AnyRegister { @locate(reference).given().base }

fn Layout.emit(edit self, instruction: Instruction) {
  @instance.code.push(instruction)
  @instance.code.extend(@afterward)
  @afterward.clear()
}

fn Layout.scratch(edit self) -> Register {
  if @next_scratch == first_argument { panic("no op has more operands than a slice") }
  @next_scratch += 1
  @next_scratch - 1
}

// The next few functions each return an operand for the instruction that's being made. They add
// whatever has to come before or after it, if it can't name the operand itself.

fn Layout.get(edit self, from: AnyRegister) -> Register {
  if u8.of(from) is some(near) { return near }
  scratch = @scratch()
  @instance.code.push(:move_far(scratch, from))
  scratch
}

fn Layout.set(edit self, to: AnyRegister) -> Register {
  if u8.of(to) is some(near) { return near }
  scratch = @scratch()
  @afterward.push(:move_far(to, scratch))
  scratch
}

fn Layout.address(edit self, value: Located) -> Address {
  Address { base: @get(value.given().base), offset: value.given().offset }
}

fn Layout.read(edit self, scalar: Located) -> Register {
  if scalar.register is some(register) { return @get(register) }
  (scratch, address) = (@scratch(), @address(scalar))
  @instance.code.push(:load(scratch, address))
  scratch
}

fn Layout.write(edit self, scalar: Located) -> Register {
  if scalar.register is some(register) { return @set(register) }
  (scratch, address) = (@scratch(), @address(scalar))
  @afterward.push(:store(address, scratch))
  scratch
}

fn Layout.run(edit self, items: Items) -> Run {
  first = @locate(items.first)
  Run { first: @address(first), length: @read(@locate(items.length)), stride: @size_of(first) }
}

// Like `run`, for an instruction that changes its length.
fn Layout.resized_run(edit self, items: Items) -> Run {
  (run, length) = (@run(items), @locate(items.length).length_register())
  if length != run.length { @afterward.push(:move_far(length, run.length)) }
  run
}

fn Layout.row(edit self, to: Located, from: Located) -> Row {
  Row { to: @address(to), from: @address(from), size: @size_of(from) }
}

fn Layout.rows(edit self, to: Located, left: Located, right: Located) -> Rows {
  Rows { to: @address(to), left: @address(left), right: @address(right), size: @size_of(left) }
}

fn Layout.translate(edit self, op: Op) fails TooLarge {
  match op {
    :constant(to, word) => @emit(:constant(@write(@locate(to)), word))
    :copy(to, from) => @copy_value(@locate(to), @locate(from))
    :zero(to) => @zero(@locate(to))
    :swap(first, second) => @swap(@locate(first), @locate(second))
    :point(reference, address) => @emit(:constant(@set(@base(reference)), address))
    :item(reference, items, index) => @emit(:item(Item {
      to: @set(@base(reference)),
      run: @run(items),
      index: @read(@locate(index)),
    }))
    :slice(to, whole, start, end) => {
      (first, last) = (@read(@locate(start)), @read(@locate(end)))
      @emit(:slice(@set(@base(to.first)), @write(@locate(to.length)), @run(whole), first, last))
    }
    :copy_items(to, from) => @emit(:copy_items(@run(to), @run(from)))
    :push_array(items, room) => {
      (length, stride) = (@read(@locate(items.length)), @size_of(@locate(items.first)))
      @emit(:push_array(@set(@base(items.first)), length, @read(@locate(room)), stride))
    }
    :add_item(reference, items, room) =>
      @emit(:add_item(@set(@base(reference)), @resized_run(items), @read(@locate(room))))
    :insert(items, room, index, from) => @insert(items, @locate(room), @locate(index), from)
    :remove_item(items, index) => @emit(:remove_item(@resized_run(items), @read(@locate(index))))
    :set_length(items, room, length) =>
      @emit(:set_length(@resized_run(items), @read(@locate(room)), @read(@locate(length))))
    :save_top(reference) => @move(@base(reference), stack_top)
    :restore_top(reference) => @move(stack_top, @base(reference))
    :apply(builtin, to, operands) => {
      @apply(builtin, @locate(to), operands.map(place => @locate(place)))
    }
    :add_scaled(to, start, step, factor, scaled) => {
      @add_scaled(@locate(to), @locate(start), @locate(step), @locate(factor), @locate(scaled))
    }
    :branch(builtin, left, right, when, label) => {
      @branch(builtin, @locate(left), @locate(right), when, u32(Int(label)))
    }
    :test(condition, when, label) => @emit(:test(@read(@locate(condition)), when, u32(Int(label))))
    :jump(label) => @emit(:jump(u32(Int(label))))
    :enter_loop(number) => @emit(:enter_loop(u32(number), frame_base, frame_base))
    :repeat(label) => @emit(:repeat(u32(Int(label))))
    :count_up(counter, end, label) => @count_up(@locate(counter), @locate(end), u32(Int(label)))
    :label(label) => @label_positions[Int(label)] = u32(@instance.code.size)
    :check_apart(first, second, positions) =>
      @emit(:check_apart(@run(first), @run(second), positions))
    :refuse_call(positions) => @emit(:refuse_call(positions))
    :call(number, arguments) => @call(u32(number), arguments.map(each => @locate_argument(each)))
    :return => @emit(:return)
  }
}

// Adds the instructions from `start` on, which an op has just become, to the stretch.
fn Layout.count_time(edit self, op: Op, start: Size) {
  @stretch += @instance.code[start..].sum(instruction => time_of(instruction))
  if op is :label(_) | :enter_loop(_) | :count_up(_, _, _) {
    @stretch = 0  // A jump may come to what's next.
  } else if @stretch >= long_stretch {
    @emit(:count_time(@stretch))
    @stretch = 0
  }
}

fn Layout.locate_argument(self, argument: Argument) -> Passed {
  match argument {
    :result(place) => :result(@locate(place))
    :input(place) => :input(@locate(place))
    :shared(place) => :shared(@locate(place))
    :length(place) => :length(@locate(place))
  }
}

fn Layout.insert(edit self, items: Items, room: Located, index: Located, from: Items)
    fails TooLarge {
  first = @in_memory(@locate(from.first))
  count = @read(@locate(from.length))
  source = Run { first: @address(first), length: count, stride: @size_of(first) }
  @emit(:insert(@resized_run(items), @read(room), @read(index), source))
}

// A scalar that's in a register is copied to a word of the frame.
fn Layout.in_memory(edit self, value: Located) -> Located fails TooLarge {
  if value.register is none { return value }
  stored = Located { descriptor: value.descriptor, home: @add_words(1) }
  @copy_value(stored, value)
  stored
}

fn Layout.count_up(edit self, counter: Located, end: Located, target: u32) {
  on = Branch { left: @read(counter), right: @read(end), target }
  if counter.register == u32(on.left) { return @emit(:count_up(on)) }

  // A far counter has to be moved back before the jump.
  (one, count) = (@scratch(), @write(counter))
  @instance.code.push(:constant(one, 1))
  @emit(:add_int(Binary { to: count, left: on.left, right: one }))

  // Only `repeat` and `count_up` count a pass against the allowance, so every loop ends in one.
  done = u32(@label_positions.size)
  @emit(:at_most_int(Branch { left: on.right, right: count, target: done }))
  @emit(:repeat(target))
  @label_positions.push(u32(@instance.code.size))
}

fn Layout.call(edit self, callee: u32, arguments: [Passed]) {
  given = arguments.map(argument => @pass(argument))
  if arguments.first() is some(:result(to)) and @is_scalar(to.descriptor) {
    result = to.register else @add_register()
    @emit_call(callee, given, result)
    @take_lengths(arguments)
    @copy_value(to, Located { descriptor: to.descriptor, register: result })
  } else {
    @emit_call(callee, given, first_scratch)
    @take_lengths(arguments)
  }

  for argument in arguments {
    if argument is :shared(lent) and lent.register is not none {
      @copy_value(lent, Located { ..lent, register: none })
    }
  }
}

fn Layout.take_lengths(edit self, arguments: [Passed]) {
  for at, argument in arguments {
    if argument is :length(lent) {
      @emit(:take_length(LentLength { register: lent.length_register(), argument: u32(at) }))
    }
  }
}

// A function doesn't read what it's given for a scalar result.
const nothing = Given { base: frame_base }

fn Layout.pass(edit self, argument: Passed) -> Given {
  match argument {
    :result(to) if @is_scalar(to.descriptor) => nothing
    :input(value) if @is_scalar(value.descriptor) => {
      register = value.register else @add_register()
      @copy_value(Located { descriptor: value.descriptor, register }, value)
      Given { base: register }
    }
    :length(lent) => Given { base: lent.length_register() }
    :result(value) | :input(value) | :shared(value) => {
      if value.register is not none { @copy_value(Located { ..value, register: none }, value) }
      value.given()
    }
  }
}

fn Layout.emit_call(edit self, callee: u32, arguments: [Given], result: AnyRegister) {
  start = u32(@instance.arguments.size)
  @instance.arguments.extend(arguments)
  @emit(:call(Call {
    callee,
    first_argument: start,
    end_argument: u32(@instance.arguments.size),
    result,
  }))
}

fn Layout.move(edit self, to: AnyRegister, from: AnyRegister) {
  if to == from { return }
  if (u8.of(to), u8.of(from)) is (some(near_to), some(near_from)) {
    @emit(:move(Unary { to: near_to, from: near_from }))
  } else {
    @emit(:move_far(to, from))
  }
}

fn Layout.copy_value(edit self, to: Located, from: Located) {
  scratch = @next_scratch
  match (to.register, from.register) {
    (some(target), some(source)) => @move(target, source)
    (some(target), none) => @emit(:load(@set(target), @address(from)))
    (none, some(source)) => @emit(:store(@address(to), @get(source)))
    (none, none) => @emit(:copy(@row(to, from)))
  }

  // A call may copy any number of arguments.
  @next_scratch = scratch
}

fn Layout.zero(edit self, to: Located) {
  if to.register is some(register) {
    @emit(:constant(@set(register), 0))
  } else {
    @emit(:zero(@address(to), @size_of(to)))
  }
}

fn Layout.swap(edit self, first: Located, second: Located) {
  if first.register is none and second.register is none { return @emit(:swap(@row(first, second))) }
  held = Located { descriptor: first.descriptor, register: u32(@scratch()) }
  @copy_value(held, first)
  @copy_value(first, second)
  @copy_value(second, held)
}

fn Layout.apply(edit self, builtin: Builtin, to: Located, operands: [Located]) fails TooLarge {
  descriptors = @descriptors
  owner = descriptors.get(operands[0].descriptor)
  match owner.operations[builtin.name] {
    :scalar => {
      left = @read(operands[0])
      right = if operands is [_, second] { @read(second) } else { left }
      on = Binary { to: @write(to), left, right }
      @emit(
        if owner.shape == :int {
          int_instruction(builtin, on)
        } else {
          float_instruction(builtin, on)
        }
      )
    }
    :floats => @apply_to_rows(builtin, to, operands[0], operands[operands.size - 1])
    :derived | :function(_) => {
      // A function builds its result in place, and `to` may be one of the operands.
      answer = @add_local(to.descriptor)
      callee = @add_operation(builtin, operands[0])
      @call(callee, [Passed.result(answer)] + operands.map(each => Passed.input(each)))
      @copy_value(to, answer)
    }
  }
}

fn Layout.apply_to_rows(edit self, builtin: Builtin, to: Located, left: Located, right: Located) {
  match builtin {
    :add => @emit(:add_floats(@rows(to, left, right)))
    :subtract => @emit(:subtract_floats(@rows(to, left, right)))
    :multiply => @emit(:multiply_floats(@rows(to, left, right)))
    :divide => @emit(:divide_floats(@rows(to, left, right)))
    :negate => @emit(:negate_floats(@row(to, left)))
    :scale => @emit(:scale_floats(@row(to, left), @read(right)))
    :dot => @emit(:dot_floats(@write(to), @address(left), @address(right), @size_of(left)))
    else => panic("a descriptor has no other operations on rows")
  }
}

fn Layout.add_scaled(
  edit self,
  to: Located,
  start: Located,
  step: Located,
  factor: Located,
  scaled: Located,
) fails TooLarge {
  descriptors = @descriptors
  owner = descriptors.get(step.descriptor)
  if owner.operations["add"] == :floats and owner.operations["scale"] == :floats {
    return @emit(:add_scaled_floats(@rows(to, start, step), @read(factor)))
  }

  @apply(:scale, scaled, [step, factor])
  @next_scratch = first_scratch
  @apply(:add, to, [start, scaled])
}

// Returns the number of the callee that does an operation on this value.
fn Layout.add_operation(edit self, builtin: Builtin, owner: Located) -> u32 {
  @callees.push(operation_callee(@catalog, @descriptors.get(owner.descriptor), builtin.name))
  u32(@callees.size - 1)
}

// An operation that has one operand gets it as both `left` and `right`.
fn int_instruction(builtin: Builtin, on: Binary) -> Instruction {
  unary = Unary { to: on.to, from: on.left }
  match builtin {
    :add => :add_int(on)
    :subtract => :subtract_int(on)
    :multiply => :multiply_int(on)
    :divide => :divide_int(on)
    :remainder => :remainder_int(on)
    :negate => :negate_int(unary)
    :to_float => :to_float(unary)
    else => panic("the compiler only applies what an Int has")
  }
}

fn float_instruction(builtin: Builtin, on: Binary) -> Instruction {
  unary = Unary { to: on.to, from: on.left }
  match builtin {
    :add => :add_float(on)
    :subtract => :subtract_float(on)
    :multiply | :scale | :dot => :multiply_float(on)
    :divide => :divide_float(on)
    :negate => :float_function(:negate, unary)
    :abs => :float_function(:abs, unary)
    :floor => :float_function(:floor, unary)
    :sqrt => :float_function(:sqrt, unary)
    :sin => :float_function(:sin, unary)
    :cos => :float_function(:cos, unary)
    :exp => :float_function(:exp, unary)
    :ln => :float_function(:ln, unary)
    :to_int => :to_int(unary)
    else => panic("the compiler only applies what a Float has")
  }
}

fn Layout.branch(
  edit self,
  builtin: Builtin,
  left: Located,
  right: Located,
  when: Bool,
  target: u32,
) fails TooLarge {
  if @descriptors.get(left.descriptor).operations[builtin.name] != :scalar {
    // The answer counts toward the frame's size, like any other local.
    _ = @add_words(1)
    (callee, answer) = (@add_operation(builtin, left), @scratch())
    @emit_call(callee, [nothing, left.given(), right.given()], answer)
    return @emit(:test(answer, when, target))
  }

  on = Branch { left: @read(left), right: @read(right), target }
  reversed = Branch { left: on.right, right: on.left, target }
  is_float = @descriptors.get(left.descriptor).shape == :float
  @emit(match builtin {
    :equal if is_float => :equal_float(on, when)
    :less if is_float => :less_float(on, when)
    :at_most if is_float => :at_most_float(on, when)
    :equal => if when { :equal_int(on) } else { :unequal_int(on) }
    :less => if when { :less_int(on) } else { :at_most_int(reversed) }
    :at_most => if when { :at_most_int(on) } else { :less_int(reversed) }
    else => panic("the compiler only branches on a comparison")
  })
}

fn Layout.describe_arguments(edit self, bytecode: Bytecode) {
  if bytecode.has_result { @add_argument(false, true) }
  for parameter in bytecode.parameters {
    @add_argument(parameter.type is :array(_), parameter.is_writable)
    if parameter.is_resizable { @instance.argument_count += 1 }  // Its room comes last.
  }

  // A helper can't give back a new length, so it's never given a call that may resize an argument.
  if bytecode.parameters.any(each => each.is_resizable) { return }
  @instance.arrays = @instance.references.filter(each => each.is_array and each.is_writable)
}

fn Layout.add_argument(edit self, is_array: Bool, is_writable: Bool) {
  argument = @instance.argument_count
  @instance.argument_count += if is_array { 2 } else { 1 }
  if @slots[argument].register is none {
    @instance.references.push(Reference {
      argument,
      stride: @size_of(@slots[argument]),
      is_array,
      is_writable,
    })
  }
}

fn Layout.locate_loop(self, found: bytecode.Loop) -> Loop {
  kept = found.kept.map(slot => @slots[slot])
  Loop {
    start: @label_positions[Int(found.start)],
    top: @label_positions[Int(found.top)],
    end: @label_positions[Int(found.end)],
    kept_registers: kept.filter_map(local => local.register),
    kept_words: kept
      .filter(local => local.register is none)
      .map(local => (local.given().offset, @size_of(local))),
  }
}

fn Layout.finish(take self) -> (Instance, List<Callee>) {
  for edit instruction in @instance.code {
    instruction.edit_target((edit target) => { target = @label_positions[target] })
  }

  fuse(edit @instance.code)
  largest = @slots.map(slot => Int(@size_of(slot))).max() else 0
  @instance.weight = @instance.code.size * (1 + largest / 16)
  (@instance, @callees)
}
