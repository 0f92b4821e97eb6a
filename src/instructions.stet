// The instructions that the interpreter runs. Types are gone by this point, and all that's left of
// them is sizes and offsets.

import ./loops/watch { LoopState, Watch }

// A call has registers as well as a frame. They hold its lone Ints, Floats and Bools, and the
// addresses of its other arguments and of the array items that it's using.
// An instruction can only name the first 256, which are always on the stack, so that using
// one needs no test. Any others are moved through the scratch registers.
pub type Register = u8
pub type AnyRegister = u32

pub const near_registers = 256
pub const frame_base: Register = 0
pub const stack_top: Register = 1  // Where the frame of a function that it calls will start.
pub const first_constant: Register = 2
pub const first_scratch: Register = 8

// A function's result, or the address to build it at, is its first argument.
pub const first_argument: Register = 16

// A script's arguments are the address for its result, and then the lengths of its resized arrays.
pub const first_length: Int = first_argument + 1

// The word at `registers[base] + offset`. So an instruction works on any field where it lies.
pub data Address { base: Register, offset: u32 = 0 }

// A run of items that are `stride` words apart.
pub data Run { first: Address, length: Register, stride: u32 }

// Finds the address of one item of a run.
pub data Item { run: Run, to: Register, index: Register }

// A jump to `target` that depends on how two registers compare.
pub data Branch { left: Register, right: Register, target: u32 }

pub data Unary { to: Register, from: Register }

pub data Binary { to: Register, left: Register, right: Register }

// A row of `size` words, and one that's made from it.
pub data Row { to: Address, from: Address, size: u32 }

// Rows of `size` Floats. Any two are either in the same place or apart.
pub data Rows { to: Address, left: Address, right: Address, size: u32 }

// The caller's `registers[base] + offset`, which is an address or else a scalar.
pub data Given { base: AnyRegister, offset: u32 = 0 }

// Calls an instance, and gives it a range of the caller's `arguments`. When it returns, its
// `first_argument` is copied to `result`.
pub data Call { callee: u32, first_argument: u32, end_argument: u32, result: AnyRegister }

// The caller's register for an array's length, and the argument that has it during a call.
pub data LentLength { register: AnyRegister, argument: u32 }

pub type FloatFunction = negate | abs | floor | sqrt | sin | cos | exp | ln

pub inline fn FloatFunction.apply(self, number: F64) -> F64 {
  match self {
    :negate => -number
    :abs => number.abs()
    :floor => number.floor()
    :sqrt => number.sqrt()
    :sin => number.sin_full_range()
    :cos => number.cos_full_range()
    :exp => number.exp()
    :ln => number.ln()
  }
}

pub type Instruction =
  | constant(to: Register, word: Int)
  | move(Unary)
  | move_far(to: AnyRegister, from: AnyRegister)
  | load(to: Register, from: Address)
  | store(to: Address, from: Register)
  | copy(Row)
  | zero(to: Address, size: u32)
  | swap(Row)
  | item(Item)
  // Finds the address of the first of some items, and how many there are.
  | slice(to: Register, length: Register, Run, start: Register, end: Register)
  | copy_items(to: Run, from: Run)
  | push_array(to: Register, length: Register, room: Register, stride: u32)
  // These four change the register that has the run's length.
  | add_item(to: Register, Run, room: Register)
  | insert(Run, room: Register, index: Register, from: Run)
  | remove_item(Run, index: Register)
  | set_length(Run, room: Register, length: Register)
  | add_int(Binary)
  | subtract_int(Binary)
  | multiply_int(Binary)
  | divide_int(Binary)
  | remainder_int(Binary)
  | negate_int(Unary)
  | add_float(Binary)
  | subtract_float(Binary)
  | multiply_float(Binary)
  | divide_float(Binary)
  | float_function(FloatFunction, Unary)
  | to_float(Unary)
  | to_int(Unary)
  | add_floats(Rows)
  | subtract_floats(Rows)
  | multiply_floats(Rows)
  | divide_floats(Rows)
  | negate_floats(Row)
  | scale_floats(Row, factor: Register)
  // Stores `left + right * factor`, which rounds twice, just as the two instructions would.
  | add_scaled_floats(Rows, factor: Register)
  | dot_floats(to: Register, left: Address, right: Address, size: u32)
  | jump(target: u32)
  | test(Register, when: Bool, target: u32)
  | less_int(Branch)
  | at_most_int(Branch)
  | equal_int(Branch)
  | unequal_int(Branch)
  // These jump if the test's answer is `when`.
  | less_float(Branch, when: Bool)
  | at_most_float(Branch, when: Bool)
  | equal_float(Branch, when: Bool)
  // Comes just before the top of a loop, and has its position in the instance's `loops`. The
  // loop's plan is tried at once if `end` is well above `counter`.
  | enter_loop(number: u32, counter: Register, end: Register)
  // The end of a while loop's body, which jumps to the top.
  | repeat(target: u32)
  // The end of a counted loop. It adds 1 to `left`, and jumps if that's still below `right`.
  | count_up(Branch)
  // Says that the code just before it took about this many nanoseconds. It's only in long stretches
  // with no loop, whose time a count of passes would miss.
  | count_time(Int)
  | check_apart(Run, Run, positions: (u32, u32))
  | refuse_call(positions: (u32, u32))
  | call(Call)
  // One of these comes straight after a call for each of its resizable arguments.
  | take_length(LentLength)
  | return
  // Each of these does the work of two or three instructions in a row.
  | two_moves(Unary, Unary)
  | two_loads(Register, Address, Register, Address)
  | two_items(Item, Item)
  | load_item(Item, to: Register, offset: u32)
  | copy_item(to: Item, from: Item)

// Lets `change` edit the target of an instruction that may jump.
pub fn Instruction.edit_target(edit self, change: fn(edit u32)) {
  match edit self {
    :jump(target) | :repeat(target) | :test(_, _, target) => change(edit target)
    :less_int(on) | :at_most_int(on) | :equal_int(on) | :unequal_int(on) | :count_up(on) =>
      change(edit on.target)
    :less_float(on, _) | :at_most_float(on, _) | :equal_float(on, _) => change(edit on.target)
    else => {}
  }
}

// A loop's code is from `start` to just before `end`, and each pass begins at `top`.
pub data Loop {
  start: u32,
  top: u32,
  end: u32,
  // The locals that it changes, and that last longer than one pass. Those in the frame are given by
  // their offsets and sizes. It writes all its other locals before it reads them.
  kept_registers: List<AnyRegister>,
  kept_words: List<(u32, u32)>,
  state: LoopState = :watched(Watch.new()),
}

// An argument that's an address. An array's length is the argument after it.
pub data Reference { argument: u32, stride: u32, is_array: Bool, is_writable: Bool }

// A function as it's laid out for one list of descriptors.
pub data Instance {
  code: List<Instruction> = [],
  // What it gives to the functions that it calls.
  arguments: List<Given> = [],
  loops: List<Loop> = [],
  argument_count: u32 = 0,
  references: List<Reference> = [],
  // Its writable arrays, for as long as its calls seem worth making ahead of their turn.
  arrays: List<Reference> = [],
  // Roughly the most work that its code does without a call or a second pass of a loop.
  weight: Size = 0,
  constants: List<(AnyRegister, Int)> = [],
  // A call starts with these registers, which have its first few constants. The code sets the rest.
  first_registers: [Int; 8] = [0; 8],
  frame_size: u32 = 0,
  register_count: u32 = first_argument,
}

pub fn Instance.is_laid_out(self) -> Bool { not @code.is_empty() }

pub inline fn Instance.window_size(self) -> Size { max(Int(@register_count), near_registers) }
