// The instructions that the interpreter runs. Types are gone by this point, and all that's left of
// them is sizes and offsets.

// The word at `bases[base] + offset`. A frame has a few base addresses. The first is that of its
// own words, and the others are those of its arguments and of the array items that it's using. So
// an instruction works on any field where it lies, and addresses are never mixed in with data.
pub data Operand { base: u32, offset: u32 }

pub const frame_base: u32 = 0
pub const stack_top: u32 = 1  // Where the frame of a function that it calls will start.
pub const first_reference: u32 = 2

// A run of items that are `stride` words apart.
pub data Run { first: Operand, length: Operand, stride: u32 }

// A jump to `target` that's taken if the test's answer is `when`.
pub data Branch { left: Operand, right: Operand, when: Bool, target: u32 }

pub data Unary { to: Operand, from: Operand }

pub data Binary { to: Operand, left: Operand, right: Operand }

// Calls an instance, and passes it the addresses of a range of the caller's `arguments`.
pub data Call { callee: u32, first_argument: u32, end_argument: u32 }

pub type FloatFunction = negate | abs | floor | sqrt | sin | cos | exp | ln

pub type Instruction =
  | constant(to: Operand, word: Int)
  | copy_word(Unary)
  | copy(Unary, size: u32)
  | zero(to: Operand, size: u32)
  | swap(Operand, Operand, size: u32)
  | point(base: u32, address: Size)
  // Points a base at one item of a run.
  | item(base: u32, Run, index: Operand)
  // Points a base at the first of some items, and stores how many there are in the frame.
  | slice(base: u32, length_offset: u32, Run, start: Operand, end: Operand)
  | copy_items(to: Run, from: Run)
  | push_array(Run)
  | copy_base(to: u32, from: u32)
  | add_int(Binary)
  | subtract_int(Binary)
  | multiply_int(Binary)
  | divide_int(Binary)
  | remainder_int(Binary)
  | negate_int(Unary)
  | add_float(Binary)
  | subtract_float(Binary)
  | multiply_float(Binary)
  | divide_float(Binary)
  | float_function(FloatFunction, Unary)
  | to_float(Unary)
  | to_int(Unary)
  // These work on rows of `size` Floats. Two rows are either in the same place or apart, but a
  // factor, or the product that's being worked out, may be inside one.
  | add_floats(Binary, size: u32)
  | subtract_floats(Binary, size: u32)
  | multiply_floats(Binary, size: u32)
  | divide_floats(Binary, size: u32)
  | negate_floats(Unary, size: u32)
  | scale_floats(Binary, size: u32)
  // Stores `left + right * factor`, which rounds twice, just as the two instructions would.
  | add_scaled_floats(Binary, factor: Operand, size: u32)
  | dot_floats(Binary, size: u32)
  | jump(target: u32)
  | test(Operand, when: Bool, target: u32)
  | less_int(Branch)
  | equal_int(Branch)
  | less_float(Branch)
  | at_most_float(Branch)
  | equal_float(Branch)
  // The end of a counted loop. It adds 1 to the counter, and jumps if that's still below the end.
  | count_up(counter: Operand, end: Operand, target: u32)
  | check_apart(Run, Run, positions: (u32, u32))
  | call(Call)
  | return

// A function as it's laid out for one list of descriptors.
pub data Instance {
  code: List<Instruction> = [],
  arguments: List<Operand> = [],
  frame_size: u32 = 0,
  base_count: u32 = 0,
}

pub fn Instance.is_laid_out(self) -> Bool { not @code.is_empty() }
