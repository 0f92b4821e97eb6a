// Follows each way through one pass of a loop, into the functions that it calls, with nodes in
// place of numbers. Calls, copies and temporaries disappear, and leave just the pass's real work.

import ../instructions {
  Address, Binary, Branch, Call, Instance, Instruction, Loop, Register, Row, Rows, Run,
  first_argument, frame_base, stack_top,
}
import ../stack { StackSpace }
import ./gate { are_bounded, are_met }
import ./graph { Comparison, FloatOperator, Graph, Home, IntOperator, NodeId }
import ./linear { Linear, Term, Within, is_between, unbounded }
import ./prices { time_of }

// A loop that's larger than this isn't worth the time to trace, and is left to the interpreter.
const max_work = 10_000
const max_forks = 64
const copies_per_step = 4  // Copying this many of a path's steps counts as tracing one.

// One way to get from the top of the loop to its top again.
pub data Path {
  // The branches that it takes, in order. Two paths have the same ones until they part.
  conditions: List<Condition> = [],
  // The tests of its indexes and arguments, each with the answer that lets it go on.
  bounds: Set<(Within, Bool)> = Set(),
  // The arithmetic that could fault, which has to be tried even if its answer isn't used.
  checked: Set<NodeId> = Set(),
  reads: Set<Linear> = Set(),
  writes: Map<Home, NodeId> = Map(),
  // The words of temporaries that it writes. No later code reads them, so they aren't in `writes`.
  scribbles: List<Linear> = [],
  // The work of tracing it, including what it shares with other paths.
  work: Int = 0,
  // Roughly the nanoseconds that the interpreter takes over it.
  time: Int = 0,
  // A segment is a pass of an inner loop, or a long stretch of code. Each makes a plan larger.
  segment_count: Int = 0,
}

pub data Condition { node: NodeId, holds: Bool }

// It leaves out the paths that end the loop, fault, resize an array, or call a function that isn't
// laid out yet. `needed` is what a pass's calls need.
pub data Trace { graph: Graph, paths: List<Path>, needed: StackSpace }

// The loop does something that only the interpreter can.
pub data Unsuitable {}

// A path has more segments than it's worth tracing yet.
pub data TooSoon {}

// A call that's in progress. Its frame ends `frame_end` words above the loop's `stack_top`.
data Frame {
  instance: u32,
  next: u32,
  result: u32 = 0,
  frame_end: Int = 0,
  registers: Map<u32, NodeId>,
}

type Tracer {
  instances: [Instance],
  traced: read Loop,
  max_segments: Int,
  graph: Graph = Graph.new(),
  needed: StackSpace = StackSpace {},
  work: Int = 0,
  forks: Int = 0,
  path: Path = Path {},
  frames: List<Frame> = [],
  // The other sides of the branches that have been passed.
  pending: List<(Path, List<Frame>)> = [],
}

// It takes the `assumed` registers for constants, so the loop mustn't change them but by a resize.
pub fn trace_loop(
  instances: [Instance],
  instance: u32,
  traced: Loop,
  assumed: [(Register, Int)] = [],
  max_segments: Int = max_work,
) -> Trace fails Unsuitable | TooSoon {
  var tracer = Tracer { instances, traced, max_segments }, paths = List<Path>()
  var registers = tracer.constants(instance)
  for (register, word) in assumed { registers[register] = tracer.graph.constant(word) }
  tracer.pending.push((Path {}, [Frame { instance, next: traced.top, registers }]))

  // allow(may-not-terminate): there are at most `max_forks` more.
  while tracer.pending.pop() is some((path, frames)) {
    (tracer.path, tracer.frames) = (path, frames)
    if tracer.reaches_top() { paths.push(tracer.finished_path()) }
  }

  if paths.is_empty() { fail Unsuitable {} }
  Trace { graph: tracer.graph, paths, needed: tracer.needed }
}

fn Tracer.constants(edit self, instance: u32) -> Map<u32, NodeId> fails Unsuitable {
  instances = @instances
  @spend(instances[instance].constants.size)
  Map.of(instances[instance].constants, ((register, word)) => (register, @graph.constant(word)))
}

fn Tracer.spend(edit self, work: Int) fails Unsuitable {
  @work += work
  @path.work += work
  if @work > max_work { fail Unsuitable {} }
}

fn Tracer.frame(self) -> edit Frame { @frames[@frames.size - 1] }

fn Tracer.reaches_top(edit self) -> Bool fails Unsuitable | TooSoon {
  instances = @instances

  // allow(may-not-terminate): `spend` fails after `max_work` steps.
  loop {
    @spend(1)
    (next, is_own_frame) = (@frame().next, @frames.size == 1)
    if is_own_frame and not @traced.start <= next < @traced.end { return false }
    instruction = instances[@frame().instance].code[next]
    @frame().next += 1
    @path.time += time_of(instruction)
    match instruction {
      :repeat(target) if is_own_frame and target == @traced.top => return true
      :count_up(on) if is_own_frame and on.target == @traced.top => {
        node = @count_up(on)
        @path.conditions.push(Condition { node, holds: true })
        return true
      }
      :return if is_own_frame => return false
      :call(call) if not instances[call.callee].is_laid_out() => return false
      :add_item(_, _, _)
        | :insert(_, _, _, _)
        | :remove_item(_, _)
        | :set_length(_, _, _)
        | :refuse_call(_) => return false
      else => @follow(instruction)
    }

    if instruction is :count_up(_) | :count_time(_) { @path.segment_count += 1 }
    if @path.segment_count > @max_segments { fail TooSoon {} }
  }
}

fn Tracer.finished_path(self) -> Path {
  var path = Path { ..@path, writes: Map() }
  for register, value in @frame().registers {
    if @traced.kept_registers.has(register) { path.writes[:register(u8(register))] = value }
  }

  for home, value in @path.writes {
    if home is :memory(address) and @is_temporary(address) {
      path.scribbles.push(address)
    } else {
      path.writes[home] = value
    }
  }

  path
}

fn Tracer.is_temporary(self, address: Linear) -> Bool {
  [Term { register, factor: 1 }] = address.terms else return false
  is_kept = @traced.kept_words.any(((offset, size)) => 0 <= address.constant - offset < size)
  register == stack_top or (register == frame_base and not is_kept)
}

// A fused instruction is followed as its first part, since the other parts come next.
fn Tracer.follow(edit self, instruction: Instruction) fails Unsuitable {
  match instruction {
    :constant(to, word) => @set(to, @graph.constant(word))
    :move(on) | :two_moves(on, _) => @set(on.to, @get(on.from))
    :load(to, from) | :two_loads(to, from, _, _) => @set(to, @load(from, 1)[0])
    :store(to, from) => @store(to, [@get(from)])
    :copy(on) => @on_row(on, (edit _, word) => word)
    :zero(to, size) => {
      @spend(size)
      @store(to, List.filled(size, @graph.constant(0)))
    }
    :swap(on) => {
      (first, second) = (@load(on.to, on.size), @load(on.from, on.size))
      @store(on.to, second)
      @store(on.from, first)
    }
    :item(on) | :two_items(on, _) | :load_item(on, _, _) | :copy_item(on, _) =>
      @set(on.to, @item(on.run, @get(on.index)))
    :add_int(on) => @on_ints(:add, on)
    :subtract_int(on) => @on_ints(:subtract, on)
    :multiply_int(on) => @on_ints(:multiply, on)
    :divide_int(on) => @on_ints(:divide, on)
    :remainder_int(on) => @on_ints(:remainder, on)
    :negate_int(on) =>
      @set_checked(on.to, @graph.add(:int(:subtract, @graph.constant(0), @get(on.from))))
    :add_float(on) => @on_floats(:add, on)
    :subtract_float(on) => @on_floats(:subtract, on)
    :multiply_float(on) => @on_floats(:multiply, on)
    :divide_float(on) => @on_floats(:divide, on)
    :float_function(function, on) =>
      @set(on.to, @graph.add(:function(function, @get_float(on.from))))
    :to_float(on) => @set(on.to, @graph.add(:to_float(@get(on.from))))
    :to_int(on) => @set_checked(on.to, @graph.add(:to_int(@get_float(on.from))))
    :add_floats(on) => @on_rows(on, (edit graph, a, b) => graph.float(:add, a, b))
    :subtract_floats(on) => @on_rows(on, (edit graph, a, b) => graph.float(:subtract, a, b))
    :multiply_floats(on) => @on_rows(on, (edit graph, a, b) => graph.float(:multiply, a, b))
    :divide_floats(on) => @on_rows(on, (edit graph, a, b) => graph.float(:divide, a, b))
    :negate_floats(on) =>
      @on_row(on, (edit graph, a) => graph.add(:function(:negate, graph.as_float(a))))
    :scale_floats(on, by) => {
      factor = @get(by)
      @on_row(on, (edit graph, a) => graph.float(:multiply, a, factor))
    }
    :add_scaled_floats(on, by) => {
      factor = @get(by)
      @on_rows(on, (edit graph, a, b) => graph.float(:add, a, graph.float(:multiply, b, factor)))
    }
    :dot_floats(to, left, right, size) => @set(to, @dot(@load(left, size), @load(right, size)))
    :jump(target) => @frame().next = target
    :test(condition, when, target) =>
      @branch(@graph.compare(:equal_int, @get(condition), @graph.constant(0)), not when, target)
    :less_int(on) => @branch(@compare(:less_int, on.left, on.right), true, on.target)
    :at_most_int(on) => @branch(@compare(:less_int, on.right, on.left), false, on.target)
    :equal_int(on) => @branch(@compare(:equal_int, on.left, on.right), true, on.target)
    :unequal_int(on) => @branch(@compare(:equal_int, on.left, on.right), false, on.target)
    :less_float(on, when) => @branch(@compare(:less_float, on.left, on.right), when, on.target)
    :at_most_float(on, when) =>
      @branch(@compare(:at_most_float, on.left, on.right), when, on.target)
    :equal_float(on, when) => @branch(@compare(:equal_float, on.left, on.right), when, on.target)

    // An inner loop is unrolled, so its count has to be known.
    :enter_loop(_, _, _) => {}
    :count_up(on) => {
      goes_on = @graph.known(@count_up(on)) else fail Unsuitable {}
      if goes_on == 1 { @frame().next = on.target }
    }
    :check_apart(first, second, _) => @check_apart(first, second)
    :call(call) => @enter(call)
    :return => {
      callee = @frames.pop() else panic("the loop's own return isn't followed")
      if callee.registers.get(first_argument) is some(result) { @set(callee.result, result) }
    }
    :count_time(_) => {}
    :take_length(_) => {}  // Nothing on this path has changed it.
    :add_item(_, _, _)
      | :insert(_, _, _, _)
      | :remove_item(_, _)
      | :set_length(_, _, _)
      | :refuse_call(_) => panic("a path ends at a resize or a refusal")
    :move_far(_, _)
      | :slice(_, _, _, _, _)
      | :copy_items(_, _)
      | :push_array(_, _, _, _)
      | :repeat(_) => fail Unsuitable {}
  }
}

fn Tracer.get(edit self, register: u32) -> NodeId fails Unsuitable {
  if @frame().registers.get(register) is some(value) { return value }
  @graph.add(:initial(:register(u8.of(register) else fail Unsuitable {})))
}

fn Tracer.get_float(edit self, register: u32) -> NodeId fails Unsuitable {
  @graph.as_float(@get(register))
}

fn Tracer.set(edit self, register: u32, value: NodeId) fails Unsuitable {
  if u8.of(register) is none { fail Unsuitable {} }
  @frame().registers[register] = value
}

fn Tracer.set_checked(edit self, register: u32, value: NodeId) fails Unsuitable {
  @path.checked.add(value)
  @set(register, value)
}

fn Tracer.offset(edit self, base: NodeId, offset: Int) -> NodeId {
  if offset == 0 { base } else { @graph.add(:int(:add, base, @graph.constant(offset))) }
}

fn Tracer.locate(edit self, address: Address) -> Linear fails Unsuitable {
  @graph.linear(@offset(@get(address.base), address.offset)) else fail Unsuitable {}
}

// Addresses with different terms are taken to be apart. Whoever uses the trace has to test that.
fn Tracer.load(edit self, from: Address, size: u32) -> List<NodeId> fails Unsuitable {
  @spend(size)
  start = @locate(from)
  List.filled_by(size, lane => {
    address = start.offset_by(lane)
    if @path.writes.get(:memory(address)) is some(value) { return value }
    @path.reads.add(address)
    @graph.add(:initial(:memory(address)))
  })
}

fn Tracer.store(edit self, to: Address, values: [NodeId]) fails Unsuitable {
  start = @locate(to)
  for lane, value in values { @path.writes[:memory(start.offset_by(lane))] = value }
}

fn Tracer.item(edit self, run: Run, index: NodeId) -> NodeId fails Unsuitable {
  position = @graph.linear(index) else fail Unsuitable {}
  length = @graph.linear(@get(run.length)) else fail Unsuitable {}
  @path.assume_in_range(position, length)
  distance = @graph.add(:int(:multiply, index, @graph.constant(run.stride)))
  @graph.add(:int(:add, @offset(@get(run.first.base), run.first.offset), distance))
}

fn Tracer.check_apart(edit self, first: Run, second: Run) fails Unsuitable {
  (first_size, second_size) = (@size_of(first), @size_of(second))
  if first_size == 0 or second_size == 0 { return }
  (start, other_start) = (@locate(first.first), @locate(second.first))
  @path.assume_apart(start, first_size, other_start, second_size)
}

fn Tracer.size_of(edit self, run: Run) -> Int fails Unsuitable {
  (@graph.known(@get(run.length)) else fail Unsuitable {}) * run.stride
}

fn Tracer.on_ints(edit self, operator: IntOperator, on: Binary) fails Unsuitable {
  @set_checked(on.to, @graph.add(:int(operator, @get(on.left), @get(on.right))))
}

fn Tracer.on_floats(edit self, operator: FloatOperator, on: Binary) fails Unsuitable {
  @set(on.to, @graph.float(operator, @get(on.left), @get(on.right)))
}

fn Tracer.on_row(edit self, on: Row, change: fn(edit Graph, NodeId) -> NodeId) fails Unsuitable {
  @store(on.to, @load(on.from, on.size).map(value => change(edit @graph, value)))
}

fn Tracer.on_rows(edit self, on: Rows, combine: fn(edit Graph, NodeId, NodeId) -> NodeId)
    fails Unsuitable {
  (left, right) = (@load(on.left, on.size), @load(on.right, on.size))
  @store(on.to, List.filled_by(on.size, lane => combine(edit @graph, left[lane], right[lane])))
}

fn Tracer.dot(edit self, left: [NodeId], right: [NodeId]) -> NodeId {
  var total = @graph.constant(0)
  for lane, a in left {
    product = @graph.float(:multiply, a, right[lane])

    // Adding a number to 0 only changes it if it's -0, which a square never is.
    total = if lane == 0 and a == right[lane] {
      product
    } else {
      @graph.float(:add, total, product)
    }
  }

  total
}

fn Tracer.compare(edit self, comparison: Comparison, left: u32, right: u32) -> NodeId
    fails Unsuitable {
  @graph.compare(comparison, @get(left), @get(right))
}

// Returns whether the loop goes on.
fn Tracer.count_up(edit self, on: Branch) -> NodeId fails Unsuitable {
  @set(on.left, @offset(@get(on.left), 1))
  @compare(:less_int, on.left, on.right)
}

// This stands in for the interpreter's test of an index.
fn Path.assume_in_range(edit self, index: Linear, length: Linear) fails Unsuitable {
  claim every registers: List<Int> {
    if succeeds and are_bounded(@bounds.keys(), registers) {
      are_met(@bounds.keys(), registers)
        == (are_met((old @bounds).keys(), registers)
          and 0 <= index.value(registers) < length.value(registers))
    }
  }

  @assume(index, 0, unbounded, true)
  @assume(index.add_scaled(length, -1) else fail Unsuitable {}, -unbounded, -1, true)
}

// This stands in for the interpreter's test of two arguments.
fn Path.assume_apart(edit self, start: Linear, size: Size, other: Linear, other_size: Size)
    fails Unsuitable {
  require size > 0, other_size > 0
  claim every registers: List<Int> {
    (ours, theirs) = (start.value(registers), other.value(registers))
    share_a_word = max(ours, theirs) < min(ours + size, theirs + other_size)
    if succeeds and are_bounded(@bounds.keys(), registers) {
      are_met(@bounds.keys(), registers)
        == (are_met((old @bounds).keys(), registers) and not share_a_word)
    }
  }

  @assume(start.add_scaled(other, -1) else fail Unsuitable {}, 1 - size, other_size - 1, false)
}

fn Path.assume(edit self, sum: Linear, low: Int, high: Int, is_within: Bool) fails Unsuitable {
  require low != unbounded, high != -unbounded, -unbounded <= sum.constant <= unbounded
  claim every registers: List<Int> {
    if succeeds and are_bounded(@bounds.keys(), registers) {
      are_bounded((old @bounds).keys(), registers)
        and are_met(@bounds.keys(), registers)
          == (are_met((old @bounds).keys(), registers)
            and is_between(sum.value(registers), low, high) == is_within)
    }
  }

  if sum.as_constant() is some(value) {
    if (low <= value <= high) != is_within { fail Unsuitable {} }
  } else {
    @bounds.add((Within.of(sum, low, high), is_within))
  }
}

fn Tracer.branch(edit self, node: NodeId, when: Bool, target: u32) fails Unsuitable {
  earlier = @path.conditions.first_where(each => each.node == node)?.holds
  if (@graph.known(node).map(word => word != 0) else earlier) is some(answer) {
    if answer == when { @frame().next = target }
    return
  }

  @forks += 1
  if @forks > max_forks { fail Unsuitable {} }

  // Each path has its own copy of all that came before, which a plan goes through again.
  @work += @path.work / copies_per_step
  var other = copy @path
  other.conditions.push(Condition { node, holds: not when })
  @pending.push((other, @frames))
  @path.conditions.push(Condition { node, holds: when })
  @frame().next = target
}

fn Tracer.enter(edit self, call: Call) fails Unsuitable {
  instances = @instances
  var registers = @constants(call.callee)
  for index, given in instances[@frame().instance].arguments[call.first_argument..call.end_argument] {
    registers[u32(first_argument + index)] = @offset(@get(given.base), given.offset)
  }

  frame_end = @frame().frame_end + instances[call.callee].frame_size
  registers[frame_base] = @offset(@graph.add(:initial(:register(stack_top))), @frame().frame_end)
  window = @frames.sum(frame => Int(instances[frame.instance].register_count))
  @needed = StackSpace {
    words: max(@needed.words, frame_end),
    depth: max(@needed.depth, @frames.size),
    registers: max(@needed.registers, window + instances[call.callee].window_size()),
  }

  @frames.push(Frame { instance: call.callee, next: 0, result: call.result, frame_end, registers })
}
