// Turns the nodes that are wanted from a graph into steps, and gives each a column.

import ./columns { Action, Moving, Program, Step }
import ./graph { FloatOperator, Graph, Home, NodeId }
import ./linear { Linear, Term }
import ./motion { Motion }
import ./trace { Unsuitable }
import ./transfer { LaneCount, blocks_of, row_size }

// Every part of a loop and every helper has its own columns, and this many take 128 KB.
const max_columns = 256

pub data Column { number: u32, is_float: Bool }

// A node that `is_fixed` is the same in every pass.
data Task { action: Action, inputs: List<NodeId> = [], is_fixed: Bool }

// For a node that's read from memory, the node that an earlier pass stores there, and how many
// passes earlier that is.
pub type Delays = Map<NodeId, (NodeId, LaneCount)>

type Scheduler {
  graph: read Graph,
  motion: read Motion,
  delays: read Delays,
  anchors: List<List<Term>>,
  // Each task comes after its inputs.
  tasks: Map<NodeId, Task> = Map(),
  readers: Map<NodeId, Int> = Map(),
}

// Returns the program, and the column where it leaves each of the wanted nodes.
pub fn schedule(
  graph: Graph,
  motion: Motion,
  delays: Delays,
  wanted: [NodeId],
  edit anchors: List<List<Term>>,
) -> (Program, Map<NodeId, Column>) fails Unsuitable {
  var scheduler = Scheduler { graph, motion, delays, anchors }
  for id in wanted { scheduler.visit(id) }
  scheduler.merge_products()
  anchors = copy scheduler.anchors
  (program, columns) = scheduler.assign_columns()
  if program.word_columns + program.float_columns > max_columns { fail Unsuitable {} }
  (program, columns)
}

// Adds the tasks that a node needs, depth first, so that few columns are in use at once.
fn Scheduler.visit(edit self, wanted: NodeId) fails Unsuitable {
  var pending: List<(NodeId, Task?)> = [(wanted, none)]

  // allow(may-not-terminate): each node's inputs are only added once.
  while pending.pop() is some((id, started)) {
    if started is some(task) {
      is_fixed = task.is_fixed and task.inputs.all(input => @tasks[input].is_fixed)
      @tasks[id] = Task { ..task, is_fixed }
      continue
    }

    @readers.increment(id)
    if @tasks.has(id) { continue }

    // It needs its own value from an earlier pass, so each pass would have to wait for another.
    if @readers[id] > 1 { fail Unsuitable {} }
    task = @task_for(id)
    pending.push((id, task))
    for input in reverse task.inputs { pending.push((input, none)) }
  }
}

fn Scheduler.task_for(edit self, id: NodeId) -> Task fails Unsuitable {
  graph = @graph
  node = graph.node(id)
  action: Action = match node {
    :constant(word) => :fill(word)
    :initial(:register(register)) if not @motion.written.has(:register(register)) =>
      :fill_from(register)
    :initial(:register(register)) =>
      return @moving(Linear.of_register(register), sum => :count(sum))
    :int(_, _, _) if graph.linear(id) is some(linear) => return @moving(linear, sum => :count(sum))
    :within(range) =>
      return @moving(Linear { terms: range.terms }, sum => :within(sum, range.low, range.high))
    :initial(:memory(address)) => return @load(id, address)
    :as_float(word) if graph.node(word) is :initial(:memory(address)) => return @load(id, address)
    :as_float(_) => :as_float
    :as_word(_) => :as_word
    :int(operator, _, _) => :int(operator)
    :float(operator, _, _) => float_action(operator)
    :function(function, _) => :function(function)
    :to_float(_) => :to_float
    :to_int(_) => :to_int
    :order(_, for_nan) => :order(for_nan)
    :compare(comparison, _, _) => :compare(comparison)
    :choose_word(_, _, _) => :choose_word
    :choose_float(_, _, _) => :choose_float
  }

  Task { action, inputs: node.inputs(), is_fixed: true }
}

table float_action(operator: FloatOperator) -> Action {
  :add      => :add
  :subtract => :subtract
  :multiply => :multiply
  :divide   => :divide
}

fn Scheduler.moving(edit self, sum: Linear, action: fn(Moving) -> Action) -> Task fails Unsuitable {
  moving = @motion.follow(sum, edit @anchors)
  Task { action: action(moving), is_fixed: moving.step == 0 }
}

fn Scheduler.load(edit self, id: NodeId, address: Linear) -> Task fails Unsuitable {
  (from, is_float) = (@motion.follow(address, edit @anchors), @graph.node(id).is_float())
  if @delays.get(id) is some((stored, lag)) {
    action: Action = if is_float { :delay_floats(from, lag) } else { :delay_words(from, lag) }
    return Task { action, inputs: [stored], is_fixed: false }
  }

  // Each pass would have to wait for the one before it.
  if from.step == 0 and @motion.written.has(Home.memory(address)) { fail Unsuitable {} }
  Task {
    action: if is_float { :gather_floats(from) } else { :gather_words(from) },
    is_fixed: from.step == 0,
  }
}

// A product that's only added to something needn't be stored first.
fn Scheduler.merge_products(edit self) {
  for at in 0..@tasks.size {
    Task { action, inputs, is_fixed } = copy @tasks.value_at(at)
    [a, b] = inputs else continue
    (merged, operands, products): (Action, List<NodeId>, List<NodeId>) = match (
      action,
      @factors(a),
      @factors(b),
    ) {
      (:add, some(left), some(right)) => (:add_products, left + right, [a, b])
      (:add, some(left), none) => (:add_product, [b] + left, [a])
      (:add, none, some(right)) => (:add_product, [a] + right, [b])
      (:subtract, _, some(right)) => (:subtract_product, [a] + right, [b])
      else => continue
    }

    @tasks.value_at(at) = Task { action: merged, inputs: operands, is_fixed }
    for product in products { @readers[product] = 0 }
  }
}

fn Scheduler.factors(self, id: NodeId) -> List<NodeId>? {
  task = @tasks[id]
  if task.action == :multiply and @readers[id] == 1 and not task.is_fixed {
    task.inputs
  } else {
    none
  }
}

fn Scheduler.gather_blocks(self, edit program: Program, edit columns: Map<NodeId, Column>) {
  gathers = @tasks.filter_map((id, task) => {
    if task.action is :gather_floats(from) and from.step.abs() > 1 {
      some((id, from))
    } else {
      none
    }
  })

  for _, stream in gathers.group_by(((_, from)) => from.anchor) {
    for block in blocks_of(stream.map(((_, from)) => from.offset)) {
      (first, to) = (stream[block[0]].1, program.float_columns)
      program.steps.push(Step { action: :gather_block(first), to, inputs: [0; 4] })
      program.float_columns += row_size
      for (id, from) in block.map(at => stream[at]) {
        columns[id] = Column { number: to + u32(from.offset - first.offset), is_float: true }
      }
    }
  }
}

// A column is used again after its last reader, so that they all stay in the fastest cache.
fn Scheduler.assign_columns(take self) -> (Program, Map<NodeId, Column>) {
  var program = Program {}, columns = Map<NodeId, Column>(), spare = List<Column>()
  @gather_blocks(edit program, edit columns)
  for id, task in @tasks {
    if @readers[id] == 0 or columns.has(id) { continue }
    is_float = @graph.node(id).is_float()
    column = if not task.is_fixed
        and spare.find_last_where(each => each.is_float == is_float) is some(at) {
      spare.remove(at)
    } else {
      edit count = if is_float { program.float_columns } else { program.word_columns }
      count += 1
      Column { number: count - 1, is_float }
    }

    columns[id] = column
    var step = Step { action: task.action, to: column.number, inputs: [0; 4] }
    for at, input in task.inputs {
      step.inputs[at] = columns[input].number
      @readers[input] -= 1
      if @readers[input] == 0 and not @tasks[input].is_fixed { spare.push(columns[input]) }
    }

    if task.is_fixed { program.setup.push(step) } else { program.steps.push(step) }
  }

  (program, columns)
}
