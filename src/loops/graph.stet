// What one pass of a loop computes, in terms of the registers and words that it starts with.

import ../instructions { FloatFunction, Register }
import ./linear { Linear, Within, unbounded }

// A node's inputs always have smaller ids than it does.
pub type NodeId = Size

pub type IntOperator = add | subtract | multiply | divide | remainder
pub type FloatOperator = add | subtract | multiply | divide
pub type Comparison = less_int | equal_int | less_float | at_most_float | equal_float

// Somewhere that a word is kept.
pub type Home = register(Register) | memory(address: Linear)

// A node is either a Float or a word, which is an Int, a Bool or something that's only copied.
pub type Node =
  | constant(Int)
  | initial(Home)
  | as_float(NodeId)
  | as_word(NodeId)
  | int(IntOperator, NodeId, NodeId)
  | float(FloatOperator, NodeId, NodeId)
  | function(FloatFunction, NodeId)
  | to_float(NodeId)
  | to_int(NodeId)
  // An Int that's in the same order among others as a Float is.
  | order(NodeId, for_nan: Int)
  | compare(Comparison, NodeId, NodeId)
  | within(Within)
  | choose_word(condition: NodeId, NodeId, NodeId)
  | choose_float(condition: NodeId, NodeId, NodeId)

pub fn Node.is_float(self) -> Bool {
  self is :as_float(_) | :float(_, _, _) | :function(_, _) | :to_float(_) | :choose_float(_, _, _)
}

pub fn Node.inputs(self) -> List<NodeId> {
  match self {
    :constant(_) | :initial(_) | :within(_) => []
    :as_float(a) | :as_word(a) | :function(_, a) | :to_float(a) | :to_int(a) | :order(a, _) => [a]
    :int(_, a, b) | :float(_, a, b) | :compare(_, a, b) => [a, b]
    :choose_word(condition, a, b) | :choose_float(condition, a, b) => [condition, a, b]
  }
}

// No node is made twice, so work that a pass repeats is only done once.
pub type Graph { sums: Map<Node, Linear?> = Map() }

pub fn Graph.new() -> Graph { Graph {} }

pub fn Graph.size(self) -> Size { @sums.size }

pub fn Graph.node(self, id: NodeId) -> read Node { @sums.key_at(id) }

pub fn Graph.linear(self, id: NodeId) -> Linear? { @sums.value_at(id) }

pub fn Graph.known(self, id: NodeId) -> Int? {
  if @node(id) is :constant(word) { word } else { none }
}

pub fn Graph.add(edit self, node: Node) -> NodeId {
  sum = @linear_form(node)
  @sums.position_or_insert(node, sum)
}

fn Graph.linear_form(self, node: Node) -> Linear? {
  match node {
    :constant(word) => Linear.of_constant(word)
    :initial(:register(register)) => Linear.of_register(register)
    :int(:add, a, b) => (try @linear(a)).add_scaled(try @linear(b), 1)
    :int(:subtract, a, b) => (try @linear(a)).add_scaled(try @linear(b), -1)
    :int(:multiply, a, b) if @known(a) is some(scale) => Linear {}.add_scaled(try @linear(b), scale)
    :int(:multiply, a, b) => Linear {}.add_scaled(try @linear(a), try @known(b))
    else => none
  }
}

pub fn Graph.constant(edit self, word: Int) -> NodeId { @add(:constant(word)) }

pub fn Graph.as_float(edit self, id: NodeId) -> NodeId {
  if @node(id).is_float() { id } else { @add(:as_float(id)) }
}

pub fn Graph.as_word(edit self, id: NodeId) -> NodeId {
  if @node(id).is_float() { @add(:as_word(id)) } else { id }
}

pub fn Graph.float(edit self, operator: FloatOperator, a: NodeId, b: NodeId) -> NodeId {
  @add(:float(operator, @as_float(a), @as_float(b)))
}

pub fn Graph.within(edit self, sum: Linear, low: Int, high: Int) -> NodeId {
  if sum.as_constant() is some(value) { return @constant(Int(low <= value <= high)) }
  @add(:within(Within.of(sum, low, high)))
}

pub fn Graph.compare(edit self, comparison: Comparison, a: NodeId, b: NodeId) -> NodeId {
  if comparison is not (:less_int | :equal_int) {
    return @add(:compare(comparison, @as_float(a), @as_float(b)))
  }

  difference = @linear_form(:int(:subtract, a, b)) else return @add(:compare(comparison, a, b))
  if comparison == :less_int {
    @within(difference, -unbounded, -1)
  } else {
    @within(difference, 0, 0)
  }
}

pub fn Graph.choose(edit self, condition: NodeId, then: NodeId, otherwise: NodeId) -> NodeId {
  if then == otherwise {
    then
  } else if @node(then).is_float() or @node(otherwise).is_float() {
    @add(:choose_float(condition, @as_float(then), @as_float(otherwise)))
  } else {
    @add(:choose_word(condition, then, otherwise))
  }
}
