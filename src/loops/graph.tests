import ./linear { value_of }

data Piece { register: Bool, factor: i8, is_subtracted: Bool }

// Returns the node for a sum of pieces, and what it comes to with these registers.
fn add_up(edit graph: Graph, pieces: [Piece], start: Int, registers: [Int]) -> (NodeId, Int) {
  var node = graph.constant(start), value = start
  for piece in pieces {
    register = graph.add(:initial(:register(u8(Int(piece.register)))))
    product = graph.add(:int(:multiply, register, graph.constant(piece.factor)))
    node = graph.add(:int(if piece.is_subtracted { :subtract } else { :add }, node, product))
    value += registers[Int(piece.register)] * piece.factor
      * (if piece.is_subtracted { -1 } else { 1 })
  }

  (node, value)
}

test "a comparison of two sums becomes a range that gives the same answer" (
  left: List<Piece>,
  right: List<Piece>,
  start: i8,
  values: [i8; 2],
) {
  var graph = Graph.new()
  registers = values.map(value => Int(value))
  (a, a_value) = add_up(edit graph, left, start, registers)
  (b, b_value) = add_up(edit graph, right, 0, registers)
  (comparison, wanted) =
    each<(Comparison, Bool)>((:less_int, a_value < b_value), (:equal_int, a_value == b_value))
  answer = graph.compare(comparison, a, b)
  if graph.node(answer) is :within(range) {
    expect (range.low <= value_of(range.terms, registers) <= range.high) == wanted
  } else {
    expect graph.known(answer) == Int(wanted)
  }
}

test "a sum that could overflow isn't linear" {
  var graph = Graph.new()
  (register, large) =
    (graph.add(:initial(:register(0))), graph.constant(each(Int.min_value(), 1 << 41)))
  node = graph.add(:int(each(IntOperator.add, IntOperator.multiply), register, large))
  expect graph.linear(node) is none
}
