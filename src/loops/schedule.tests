import ../word { from_float }
import ./columns { Bank, View, max_anchors, set_starts }
import ./transfer { lanes }

// Register 0 starts at 0, and moves through memory two words at a time.
const by_pairs = Motion {
  counters: Map.of_pairs([(u8(0), 2)]),
  written: Set.of([Home.register(0)]),
}

fn part_of_pair(edit graph: Graph, offset: Int) -> NodeId {
  graph.add(:initial(:memory(Linear.of_register(0).offset_by(offset))))
}

// Returns a Float node's value for each pair, up to any that faults, and how many steps it took.
fn computed(graph: Graph, node: NodeId, memory: [Int]) -> (List<F64>, Int) {
  var anchors = List<List<Term>>(), bank = Bank {}, starts = [0; max_anchors]
  (program, columns) = schedule(graph, by_pairs, Map(), [node], edit anchors)
  bank.grow_for(program)
  set_starts(edit starts, anchors, [0])
  _ = bank.compute(program.setup, View { before: memory }, [0], starts, 0, lanes)
  count = bank.compute(program.steps, View { before: memory }, [0], starts, 0, memory.size / 2)
  (bank.floats[columns[node].number][..count], program.steps.size)
}

test "a product is merged with the sum that it's in, and a constant is only made once" {
  var graph = Graph.new()
  product = graph.float(:multiply, part_of_pair(edit graph, 1), graph.constant(from_float(0.1)))
  sum = graph.float(:subtract, part_of_pair(edit graph, 0), product)
  expect computed(graph, sum, [1.0, 3.0, 0.3, 3.0].map(from_float))
    == ([1.0 - 3.0 * 0.1, 0.3 - 3.0 * 0.1], 2)
}

test "the lanes stop before the first that would fault" {
  var graph = Graph.new()
  quotient = graph.add(:int(:divide, part_of_pair(edit graph, 0), part_of_pair(edit graph, 1)))
  node = graph.add(:to_float(quotient))
  expect computed(graph, node, [7, 2, -9, 3, 1, 0, 4, 2]).0 == [3.0, -3.0]
}
