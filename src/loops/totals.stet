// A total is a place that each pass only adds to. Its terms are worked out side by side, and then
// added in the script's order, so that Floats round just as they would have.

import ./graph { Graph, Home, NodeId }
import ./transfer { LaneCount, lanes }

// Returns the nodes that use what one of these homes had when the pass began.
pub fn users_of(graph: Graph, homes: Set<Home>) -> Set<NodeId> {
  var users = Set<NodeId>()
  for id in 0..graph.size() {
    node = graph.node(id)
    if (node is :initial(home) and homes.has(home)) or node.inputs().any(each => users.has(each)) {
      users.add(id)
    }
  }

  users
}

// Returns what's added to `start` to make `end`, in order, if that's all that is done to it. It
// also returns the sums along the way, which are among `carried`.
pub fn terms_of(
  edit graph: Graph,
  carried: Set<NodeId>,
  start: NodeId,
  end: NodeId,
) -> (List<NodeId>, List<NodeId>)? {
  var terms = List<NodeId>(), sums = List<NodeId>(), sum = end

  // allow(may-not-terminate): a node's inputs come before it.
  while sum != start and graph.node(sum) != :as_float(start) {
    sums.push(sum)
    (earlier, term) = match copy graph.node(sum) {
      :int(:add, a, b) | :float(:add, a, b) => if carried.has(a) { (a, b) } else { (b, a) }
      :int(:subtract, a, b) => (a, graph.add(:int(:subtract, graph.constant(0), b)))
      :float(:subtract, a, b) => (a, graph.add(:function(:negate, b)))
      else => return none
    }

    terms.push(term)
    sum = earlier
  }

  (terms.reversed(), sums)
}

pub fn add_floats(start: F64, columns: [[F64; lanes]], terms: [u32], count: LaneCount) -> F64 {
  var total = start
  if terms is [only] {
    for term in columns[only][..count] { total += term }
  } else {
    for lane in 0..count {
      for term in terms { total += columns[term][lane] }
    }
  }

  total
}

// Stops before a lane that would overflow. Returns the total, and how many lanes are in it.
pub fn add_ints(
  start: Int,
  columns: [[Int; lanes]],
  terms: [u32],
  count: LaneCount,
) -> (Int, LaneCount) {
  var total = start
  for lane in 0..count {
    before = total
    for term in terms {
      total = total.checked_add(columns[term][lane]) else return (before, lane)
    }
  }

  (total, count)
}
