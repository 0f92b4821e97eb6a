// A total is a place that each pass only adds to. Its terms are worked out side by side, and then
// added in the script's order, so that Floats round just as they would have.

import ./graph { Graph, NodeId }
import ./transfer { LaneCount, lanes }

// Returns what's added to `start` to make `end`, in order, if that's all that is done to it. It
// also returns the sums along the way.
pub fn terms_of(edit graph: Graph, start: NodeId, end: NodeId) -> (List<NodeId>, List<NodeId>)? {
  var uses_start = List<Bool>()
  for id in 0..=end {
    uses_start.push(id == start or graph.node(id).inputs().any(input => uses_start[input]))
  }

  var terms = List<NodeId>(), sums = List<NodeId>(), sum = end

  // allow(may-not-terminate): a node's inputs come before it.
  while sum != start and graph.node(sum) != :as_float(start) {
    sums.push(sum)
    (earlier, term) = match copy graph.node(sum) {
      :int(:add, a, b) | :float(:add, a, b) => if uses_start[a] { (a, b) } else { (b, a) }
      :int(:subtract, a, b) => (a, graph.add(:int(:subtract, graph.constant(0), b)))
      :float(:subtract, a, b) => (a, graph.add(:function(:negate, b)))
      else => return none
    }

    terms.push(term)
    sum = earlier
  }

  (terms.reversed(), sums)
}

pub fn add_floats(start: F64, columns: [[F64; lanes]], terms: [u32], count: LaneCount) -> F64 {
  var total = start
  if terms is [only] {
    for term in columns[only][..count] { total += term }
  } else {
    for lane in 0..count {
      for term in terms { total += columns[term][lane] }
    }
  }

  total
}

// Stops before a lane that would overflow. Returns the total, and how many lanes are in it.
pub fn add_ints(
  start: Int,
  columns: [[Int; lanes]],
  terms: [u32],
  count: LaneCount,
) -> (Int, LaneCount) {
  var total = start
  for lane in 0..count {
    before = total
    for term in terms {
      total = total.checked_add(columns[term][lane]) else return (before, lane)
    }
  }

  (total, count)
}
