// Looks for a merge among a loop's paths. It goes by what the paths do, and so doesn't depend on
// the kind of loop, the order of its tests, or the functions that it compares and copies with.

import ./gate { Limit, Stream, simplified, streams_of }
import ./graph { Graph, Home, NodeId }
import ./ledger { worth_of }
import ./linear { Linear, Term, Within }
import ./merge { Merge, Side }
import ./motion { Motion }
import ./prices { Price }
import ./schedule { schedule }
import ./trace { Condition, Path, Unsuitable }

// A path that makes one comparison of its data, copies one item, and otherwise only counts.
data Mover { path: Path, motion: Motion, choice: Condition, from: Linear, to: Linear, size: u32 }

pub fn plan_merge(take graph: Graph, paths: [Path]) -> Merge fails Unsuitable {
  movers = paths.filter_map(path => as_mover(graph, path))
  for at, one in movers {
    for other in movers[..at] {
      if one.choice == (Condition { ..other.choice, holds: not other.choice.holds }) {
        return merge_of(edit graph, one, other)
      }
    }
  }

  fail Unsuitable {}
}

fn as_mover(graph: Graph, path: Path) -> Mover? {
  [choice] =
    path.conditions.filter(each => graph.node(each.node) is not :within(_)) else return none
  if path.checked.any(id => graph.linear(id) is none) { return none }
  motion = Motion.of(graph, [path])
  var copies = List<(Linear, Linear)>()
  for home, value in path.writes {
    match (home, graph.node(value)) {
      (:register(register), _) if motion.counters.has(register) => {}
      (:memory(to), :initial(:memory(from))) => copies.push((to, from))
      else => return none
    }
  }

  copies.sort_by(((to, _)) => to.constant)
  (to, from) = try copies.first()
  is_one_item = copies == List.filled_by(copies.size, at => (to.offset_by(at), from.offset_by(at)))
  if not is_one_item
      or motion.step(to.terms) != copies.size
      or motion.step(from.terms) != copies.size {
    return none
  }

  Mover { path, motion, choice, from, to, size: u32(copies.size) }
}

fn merge_of(edit graph: Graph, one: Mover, other: Mover) -> Merge fails Unsuitable {
  // With these keys for a NaN, `less` is always false of it, and so is `at_most`.
  (low, high, when) = match copy graph.node(one.choice.node) {
    :compare(:less_int, a, b) => (a, b, true)
    :compare(:less_float, a, b) =>
      (graph.add(:order(a, Int.max_value())), graph.add(:order(b, Int.min_value())), true)
    :compare(:at_most_float, a, b) =>
      (graph.add(:order(b, Int.min_value())), graph.add(:order(a, Int.max_value())), false)
    else => fail Unsuitable {}
  }

  // The first side is the one that's taken if `low` is less than `high`.
  pair = if one.choice.holds == when {
    Pair { first: one, second: other }
  } else {
    Pair { first: other, second: one }
  }

  pair.merge(graph, low, high, 0) catch _ { pair.merge(graph, high, low, -1) }
}

data Pair { first: read Mover, second: read Mover }

// What a pass of each side adds to a sum.
fn Pair.steps(self, terms: [Term]) -> (Int, Int) fails Unsuitable {
  (
    @first.motion.step(terms) else fail Unsuitable {},
    @second.motion.step(terms) else fail Unsuitable {},
  )
}

fn Pair.merge(self, graph: Graph, first_key: NodeId, second_key: NodeId, flipped: Int) -> Merge
    fails Unsuitable {
  if @first.to != @second.to or @first.size != @second.size { fail Unsuitable {} }
  var anchors = List<List<Term>>()
  registers = Set.of(@first.motion.counters.keys() + @second.motion.counters.keys())
  var merge = Merge {
    first: side_of(graph, @first, @second, first_key, edit anchors),
    second: side_of(graph, @second, @first, second_key, edit anchors),
    limits: [],
    to: @first.to,
    item_size: @first.size,
    counters: registers.map(
      each => (
        each,
        @first.motion.counters.get(each) else 0,
        @second.motion.counters.get(each) else 0,
      )
    ),
    anchors,
    flipped,
    items_are_keys: @first.size == 1
      and flipped == 0
      and graph.node(first_key) == :initial(:memory(@first.from))
      and graph.node(second_key) == :initial(:memory(@second.from)),
    worth: worth_of(min(@first.path.time, @second.path.time)),
  }

  for (range, is_within) in simplified(@bounds(graph)) {
    match @steps(range.terms) {
      (step, 0) => merge.first.limits.push(Limit { range, is_within, step })
      (0, step) => merge.second.limits.push(Limit { range, is_within, step })
      (step, other) if step == other => merge.limits.push(Limit { range, is_within, step })
      else => fail Unsuitable {}
    }
  }

  merge
}

// Whichever side a pass takes, it has to meet the conditions of both.
fn Pair.bounds(self, graph: Graph) -> List<(Within, Bool)> fails Unsuitable {
  paths = [@first.path, @second.path]
  var bounds = paths.flat_map(path => path.bounds.keys())
  for condition in paths.flat_map(path => path.conditions) {
    if graph.node(condition.node) is :within(range) { bounds.push((range, condition.holds)) }
  }

  // A merge keeps its three runs apart by itself, but not the other words that it uses.
  streams = streams_of(paths)
  for stream in streams {
    if @is_run(stream) { continue }
    if @steps(stream.terms) != (0, 0) { fail Unsuitable {} }
    bounds.push((stream.is_in_memory(), true))
    for other in streams {
      if other != stream and stream.may_clash(other) {
        bounds.push((stream.nearness(other, 0), false))
      }
    }
  }

  bounds
}

fn Pair.is_run(self, stream: Stream) -> Bool {
  [@first.from, @second.from, @first.to].has(Linear { terms: stream.terms, constant: stream.low })
    and stream.high - stream.low + 1 == @first.size
}

// A side's item and key mustn't depend on anything that the other side changes.
fn side_of(
  graph: Graph,
  own: Mover,
  other: Mover,
  key: NodeId,
  edit anchors: List<List<Term>>,
) -> Side fails Unsuitable {
  var motion = Motion {
    counters: own.motion.counters,
    written: own.motion.written.union(other.motion.written),
  }

  motion.counters.retain((register, _) => not other.motion.written.has(Home.register(register)))
  if motion.step(own.from.terms) is none { fail Unsuitable {} }
  (keys, columns) = schedule(graph, motion, Map(), [key], edit anchors)
  Side { from: own.from, limits: [], keys, key_column: columns[key].number, price: Price.of(keys) }
}
