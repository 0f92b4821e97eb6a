// Works out whether a traced loop's passes can be run side by side, and how.

import ./batch { Batch, Spot, Store }
import ./columns { lanes }
import ./gate { Limit, simplified, streams_of }
import ./graph { Graph, Home, NodeId }
import ./linear { Linear, Term, Within }
import ./motion { Motion }
import ./schedule { schedule }
import ./trace { Path, Unsuitable }

type Planner {
  graph: Graph,
  motion: Motion,
  bounds: List<(Within, Bool)>,
  anchors: List<List<Term>> = [],
}

pub fn plan_batch(take graph: Graph, paths: [Path]) -> Batch fails Unsuitable {
  motion = Motion.of(graph, paths)
  var planner = Planner { graph, motion, bounds: paths.flat_map(path => path.bounds.keys()) }
  planner.keep_streams_apart(paths)
  planner.plan(paths)
}

fn Planner.plan(edit self, paths: [Path]) -> Batch fails Unsuitable {
  var moving = Map<Linear, NodeId>(), fixed = Map<Home, NodeId>()
  for home in @motion.written.keys() {
    if home is :register(register) and @motion.counters.has(register) { continue }
    unchanged = @graph.add(:initial(home))
    value = @choose(paths, 0, paths.map(path => path.writes.get(home) else unchanged))
    if home is :memory(address) and @step(address.terms) != 0 {
      moving[address] = value
    } else {
      fixed[home] = value
    }
  }

  @check_independent(paths, moving)
  goes_on = @goes_on(paths, 0)
  may_leave = @graph.known(goes_on) != 1
  var wanted = moving.values() + fixed.values()
  if may_leave { wanted.push(goes_on) }
  for path in paths {
    wanted.extend(path.checked.keys().filter(id => not @motion.is_steady(@graph.linear(id))))
  }

  (program, columns) = schedule(@graph, @motion, wanted, edit @anchors)
  Batch {
    limits: simplified(@bounds)
      .map(((range, is_within)) => Limit { range, is_within, step: @step(range.terms) }),
    counters: @motion.counters.map((register, step) => (register, step)),
    program,
    goes_on: if may_leave { columns[goes_on].number } else { none },
    stores: moving.map((address, value) => Store {
      to: @motion.follow(address, edit @anchors),
      from: columns[value],
    }),
    results: fixed.map((home, value) => (@spot(home), columns[value])),
    anchors: @anchors,
  }
}

fn Planner.step(self, terms: [Term]) -> Int fails Unsuitable {
  @motion.step(terms) else fail Unsuitable {}
}

fn Planner.spot(edit self, home: Home) -> Spot fails Unsuitable {
  match home {
    :register(register) => :register(register)
    :memory(address) => :word(@motion.follow(address, edit @anchors))
  }
}

// What one pass of a batch writes mustn't be near what another uses by a different name.
fn Planner.keep_streams_apart(edit self, paths: [Path]) fails Unsuitable {
  streams = streams_of(paths)
  for at, first in streams {
    for second in streams[..at] {
      if not first.may_clash(second) { continue }
      margin = (lanes - 1) * min(@step(first.terms).abs(), @step(second.terms).abs())
      @bounds.push((first.nearness(second, margin), false))
    }
  }
}

// No pass may use a word that another writes.
fn Planner.check_independent(self, paths: [Path], stores: Map<Linear, NodeId>) fails Unsuitable {
  for used in paths.flat_map(path => path.reads.keys()) + stores.keys() {
    for stored, _ in stores {
      distance = stored.constant - used.constant
      if stored.terms == used.terms and distance != 0 and distance % @step(used.terms) == 0 {
        fail Unsuitable {}
      }
    }
  }
}

// Returns a node that picks, from a value for each path, that of the path which a pass takes. The
// paths all have the same conditions before `depth`.
// allow(may-not-terminate): each step goes to fewer paths.
fn Planner.choose(edit self, paths: [Path], depth: Size, values: [NodeId]) -> NodeId {
  if paths.size == 1 { return values[0] }
  (fork, split) = parting(paths, depth)
  first = @choose(paths[..split], fork + 1, values[..split])
  second = @choose(paths[split..], fork + 1, values[split..])
  @pick(paths[0], fork, first, second)
}

// Returns a node that says whether a pass takes any of these paths. Conditions that only depend on
// the counters are added to the bounds instead.
// allow(may-not-terminate): each step goes to fewer paths.
fn Planner.goes_on(edit self, paths: [Path], depth: Size) -> NodeId {
  var answer = @graph.constant(1), end = paths[0].conditions.size
  if paths.size > 1 {
    (fork, split) = parting(paths, depth)
    answer =
      @pick(paths[0], fork, @goes_on(paths[..split], fork + 1), @goes_on(paths[split..], fork + 1))
    end = fork
  }

  for at in depth..end {
    condition = paths[0].conditions[at]
    if @graph.node(condition.node) is :within(range) {
      @bounds.push((range, condition.holds))
    } else {
      answer = @pick(paths[0], at, answer, @graph.constant(0))
    }
  }

  answer
}

// Picks `met` if a pass meets one of a path's conditions.
fn Planner.pick(edit self, path: Path, at: Size, met: NodeId, unmet: NodeId) -> NodeId {
  condition = path.conditions[at]
  if condition.holds {
    @graph.choose(condition.node, met, unmet)
  } else {
    @graph.choose(condition.node, unmet, met)
  }
}

// The first condition on which some paths differ, and how many of them agree with the first path.
fn parting(paths: [Path], depth: Size) -> (Size, Size) {
  (first, last) = (paths[0].conditions, paths[paths.size - 1].conditions)
  fork = depth + first[depth..].common_prefix(last[depth..]).size
  (fork, paths.count(path => path.conditions[fork] == first[fork]))
}
