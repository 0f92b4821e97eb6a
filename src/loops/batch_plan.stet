// Works out whether a traced loop's passes can be run side by side, and how.

import ../word { from_float }
import ./batch { Batch, Extent, Spot, Store, Total }
import ./columns { Moving, Step }
import ./gate { Stream, limits_for, streams_of }
import ./graph { Graph, Home, NodeId }
import ./ledger { Survey, Worth, worth_of }
import ./linear { Linear, Term, Within }
import ./motion { Motion }
import ./prices { Price, block_store_time, store_time }
import ./schedule { Column, Delays, schedule }
import ./totals { terms_of, users_of }
import ./trace { Path, Unsuitable }
import ./transfer { BlockColumns, LaneCount, blocks_of, lanes, row_size }

type Planner {
  graph: Graph,
  motion: Motion,
  bounds: List<(Within, Bool)>,
  anchors: List<List<Term>> = [],
  extents: List<Extent> = [],
  // Every home that a pass writes is in one of these three, unless it's a counter.
  stores: Map<Linear, NodeId> = Map(),
  totals: Map<Home, List<NodeId>> = Map(),
  results: Map<Home, NodeId> = Map(),
  // For each path, the arithmetic that could fault and that no total takes care of.
  checked: List<Set<NodeId>>,
}

pub fn plan_batch(take graph: Graph, paths: [Path]) -> Batch fails Unsuitable {
  motion = Motion.of(graph, paths)
  var planner = Planner {
    graph,
    motion,
    bounds: paths.flat_map(path => path.bounds.keys()),
    checked: paths.map(path => path.checked),
  }

  planner.add_streams(paths)
  planner.add_writes(paths)
  var batch = with_block_stores(planner.finish(paths))
  batch.program.steps = with_prefetches(batch.program.steps)
  batch.price = price_of(batch)
  batch
}

fn price_of(batch: Batch) -> Price {
  var price = Price.of(batch.program)
  terms = (batch.int_totals + batch.float_totals).sum(total => total.terms.size)
  price.full += (batch.stores.size + terms) * store_time
    + batch.block_stores.size * block_store_time
  price
}

// Asks for a later batch's items a few at a time, so that memory is kept busy during the
// arithmetic.
fn with_prefetches(steps: [Step]) -> List<Step> {
  var streams = Map<Int, Moving>(), spread = List<Step>()
  for step in steps {
    if step.action is :gather_block(from) | :gather_floats(from) | :gather_words(from)
        and from.step.abs() > 2 {
      streams[from.anchor] = from
    }
  }

  rows = lanes / row_size
  for row in 0..rows {
    spread.extend(steps[steps.size * row / rows..steps.size * (row + 1) / rows])
    for _, from in streams {
      ahead = Moving { ..from, offset: from.offset + from.step * (2 * lanes + row * row_size) }
      spread.push(Step { action: :prefetch(ahead), to: 0, inputs: [0; 4] })
    }
  }

  spread
}

fn with_block_stores(take batch: Batch) -> Batch {
  whole = batch.stores.filter(store => store.from.is_float and store.lasting == lanes)
  for _, stream in whole.group_by(store => store.to.anchor) {
    for positions in blocks_of(stream.map(store => store.to.offset)) {
      stores = positions.map(at => stream[at])
      if stores.any(store => store.to.offset - stores[0].to.offset >= store.to.step) { continue }
      var block = BlockColumns {
        columns: [stores[0].from.number; row_size],
        is_stored: [0; row_size],
      }

      for store in stores {
        field = store.to.offset - stores[0].to.offset
        (block.columns[field], block.is_stored[field]) = (store.from.number, 1)
      }

      batch.block_stores.push((stores[0].to, block))
      batch.stores.retain(store => not stores.has(store))
    }
  }

  batch
}

fn Planner.add_writes(edit self, paths: [Path]) fails Unsuitable {
  homes = @motion.written.keys()
  spots = Set.of(homes.filter(home => match home {
    :register(register) => not @motion.counters.has(register)
    :memory(address) => @step(address.terms) == 0
  }))

  // Only a total may use what the last pass left in a spot.
  carried = users_of(@graph, spots)
  for home in homes {
    unchanged = @graph.add(:initial(home))
    values = paths.map(path => path.writes.get(home) else unchanged)
    if spots.has(home) and values.any(value => value == unchanged or carried.has(value)) {
      terms = @as_total(paths, carried, unchanged, values) else fail Unsuitable {}
      if not terms.is_empty() { @totals[home] = terms }
    } else if spots.has(home) {
      value = @choose(paths, 0, values)
      @results[home] = value
    } else if home is :memory(address) {
      value = @choose(paths, 0, values)
      @stores[address] = value
    }
  }
}

// A path that has fewer terms than another adds 0 in their place, or -0, which changes no Float.
fn Planner.as_total(
  edit self,
  paths: [Path],
  carried: Set<NodeId>,
  start: NodeId,
  ends: [NodeId],
) -> List<NodeId>? {
  chains = ends.filter_map(end => terms_of(edit @graph, carried, start, end))
  if chains.size < ends.size { return none }
  for at, (_, sums) in chains {
    for sum in sums { @checked[at].swap_remove(sum) }
  }

  longest = chains.max_by(chain => chain.0.size)?.0 else panic("a trace has a path")
  List.filled_by(longest.size, at => {
    nothing =
      @graph.constant(if @graph.node(longest[at]).is_float() { from_float(-0.0) } else { 0 })
    @choose(paths, 0, chains.map(chain => chain.0.get(at) else nothing))
  })
}

fn Planner.finish(edit self, paths: [Path]) -> Batch fails Unsuitable {
  goes_on = @goes_on(paths, 0)
  may_leave = @graph.known(goes_on) != 1
  var wanted = @stores.values() + @totals.values().flatten() + @results.values()
  if may_leave { wanted.push(goes_on) }
  for nodes in @checked {
    wanted.extend(nodes.keys().filter(id => not @motion.is_steady(@graph.linear(id))))
  }

  delays = @delays(paths)
  (program, columns) = schedule(@graph, @motion, delays, wanted, edit @anchors)
  Batch {
    limits: limits_for(@bounds, @motion),
    counters: @motion.counters.map((register, step) => (register, step)),
    program,
    goes_on: if may_leave { columns[goes_on].number } else { none },
    stores: @stores.keys().map(address => Store {
      lasting: @next_store(address, -1) else lanes,
      to: @motion.follow(address, edit @anchors),
      from: columns[@stores[address]],
    }),
    int_totals: @locate_totals(columns, false),
    float_totals: @locate_totals(columns, true),
    results: @results.map((home, value) => (spot_of(home, @motion, edit @anchors), columns[value])),
    worth: @worth(paths, delays),
    anchors: @anchors,
    extents: @extents,
  }
}

fn Planner.worth(edit self, paths: [Path], delays: Delays) -> Worth {
  (least, node) = (worth_range(paths).0, @worth_node(paths, 0))
  if @graph.known(node) is not none { return Worth { least } }

  // It may need a condition that the batch has no use for, and couldn't have worked out.
  (program, columns) = schedule(@graph, @motion, delays, [node], edit @anchors) catch _ {
    return Worth { least }
  }

  Worth {
    least,
    survey: Survey { program, column: columns[node].number, price: Price.of(program) },
  }
}

// Returns a node for what a pass is worth. It doesn't choose among paths that are worth much the
// same.
// allow(may-not-terminate): each step goes to fewer paths.
fn Planner.worth_node(edit self, paths: [Path], depth: Size) -> NodeId {
  (least, most) = worth_range(paths)
  if most <= least + least / 4 { return @graph.constant(least) }
  (fork, split) = parting(paths, depth)
  first = @worth_node(paths[..split], fork + 1)
  @pick(paths[0], fork, first, @worth_node(paths[split..], fork + 1))
}

fn worth_range(paths: [Path]) -> (Int, Int) {
  worths = paths.map(path => worth_of(path.time)).sorted()
  (worths[0], worths[worths.size - 1])
}

fn Planner.step(self, terms: [Term]) -> Int fails Unsuitable {
  @motion.step(terms) else fail Unsuitable {}
}

fn Planner.locate_totals(edit self, columns: Map<NodeId, Column>, are_floats: Bool) -> List<Total>
    fails Unsuitable {
  @totals.filter_map((home, terms) => {
    if columns[terms[0]].is_float != are_floats { return none }
    some(Total {
      spot: spot_of(home, @motion, edit @anchors),
      terms: terms.map(term => columns[term].number),
    })
  })
}

fn spot_of(home: Home, motion: Motion, edit anchors: List<List<Term>>) -> Spot fails Unsuitable {
  match home {
    :register(register) => :register(register)
    :memory(address) => :word(motion.follow(address, edit anchors))
  }
}

// What one pass of a batch writes mustn't be near what another uses by a different name.
fn Planner.add_streams(edit self, paths: [Path]) fails Unsuitable {
  streams = streams_of(paths)
  for at, first in streams {
    @bounds.push((first.is_in_memory(), true))
    if @step(first.terms) != 0 {
      start = @motion.follow(Linear { terms: first.terms, constant: first.low }, edit @anchors)
      @extents.push(Extent { first: start, size: first.high - first.low + 1 })
    }

    for second in streams[..at] {
      if first.may_clash(second) { @bounds.push((clash_test(first, second, @motion), false)) }
    }
  }
}

fn clash_test(one: Stream, other: Stream, motion: Motion) -> Within fails Unsuitable {
  // If it's false in two passes of a batch, then no word is in one stream in the first pass and in
  // the other stream in the second.
  claim every first: List<Int> {
    every later: List<Int> {
      every lag in 1 - lanes..lanes {
        if succeeds
            and motion.leads_to(first, lag, later)
            and not result.holds(first)
            and not result.holds(later) {
          every word: Int { not (one.has(word, first) and other.has(word, later)) }
        }
      }
    }
  }

  (some(step), some(other_step)) = (motion.step(one.terms), motion.step(other.terms))
    else fail Unsuitable {}
  one.nearness(other, (lanes - 1) * min(step.abs(), other_step.abs()))
}

// A pass may read what an earlier one in its batch stores, as when each works on two neighbors.
fn Planner.delays(edit self, paths: [Path]) -> Delays fails Unsuitable {
  var delays = Delays()
  for address in Set.of(paths.flat_map(path => path.reads.keys()) + @stores.keys()) {
    lag = @next_store(address, 1) else continue
    stored = @stores[address.offset_by(lag * @step(address.terms))]
    word = @graph.add(:initial(:memory(address)))
    delays[word] = (@graph.as_word(stored), lag)
    delays[@graph.as_float(word)] = (@graph.as_float(stored), lag)
  }

  delays
}

// How many passes away the nearest one in a batch is that stores to this pass's `address`. It looks
// at earlier passes if `direction` is 1, and at later ones if it's -1.
fn Planner.next_store(self, address: Linear, direction: Int) -> LaneCount? fails Unsuitable {
  step = @step(address.terms) * direction
  var other = copy address
  for distance in 1..if step == 0 { 0 } else { lanes } {
    other.constant += step
    if @stores.has(other) { return distance }
  }

  none
}

// Returns a node that picks, from a value for each path, that of the path which a pass takes. The
// paths all have the same conditions before `depth`.
// allow(may-not-terminate): each step goes to fewer paths.
fn Planner.choose(edit self, paths: [Path], depth: Size, values: [NodeId]) -> NodeId {
  if paths.size == 1 { return values[0] }
  (fork, split) = parting(paths, depth)
  first = @choose(paths[..split], fork + 1, values[..split])
  second = @choose(paths[split..], fork + 1, values[split..])
  @pick(paths[0], fork, first, second)
}

// Returns a node that says whether a pass takes any of these paths. Conditions that only depend on
// the counters are added to the bounds instead.
// allow(may-not-terminate): each step goes to fewer paths.
fn Planner.goes_on(edit self, paths: [Path], depth: Size) -> NodeId {
  var answer = @graph.constant(1), end = paths[0].conditions.size
  if paths.size > 1 {
    (fork, split) = parting(paths, depth)
    answer =
      @pick(paths[0], fork, @goes_on(paths[..split], fork + 1), @goes_on(paths[split..], fork + 1))
    end = fork
  }

  for at in depth..end {
    condition = paths[0].conditions[at]
    if @graph.node(condition.node) is :within(range) {
      @bounds.push((range, condition.holds))
    } else {
      answer = @pick(paths[0], at, answer, @graph.constant(0))
    }
  }

  answer
}

// Picks `met` if a pass meets one of a path's conditions.
fn Planner.pick(edit self, path: Path, at: Size, met: NodeId, unmet: NodeId) -> NodeId {
  condition = path.conditions[at]
  if condition.holds {
    @graph.choose(condition.node, met, unmet)
  } else {
    @graph.choose(condition.node, unmet, met)
  }
}

// The first condition on which some paths differ, and how many of them agree with the first path.
fn parting(paths: [Path], depth: Size) -> (Size, Size) {
  (first, last) = (paths[0].conditions, paths[paths.size - 1].conditions)
  fork = depth + first[depth..].common_prefix(last[depth..]).size
  (fork, paths.count(path => path.conditions[fork] == first[fork]))
}
