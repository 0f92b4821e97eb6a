// Decides, before a run of passes starts, how many of them can skip the interpreter's checks.

import ../instructions { Register, first_scratch, stack_top }
import ./columns { max_anchors }
import ./graph { Graph }
import ./linear { Linear, Term, Within, max_size, unbounded, value_of }
import ./motion { max_passes }
import ./trace { Path, Room, Unsuitable }

// A sum that moves by `step` in each pass, and has to stay inside a range or else outside it.
pub data Limit { range: Within, is_within: Bool, step: Int }

// How many passes it allows, if the sum starts at `value`.
pub inline fn Limit.passes_from(self, value: Int) -> Int {
  (low, high) = (@range.low, @range.high)
  if (low <= value <= high) != @is_within { return 0 }
  if @step == 0 { return max_passes }
  room = if @is_within {
    if @step > 0 { high - value } else { value - low }
  } else {
    if @step > 0 { low - 1 - value } else { value - high - 1 }
  }

  if room < 0 { return max_passes }  // It's moving away from the range.
  min(max_passes, 1 + (if @step.abs() == 1 { room } else { room / @step.abs() }))
}

pub inline fn passes_allowed(limits: [Limit], registers: [Int]) -> Int {
  var passes = max_passes
  for limit in limits {
    passes = min(passes, limit.passes_from(value_of(limit.range.terms, registers)))
  }

  passes
}

// Joins the tests of one sum, so that it's only added up once.
pub fn simplified(bounds: [(Within, Bool)]) -> List<(Within, Bool)> {
  var ranges = Map<List<Term>, Within>(), gaps = Set<Within>()
  for (range, is_within) in bounds {
    (low, high) = if is_within {
      (range.low, range.high)
    } else if range.low == -unbounded {
      (range.high + 1, unbounded)
    } else if range.high == unbounded {
      (-unbounded, range.low - 1)
    } else {
      gaps.add(range)
      continue
    }

    edit joined = ranges.get_or_insert(range.terms, Within { terms: range.terms, low, high })
    (joined.low, joined.high) = (max(joined.low, low), min(joined.high, high))
  }

  ranges.map((_, range) => (range, true)) + gaps.map(range => (range, false))
}

// The words that a pass uses at one sum of registers, from offset `low` to `high`.
pub data Stream { terms: List<Term>, low: Int, high: Int, is_written: Bool = false }

pub fn streams_of(paths: [Path]) -> List<Stream> fails Unsuitable {
  var streams = Map<List<Term>, Stream>()
  for path in paths {
    for address in path.reads { include(edit streams, address, false) }
    for address in path.scribbles { include(edit streams, address, true) }
    for home, _ in path.writes {
      if home is :memory(address) { include(edit streams, address, true) }
    }
  }

  if streams.size > max_anchors { fail Unsuitable {} }
  streams.values()
}

fn include(edit streams: Map<List<Term>, Stream>, address: Linear, is_written: Bool) {
  (terms, offset) = (address.terms, address.constant)
  edit stream = streams.get_or_insert(terms, Stream { terms, low: offset, high: offset })
  (stream.low, stream.high) = (min(stream.low, offset), max(stream.high, offset))
  stream.is_written = stream.is_written or is_written
}

// Only the frames of a pass's calls are above the top of the stack, so they overlap nothing else.
// But they have several streams if a call indexes one of its locals by a variable.
pub fn Stream.may_clash(self, other: Stream) -> Bool {
  (@is_written or other.is_written) and @is_above_stack() == other.is_above_stack()
}

fn Stream.is_above_stack(self) -> Bool { @terms.any(term => term.register == stack_top) }

// The test of whether two streams come within `margin` words of sharing one.
pub fn Stream.nearness(self, other: Stream, margin: Int) -> Within fails Unsuitable {
  distance = Linear { terms: @terms }.add_scaled(Linear { terms: other.terms }, -1)
    else fail Unsuitable {}
  Within.of(distance, other.low - @high - margin, other.high - @low + margin)
}

// While a plan runs, this register has the number of words in memory.
pub const word_count = first_scratch

// A helper only has part of the machine's memory, so an index that's in range isn't enough.
pub fn Stream.is_in_memory(self) -> Within fails Unsuitable {
  excess = Linear { terms: @terms, constant: @high }.add_scaled(Linear.of_register(word_count), -1)
  Within.of(excess else fail Unsuitable {}, -unbounded, -1)
}

// What has to be true for a run to start at all.
pub data Gate { room: Room, small: List<Register> }

// `sums` has the terms of every sum that the run works out. The paths' own sums are added to them,
// since those must not overflow either.
pub fn Gate.new(graph: Graph, paths: [Path], room: Room, sums: [List<Term>]) -> Gate {
  checked = paths.flat_map(path => path.checked.filter_map(id => graph.linear(id)?.terms))
  Gate { room, small: Set.of((sums + checked).flatten().map(term => term.register)).keys() }
}

pub inline fn Gate.is_open(self, registers: [Int], room: Room) -> Bool {
  @room.depth <= room.depth
    and @room.words <= room.words
    and @small.all(register => -max_size <= registers[register] <= max_size)
}
