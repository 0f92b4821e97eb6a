// Decides, before a run of passes starts, how many of them can skip the interpreter's checks.

import ../instructions { Register, first_scratch, stack_top }
import ../stack { StackSpace }
import ./columns { max_anchors }
import ./graph { Graph }
import ./linear { Linear, Term, Within, is_bounded, max_size, sum_of, unbounded, value_of }
import ./motion { Motion, max_passes }
import ./trace { Path, Unsuitable }

// A sum that moves by `step` in each pass, and has to stay inside a range or else outside it.
pub data Limit { range: Within, is_within: Bool, step: Int }

// Whether it's met in a pass, counting from the one in which the sum is `value`.
pub spec fn Limit.allows(self, value: Int, pass: Int) -> Bool {
  (@range.low <= value + @step * pass <= @range.high) == @is_within
}

// A run also ends where the sum would jump right over the range, which only costs time.
pub spec fn Limit.stops_at(self, value: Int, pass: Int) -> Bool {
  moved = value + @step * pass
  not @allows(value, pass) or value < @range.low <= moved or moved <= @range.high < value
}

// How many passes it allows, if the sum starts at `value`.
pub inline fn Limit.passes_from(self, value: Int) -> Int {
  claim 0 <= result <= max_passes
  claim every pass in 0..result { @allows(value, pass) }
  claim result == max_passes or @stops_at(value, result)

  (low, high) = (@range.low, @range.high)
  if (low <= value <= high) != @is_within { return 0 }
  if @step == 0 { return max_passes }
  distance = if @is_within {
    if @step > 0 { high - value } else { value - low }
  } else {
    if @step > 0 { low - 1 - value } else { value - high - 1 }
  }

  if distance < 0 { return max_passes }  // It's moving away from the range.
  min(max_passes, 1 + (if @step.abs() == 1 { distance } else { distance / @step.abs() }))
}

pub spec fn all_allow(limits: [Limit], registers: [Int], pass: Int) -> Bool {
  every limit in limits { limit.allows(sum_of(limit.range.terms, registers), pass) }
}

pub inline fn passes_allowed(limits: [Limit], registers: [Int]) -> Int {
  // No pass of the run breaks a limit, and the run only ends where a limit stops it.
  claim 0 <= result <= max_passes
  claim every pass in 0..result { all_allow(limits, registers, pass) }
  claim result == max_passes
    or any limit in limits { limit.stops_at(sum_of(limit.range.terms, registers), result) }

  var passes = max_passes
  for limit in limits {
    passes = min(passes, limit.passes_from(value_of(limit.range.terms, registers)))
  }

  passes
}

// Whether every test has the answer that's beside it.
pub spec fn are_met(bounds: [(Within, Bool)], registers: [Int]) -> Bool {
  every bound in bounds { bound.0.holds(registers) == bound.1 }
}

pub spec fn are_bounded(bounds: [(Within, Bool)], registers: [Int]) -> Bool {
  every bound in bounds { is_bounded(bound.0.terms, registers) }
}

// Joins the tests of one sum, so that it's only added up once.
pub fn simplified(bounds: [(Within, Bool)]) -> List<(Within, Bool)> {
  // The joined tests accept just what the separate ones do.
  claim every registers: List<Int> {
    if are_bounded(bounds, registers) { are_met(result, registers) == are_met(bounds, registers) }
  }

  var ranges = Map<List<Term>, Within>(), gaps = Set<Within>()
  for done, (range, is_within) in bounds {
    invariant every terms, each in ranges { each.terms == terms }
    invariant every registers: List<Int> {
      if are_bounded(bounds, registers) {
        all_hold(ranges, gaps, registers) == are_met(bounds[..done], registers)
      }
    }

    (low, high) = if is_within {
      (range.low, range.high)
    } else if range.low == -unbounded {
      (range.high + 1, unbounded)
    } else if range.high == unbounded {
      (-unbounded, range.low - 1)
    } else {
      gaps.add(range)
      continue
    }

    edit joined = ranges.get_or_insert(range.terms, Within { terms: range.terms, low, high })
    (joined.low, joined.high) = (max(joined.low, low), min(joined.high, high))
  }

  ranges.map((_, range) => (range, true)) + gaps.map(range => (range, false))
}

spec fn all_hold(ranges: Map<List<Term>, Within>, gaps: Set<Within>, registers: [Int]) -> Bool {
  (every _, range in ranges { range.holds(registers) })
    and every gap in gaps { not gap.holds(registers) }
}

// Turns the tests that each pass has to meet into limits on a whole run.
pub fn limits_for(bounds: [(Within, Bool)], motion: Motion) -> List<Limit> fails Unsuitable {
  // Every pass that the limits allow would have met every test.
  claim every first: List<Int> {
    every later: List<Int> {
      every pass: Int {
        if succeeds
            and motion.leads_to(first, pass, later)
            and are_bounded(bounds, later)
            and 0 <= pass < passes_allowed(result, first) {
          are_met(bounds, later)
        }
      }
    }
  }

  simplified(bounds).map(((range, is_within)) => Limit {
    range,
    is_within,
    step: motion.step(range.terms) else fail Unsuitable {},
  })
}

// An address's constant, and the place of a word in the value that's there.
type Offset = Int where -2 * max_size <= it <= 2 * max_size

// The words that a pass uses at one sum of registers, from offset `low` to `high`.
pub data Stream { terms: List<Term>, low: Offset, high: Offset, is_written: Bool = false }

pub spec fn Stream.has(self, word: Int, registers: [Int]) -> Bool {
  @low <= word - sum_of(@terms, registers) <= @high
}

type Streams = Map<List<Term>, Stream>

pub spec fn Stream.covers(self, address: Linear, is_written: Bool) -> Bool {
  @terms == address.terms and @low <= address.constant <= @high and (@is_written or not is_written)
}

// Whether a path writes at this address, or else whether it reads there.
pub spec fn touches(path: Path, address: Linear, is_written: Bool) -> Bool {
  if is_written {
    path.scribbles.has(address) or path.writes.has(:memory(address))
  } else {
    path.reads.has(address)
  }
}

pub fn streams_of(paths: [Path]) -> List<Stream> fails Unsuitable {
  // No word that a pass reads or writes is left out.
  claim every address: Linear {
    every is_written: Bool {
      if succeeds and any path in paths { touches(path, address, is_written) } {
        any stream in result { stream.covers(address, is_written) }
      }
    }
  }

  var streams = Streams()
  for path in paths { include_path(edit streams, path) }

  if streams.size > max_anchors { fail Unsuitable {} }
  streams.values()
}

spec fn is_keyed(streams: Streams) -> Bool {
  every terms, stream in streams { stream.terms == terms }
}

spec fn includes(streams: Streams, address: Linear, is_written: Bool) -> Bool {
  streams.get(address.terms) is some(stream) and stream.covers(address, is_written)
}

spec fn includes_all(streams: Streams, earlier: Streams) -> Bool {
  every address: Linear {
    every is_written: Bool {
      if includes(earlier, address, is_written) { includes(streams, address, is_written) }
    }
  }
}

fn include_path(edit streams: Streams, path: Path) {
  proved require is_keyed(streams)
  claim is_keyed(streams) and includes_all(streams, old streams)
  claim every address: Linear {
    every is_written: Bool {
      if touches(path, address, is_written) { includes(streams, address, is_written) }
    }
  }

  for address in path.reads {
    invariant is_keyed(streams) and includes_all(streams, old streams)
    invariant every each in path.reads { _rest.has(each) or includes(streams, each, false) }

    include(edit streams, address, false)
  }

  spec with_reads = streams
  for done, address in path.scribbles {
    invariant is_keyed(streams) and includes_all(streams, with_reads)
    invariant every at in 0..done { includes(streams, path.scribbles[at], true) }

    include(edit streams, address, true)
  }

  spec with_scribbles = streams
  for home, _ in path.writes {
    invariant is_keyed(streams) and includes_all(streams, with_scribbles)
    invariant every each, _ in path.writes {
      if each is :memory(written) and not _rest.has(each) { includes(streams, written, true) }
    }

    if home is :memory(address) { include(edit streams, address, true) }
  }
}

fn include(edit streams: Streams, address: Linear, is_written: Bool) {
  proved require is_keyed(streams)
  claim is_keyed(streams) and includes(streams, address, is_written)
  claim includes_all(streams, old streams)

  (terms, offset) = (address.terms, address.constant)
  edit stream = streams.get_or_insert(terms, Stream { terms, low: offset, high: offset })
  (stream.low, stream.high) = (min(stream.low, offset), max(stream.high, offset))
  stream.is_written = stream.is_written or is_written
}

// Only the frames of a pass's calls are above the top of the stack, so they overlap nothing else.
// But they have several streams if a call indexes one of its locals by a variable.
pub fn Stream.may_clash(self, other: Stream) -> Bool {
  (@is_written or other.is_written) and @is_above_stack() == other.is_above_stack()
}

fn Stream.is_above_stack(self) -> Bool { @terms.any(term => term.register == stack_top) }

// The test of whether two streams come within `margin` words of sharing one.
pub fn Stream.nearness(self, other: Stream, margin: Size) -> Within fails Unsuitable {
  claim if succeeds {
    every registers: List<Int> {
      (ours, theirs) = (sum_of(@terms, registers), sum_of(other.terms, registers))
      result.holds(registers)
        == (ours + @low <= theirs + other.high + margin
          and theirs + other.low <= ours + @high + margin)
    }
  }

  distance = Linear { terms: @terms }.add_scaled(Linear { terms: other.terms }, -1)
    else fail Unsuitable {}
  Within.of(distance, other.low - @high - margin, other.high - @low + margin)
}

// While a plan runs, this register has the number of words in memory.
pub const word_count = first_scratch

// A helper only has part of the machine's memory, so an index that's in range isn't enough.
pub fn Stream.is_in_memory(self) -> Within fails Unsuitable {
  claim every registers: List<Int> {
    if succeeds and word_count < registers.size and result.holds(registers) {
      sum_of(@terms, registers) + @high < registers[word_count]
    }
  }

  excess = Linear { terms: @terms, constant: @high }.add_scaled(Linear.of_register(word_count), -1)
  Within.of(excess else fail Unsuitable {}, -unbounded, -1)
}

// What has to be true for a run to start at all.
pub data Gate { needed: StackSpace, small: List<Register> }

// `sums` has the terms of every sum that the run works out. The paths' own sums are added to them,
// since those must not overflow either.
pub fn Gate.new(graph: Graph, paths: [Path], needed: StackSpace, sums: [List<Term>]) -> Gate {
  checked = paths.flat_map(path => path.checked.filter_map(id => graph.linear(id)?.terms))
  Gate { needed, small: Set.of((sums + checked).flatten().map(term => term.register)).keys() }
}

pub inline fn Gate.is_open(self, registers: [Int], left: StackSpace) -> Bool {
  @needed.depth <= left.depth
    and @needed.words <= left.words
    and @needed.registers <= left.registers
    and @small.all(register => -max_size <= registers[register] <= max_size)
}
