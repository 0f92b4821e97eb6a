// Works out a graph's nodes for 64 passes at a time. Each node has a column, with a lane for each
// pass, so the cost of choosing a step is shared, and the step itself is a few vector instructions.

import cpu/simd512
import ../instructions { FloatFunction, Register }
import ../word { from_float, to_float }
import ./graph { Comparison, IntOperator }
import ./linear { Term, value_of }
import ./transfer { LaneCount, gather, gather_block, lanes, row_of, row_size }

pub const max_anchors = 16

pub type Anchor = Int where 0 <= it < max_anchors

// What each anchor comes to when a run of passes starts.
pub type Starts = [Int; max_anchors]

pub inline fn set_starts(edit starts: Starts, anchors: [List<Term>], registers: [Int]) {
  for anchor, terms in anchors { starts[anchor] = value_of(terms, registers) }
}

// An Int or an address that moves by `step` in each pass.
pub data Moving { anchor: Anchor, offset: Int, step: Int }

pub inline fn Moving.at(self, starts: Starts, pass: Int) -> Int {
  starts[@anchor] + @offset + @step * pass
}

// The machine's words, which may be in three pieces while one core has just its `own` to change.
pub data View {
  before: [Int],
  own: [Int] = [],
  own_start: Int = 0,
  after: [Int] = [],
  after_start: Int = 0,
}

// Returns the piece that has an address, and where the address is in it.
inline fn View.find(self, address: Int) -> ([Int], Int) {
  if address < @before.size { return (@before, address) }
  if address < @after_start {
    (@own, address - @own_start)
  } else {
    (@after, address - @after_start)
  }
}

pub type Action =
  | fill(word: Int)
  | fill_from(Register)
  | count(Moving)
  | within(Moving, low: Int, high: Int)
  | gather_words(Moving)
  | gather_floats(Moving)
  // Fills a row's worth of columns, starting with `to`.
  | gather_block(Moving)
  // Starts to load the items for a row of passes.
  | prefetch(Moving)
  // A word that the pass `lag` before stores from the input. Only the first lanes find it in
  // memory.
  | delay_words(Moving, lag: LaneCount)
  | delay_floats(Moving, lag: LaneCount)
  | as_float
  | as_word
  | int(IntOperator)
  | add
  | subtract
  | multiply
  | divide
  // These are `a + b * c`, `a - b * c` and `a * b + c * d`, which round after every operation.
  | add_product
  | subtract_product
  | add_products
  | function(FloatFunction)
  | to_float
  | to_int
  | order(for_nan: Int)
  | compare(Comparison)
  | choose_word
  | choose_float

// Its action says which of its columns are of words, and which of Floats.
pub data Step { action: Action, to: u32, inputs: [u32; 4] }

// `setup` makes the columns that are the same in every pass.
pub data Program {
  setup: List<Step> = [],
  steps: List<Step> = [],
  word_columns: u32 = 0,
  float_columns: u32 = 0,
}

pub data Bank {
  words: List<[Int; lanes]> = [],
  floats: List<[F64; lanes]> = [],
  // Each step that it has run, once for each of its passes, whether or not those were then used.
  lane_steps: Int = 0,
  // This keeps one core's count off the cache lines of the next core's bank.
  padding: [Int; 16] = [0; 16],
}

// A list this long starts on a cache line, and vectors that straddle two lines are a third slower.
const min_float_columns = 32

pub fn Bank.grow_for(edit self, program: Program) {
  @words.grow_to(program.word_columns, [0; lanes])
  @floats.grow_to(max(min_float_columns, program.float_columns), [0.0; lanes])
}

pub fn Bank.grow_like(edit self, other: Bank) {
  @words.grow_to(other.words.size, [0; lanes])
  @floats.grow_to(other.floats.size, [0.0; lanes])
}

// Runs steps for `wanted` passes, from `pass` on. Returns how many of them come before the first
// whose arithmetic would fault. The other lanes are left with anything.
pub simd fn Bank.compute(
  edit self,
  steps: [Step],
  view: View,
  registers: [Int],
  starts: Starts,
  pass: Int,
  wanted: LaneCount,
) -> LaneCount {
  simd512.enable()
  var count: LaneCount = wanted
  @lane_steps += steps.size * wanted
  edit words = @words[..]
  edit floats = @floats[..]
  for step in steps {
    (to, a, b, c, d) = (step.to, step.inputs[0], step.inputs[1], step.inputs[2], step.inputs[3])
    match step.action {
      :fill(word) => words[to] = [word; lanes]
      :fill_from(register) => words[to] = [registers[register]; lanes]
      :count(number) => for lane in 0..count { words[to][lane] = number.at(starts, pass + lane) }
      :within(number, low, high) => {
        (first, last) = (number.at(starts, pass), number.at(starts, pass + count))
        if max(first, last) < low or high < min(first, last) {
          words[to] = [0; lanes]
        } else {
          for lane in 0..count {
            words[to][lane] = Int(low <= first + number.step * lane <= high)
          }
        }
      }
      :gather_words(from) => {
        (memory, start) = view.find(from.at(starts, pass))
        gather(edit words[to][..count], memory, start, from.step, word => word)
      }
      :gather_floats(from) => {
        (memory, start) = view.find(from.at(starts, pass))
        gather(edit floats[to][..count], memory, start, from.step, to_float)
      }
      :gather_block(from) => {
        (memory, start) = view.find(from.at(starts, pass))
        gather_block(edit floats[to..Int(to) + row_size], memory, start, from.step, count)
      }
      :prefetch(from) => {
        (memory, start) = view.find(from.at(starts, pass))
        for item in 0..row_size { memory.prefetch(start + from.step * item) }
      }
      :delay_words(from, lag) => {
        (memory, start) = view.find(from.at(starts, pass))
        gather(edit words[to][..min(lag, count)], memory, start, from.step, word => word)
        delay(edit words, to, a, lag)
      }
      :delay_floats(from, lag) => {
        (memory, start) = view.find(from.at(starts, pass))
        gather(edit floats[to][..min(lag, count)], memory, start, from.step, to_float)
        delay(edit floats, to, a, lag)
      }
      :as_float => for lane in 0..count { floats[to][lane] = to_float(words[a][lane]) }
      :as_word => for lane in 0..count { words[to][lane] = from_float(floats[a][lane]) }
      :int(operator) => count = match operator {
        :add => on_ints(edit words, to, a, b, count, (x, y) => x.checked_add(y))
        :subtract => on_ints(edit words, to, a, b, count, (x, y) => x.checked_sub(y))
        :multiply => on_ints(edit words, to, a, b, count, (x, y) => x.checked_mul(y))
        :divide => on_ints(edit words, to, a, b, count, (x, y) => x.checked_div(y))
        :remainder => on_ints(edit words, to, a, b, count, (x, y) => x - y * (try x.checked_div(y)))
      }
      :add => on_floats(edit floats, to, a, b, a, a, (x, y, _, _) => x + y)
      :subtract => on_floats(edit floats, to, a, b, a, a, (x, y, _, _) => x - y)
      :multiply => on_floats(edit floats, to, a, b, a, a, (x, y, _, _) => x * y)
      :divide => on_floats(edit floats, to, a, b, a, a, (x, y, _, _) => x / y)
      :add_product => on_floats(edit floats, to, a, b, c, a, (x, y, z, _) => x + y * z)
      :subtract_product => on_floats(edit floats, to, a, b, c, a, (x, y, z, _) => x - y * z)
      :add_products => on_floats(edit floats, to, a, b, c, d, (x, y, z, w) => x * y + z * w)
      :function(:negate) => on_floats(edit floats, to, a, a, a, a, (x, _, _, _) => -x)
      :function(:sqrt) => on_floats(edit floats, to, a, a, a, a, (x, _, _, _) => x.sqrt())
      :function(function) => for lane in 0..count {
        floats[to][lane] = function.apply(floats[a][lane])
      }
      :to_float => for lane in 0..count { floats[to][lane] = F64(words[a][lane]) }
      :to_int => count = to_ints(edit words[to], floats[a], count)
      :order(for_nan) => order(edit words[to], floats[a], for_nan, count)
      :compare(comparison) => for lane in 0..count {
        words[to][lane] = Int(match comparison {
          :less_int => words[a][lane] < words[b][lane]
          :equal_int => words[a][lane] == words[b][lane]
          :less_float => floats[a][lane] < floats[b][lane]
          :at_most_float => floats[a][lane] <= floats[b][lane]
          :equal_float => floats[a][lane] == floats[b][lane]
        })
      }
      :choose_word => for lane in 0..count {
        words[to][lane] = words[if words[a][lane] != 0 { b } else { c }][lane]
      }
      :choose_float => choose_floats(edit floats, to, words[a], b, c)
    }
  }

  count
}

inline fn delay<T: Plain>(edit columns: [[T; lanes]], to: u32, from: u32, lag: LaneCount) {
  columns.edit_two(
    to,
    from,
    (edit later, edit stored) => later[lag..].copy_from(stored[..lanes - lag]),
  )
}

inline fn on_ints(
  edit words: [[Int; lanes]],
  to: u32,
  a: u32,
  b: u32,
  count: LaneCount,
  combine: fn(Int, Int) -> Int?,
) -> LaneCount {
  for lane in 0..count {
    words[to][lane] = combine(words[a][lane], words[b][lane]) else return lane
  }

  count
}

inline fn to_ints(edit to: [Int; lanes], from: [F64; lanes], count: LaneCount) -> LaneCount {
  for lane in 0..count { to[lane] = from[lane].to_int() else return lane }
  count
}

inline fn order(edit to: [Int; lanes], from: [F64; lanes], for_nan: Int, count: LaneCount) {
  for row in 0..count.ceil_div(row_size) {
    var keys = [0; row_size]
    numbers = row_of(from, row)
    for k in 0..row_size {
      size = from_float(numbers[k]) & Int.max_value()
      signed = if numbers[k] < 0.0 { -size } else { size }
      keys[k] = if numbers[k].is_nan() { for_nan } else { signed }
    }

    to[row * row_size..row * row_size + row_size].copy_from(keys)
  }
}

inline fn on_floats(
  edit floats: [[F64; lanes]],
  to: u32,
  a: u32,
  b: u32,
  c: u32,
  d: u32,
  combine: fn(F64, F64, F64, F64) -> F64,
) {
  var answers = [[0.0; row_size]; lanes / row_size]
  for row in 0..lanes / row_size {
    (x, y) = (row_of(floats[a], row), row_of(floats[b], row))
    (z, w) = (row_of(floats[c], row), row_of(floats[d], row))
    for k in 0..row_size { answers[row][k] = combine(x[k], y[k], z[k], w[k]) }
    floats[to][row * row_size..row * row_size + row_size].copy_from(answers[row])
  }
}

inline fn choose_floats(
  edit floats: [[F64; lanes]],
  to: u32,
  conditions: [Int; lanes],
  a: u32,
  b: u32,
) {
  for row in 0..lanes / row_size {
    var x = row_of(floats[a], row)
    y = row_of(floats[b], row)
    for k in 0..row_size {
      x[k] = if conditions[row * row_size + k] != 0 { x[k] } else { y[k] }
    }

    floats[to][row * row_size..row * row_size + row_size].copy_from(x)
  }
}
