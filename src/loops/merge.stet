// Runs a loop in which each pass compares the next items of two runs, and copies one of them to a
// third. No processor can guess which, so the choice is made without a branch. What's compared of
// each item, which is its key, is worked out once, and for many items side by side.

import ../instructions { Register }
import ./columns { Bank, Program, Starts, View, max_anchors, set_starts }
import ./gate { Limit, passes_allowed }
import ./linear { Linear, Term, value_of }
import ./transfer { lanes }

// A pass takes the first side's item if its key is less than the second's.
pub data Merge {
  first: Side,
  second: Side,
  // These limit the passes of both sides together.
  limits: List<Limit>,
  to: Linear,
  item_size: u32,
  // What a pass of each side adds to a register.
  counters: List<(Register, Int, Int)>,
  anchors: List<List<Term>>,
  // Every key has these bits flipped, which is all of them if the greater one is taken.
  flipped: Int,
  items_are_keys: Bool,
}

pub data Side { from: Linear, limits: List<Limit>, keys: Program, key_column: u32 }

// The addresses of each side's next item and of where it goes, or else of where those have to stop.
data Cursors { first: Int, second: Int, to: Int }

// Returns how many passes it ran.
pub fn Merge.run(self, edit registers: [Int], edit words: [Int], edit banks: (Bank, Bank)) -> Int {
  size = Int(@item_size)
  start = Cursors {
    first: at(@first.from, registers),
    second: at(@second.from, registers),
    to: at(@to, registers),
  }

  var end = Cursors {
    first: end_of(start.first, passes_allowed(@first.limits, registers), size, words.size),
    second: end_of(start.second, passes_allowed(@second.limits, registers), size, words.size),
    to: end_of(start.to, passes_allowed(@limits, registers), size, words.size),
  }

  keep_unread(start.first, edit end.first, start.second, edit end.second, start.to, size)
  keep_unread(start.second, edit end.second, start.first, edit end.first, start.to, size)
  if not start.is_before(end) { return 0 }
  (firsts, seconds) = if @items_are_keys {
    merge_words(edit words, start, end)
  } else {
    @merge_by_keys(registers, edit words, edit banks, start, end)
  }

  for (register, by_first, by_second) in @counters {
    registers[register] += firsts * by_first + seconds * by_second
  }

  firsts + seconds
}

inline fn at(address: Linear, registers: [Int]) -> Int {
  value_of(address.terms, registers) + address.constant
}

// A run stops short of the last word of memory, so that there's always one to load ahead.
inline fn end_of(start: Int, items: Int, size: Int, word_count: Size) -> Int {
  end = start + items * size
  if end < word_count { end } else { start + (word_count - 1 - start) / size * size }
}

inline fn Cursors.is_before(self, end: Cursors) -> Bool {
  @first < end.first and @second < end.second and @to < end.to
}

// Keys are read ahead, so no pass may write over an item that a side has yet to take. If the side
// is ahead of where items go, then it's the other side's passes that close the gap.
inline fn keep_unread(
  side: Int,
  edit side_end: Int,
  other: Int,
  edit other_end: Int,
  to: Int,
  size: Int,
) {
  if side < to {
    if side_end > to { side_end = to - (to - side) % size }
  } else if other_end - other > side - to {
    other_end = other + (side - to) / size * size
  }
}

// Returns how many items each side gave. Each side's next word is loaded before it's known to be
// wanted, so that no comparison waits for memory.
inline fn merge_words(edit words: [Int], start: Cursors, end: Cursors) -> (Int, Int) {
  var next = copy start, a = words[start.first], b = words[start.second]
  while next.is_before(end) {
    (after_a, after_b, is_first) = (words[next.first + 1], words[next.second + 1], a < b)
    words[next.to] = min(a, b)
    next.first += Int(is_first)
    next.second += Int(not is_first)
    next.to += 1
    a = if is_first { after_a } else { a }
    b = if is_first { b } else { after_b }
  }

  (next.first - start.first, next.second - start.second)
}

// Which of a side's items its bank has the keys for, and the lane of the next one.
data Window { passed: Int = 0, lane: Int = 0, size: Int = 0 }

fn Merge.merge_by_keys(
  self,
  registers: [Int],
  edit words: [Int],
  edit banks: (Bank, Bank),
  start: Cursors,
  end: Cursors,
) -> (Int, Int) {
  var starts = [0; max_anchors], first = Window {}, second = Window {}, next = copy start
  set_starts(edit starts, @anchors, registers)
  while next.is_before(end) {
    if first.lane == first.size {
      @first.refill(
        edit first,
        (end.first - next.first) / @item_size,
        edit banks.0,
        registers,
        words,
        starts,
      )
    }

    if second.lane == second.size {
      @second.refill(
        edit second,
        (end.second - next.second) / @item_size,
        edit banks.1,
        registers,
        words,
        starts,
      )
    }

    // Each has one key more than is wanted, to be loaded ahead.
    first_keys = banks.0.words[@first.key_column][first.lane..=first.size]
    second_keys = banks.1.words[@second.key_column][second.lane..=second.size]
    (firsts, seconds) = @merge_items(first_keys, second_keys, edit words, next, end.to)
    (first.lane, second.lane) = (first.lane + firsts, second.lane + seconds)
    next.first += firsts * @item_size
    next.second += seconds * @item_size
    next.to += (firsts + seconds) * @item_size
  }

  (first.passed + first.lane, second.passed + second.lane)
}

inline fn Side.refill(
  self,
  edit window: Window,
  left: Int,
  edit bank: Bank,
  registers: [Int],
  words: [Int],
  starts: Starts,
) {
  view = View { before: words }
  if window.size == 0 and not @keys.setup.is_empty() {
    _ = bank.compute(@keys.setup, view, registers, starts, 0, lanes)
  }

  window = Window { passed: window.passed + window.size, size: min(left, lanes - 1) }
  _ = bank.compute(@keys.steps, view, [], starts, window.passed, window.size)
}

// A size that's known here makes each copy a few moves.
inline fn Merge.merge_items(
  self,
  a: [Int],
  b: [Int],
  edit words: [Int],
  start: Cursors,
  end: Int,
) -> (Int, Int) {
  match @item_size {
    1 => merge_sized(a, b, @flipped, edit words, start, end, 1)
    2 => merge_sized(a, b, @flipped, edit words, start, end, 2)
    3 => merge_sized(a, b, @flipped, edit words, start, end, 3)
    4 => merge_sized(a, b, @flipped, edit words, start, end, 4)
    5 => merge_sized(a, b, @flipped, edit words, start, end, 5)
    6 => merge_sized(a, b, @flipped, edit words, start, end, 6)
    7 => merge_sized(a, b, @flipped, edit words, start, end, 7)
    8 => merge_sized(a, b, @flipped, edit words, start, end, 8)
    else => merge_sized(a, b, @flipped, edit words, start, end, @item_size)
  }
}

inline fn merge_sized(
  first_keys: [Int],
  second_keys: [Int],
  flipped: Int,
  edit words: [Int],
  start: Cursors,
  end: Int,
  size: u32,
) -> (Int, Int) {
  var firsts = 0
  var seconds = 0
  var to = start.to
  var a = first_keys[0] ^ flipped
  var b = second_keys[0] ^ flipped
  (first, second): (Size, Size) = (start.first, start.second)
  while firsts < first_keys.size - 1 and seconds < second_keys.size - 1 and to < end {
    (after_a, after_b) = (first_keys[firsts + 1] ^ flipped, second_keys[seconds + 1] ^ flipped)
    (first_item, second_item, is_first) = (first + firsts * size, second + seconds * size, a < b)
    from = if is_first { first_item } else { second_item }
    words.copy_items(from, to, size)
    words.prefetch(from + 2 * lanes * Int(size))
    firsts += Int(is_first)
    seconds += Int(not is_first)
    to += size
    a = if is_first { after_a } else { a }
    b = if is_first { b } else { after_b }
  }

  (firsts, seconds)
}
