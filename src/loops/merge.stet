// Runs a loop in which each pass compares the next items of two runs, and copies one of them to a
// third. No processor can guess which, so the choice is made without a branch. What's compared of
// each item, which is its key, is worked out once, and for many items side by side.

import ../bulk { is_copied }
import ../instructions { Register }
import ./columns { Bank, Program, Starts, View, max_anchors, set_starts }
import ./gate { Limit, all_allow, passes_allowed }
import ./ledger { Ledger }
import ./linear { Linear, Term, value_of }
import ./prices { Price }
import ./transfer { lanes }

// A pass takes the first side's item if its key is less than the second's.
pub data Merge {
  first: Side,
  second: Side,
  // These limit the passes of both sides together.
  limits: List<Limit>,
  to: Linear,
  item_size: u32,
  // What a pass of each side adds to a register.
  counters: List<(Register, Int, Int)>,
  anchors: List<List<Term>>,
  // Every key has these bits flipped, which is all of them if the greater one is taken.
  flipped: Int,
  items_are_keys: Bool,
  // What a pass earns in the ledger.
  worth: Int,
}

pub data Side { from: Linear, limits: List<Limit>, keys: Program, key_column: u32, price: Price }

// The time that its keys took, if it had `items` and gave some of them. They're worked out ahead.
inline fn Side.cost(self, items: Int, given: Int) -> Int {
  batches = max(1, given.ceil_div(lanes - 1))
  @price.setup + @price.flat * batches + @price.full * min(items, batches * (lanes - 1)) / lanes
}

// The addresses of each side's next item and of where it goes, or else of where those have to stop.
pub data Cursors { first: Int, second: Int, to: Int }

pub fn Merge.grow_banks(self, edit banks: (Bank, Bank)) {
  banks.0.grow_for(@first.keys)
  banks.1.grow_for(@second.keys)
}

// This is about the pass that comes once each side has given so many items, if `end` lets it run.
pub spec fn Merge.is_safe(
  self,
  registers: [Int],
  start: Cursors,
  end: Cursors,
  firsts: Int,
  seconds: Int,
) -> Bool {
  (first, second) = (start.first + firsts * @item_size, start.second + seconds * @item_size)
  to = start.to + (firsts + seconds) * @item_size
  if first < end.first and second < end.second and to < end.to {
    all_allow(@first.limits, registers, firsts)
      and all_allow(@second.limits, registers, seconds)
      and all_allow(@limits, registers, firsts + seconds)
      and (to + @item_size <= first or end.first <= to)
      and (to + @item_size <= second or end.second <= to)
  }
}

// Each side either ends before the result begins, or stays ahead of it until the other side ends.
pub spec fn Cursors.keeps_unread(self, end: Cursors) -> Bool {
  (end.first <= @to or end.second - @second <= @first - @to)
    and (end.second <= @to or end.first - @first <= @second - @to)
}

// Whether `end` is a whole number of items on from `start`.
spec fn is_whole(start: Int, end: Int, size: Int) -> Bool { size > 0 and (end - start) % size == 0 }

// Where the merge is now, and how far it can go.
pub inline fn Merge.bounds(self, registers: [Int], word_count: Size) -> (Cursors, Cursors) {
  // Whichever items it takes, each pass meets the limits, and spoils no item that a later one
  // wants.
  claim every firsts: Size {
    every seconds: Size {
      if @item_size > 0 { @is_safe(registers, result.0, result.1, firsts, seconds) }
    }
  }

  claim if @item_size > 0 { result.0.keeps_unread(result.1) }

  size = Int(@item_size)
  start = Cursors {
    first: at(@first.from, registers),
    second: at(@second.from, registers),
    to: at(@to, registers),
  }

  var end = Cursors {
    first: end_of(start.first, passes_allowed(@first.limits, registers), size, word_count),
    second: end_of(start.second, passes_allowed(@second.limits, registers), size, word_count),
    to: end_of(start.to, passes_allowed(@limits, registers), size, word_count),
  }

  keep_unread(start.first, edit end.first, start.second, edit end.second, start.to, size)
  keep_unread(start.second, edit end.second, start.first, edit end.first, start.to, size)
  (start, end)
}

// Returns how many passes it ran, or none if at least `max_words` are sure to be moved.
pub fn Merge.run(
  self,
  max_words: Int,
  edit registers: [Int],
  edit words: [Int],
  edit banks: (Bank, Bank),
  edit ledger: Ledger,
) -> Int? {
  (start, end) = @bounds(registers, words.size)
  if not start.is_before(end) { return 0 }
  if start.words_until(end) >= max_words { return none }
  (firsts, seconds) = if @items_are_keys {
    merge_words(edit words, start, end)
  } else {
    given = @merge_in_place(registers, edit words, edit banks, start, end)
    cost = @first.cost((end.first - start.first) / @item_size, given.0)
      + @second.cost((end.second - start.second) / @item_size, given.1)
    ledger.earn((given.0 + given.1) * @worth - cost)
    given
  }

  @advance(edit registers, firsts, seconds)
  firsts + seconds
}

pub inline fn Merge.advance(self, edit registers: [Int], firsts: Int, seconds: Int) {
  for (register, by_first, by_second) in @counters {
    registers[register] += firsts * by_first + seconds * by_second
  }
}

inline fn at(address: Linear, registers: [Int]) -> Int {
  value_of(address.terms, registers) + address.constant
}

// A run stops short of the last word of memory, so that there's always one to load ahead.
inline fn end_of(start: Int, items: Int, size: Int, word_count: Size) -> Int {
  claim if size > 0 and items >= 0 {
    is_whole(start, result, size) and result <= start + items * size
  }

  end = start + items * size
  if end < word_count { end } else { start + (word_count - 1 - start) / size * size }
}

inline fn Cursors.is_before(self, end: Cursors) -> Bool {
  @first < end.first and @second < end.second and @to < end.to
}

pub inline fn Cursors.words_until(self, end: Cursors) -> Int {
  min(min(end.first - @first, end.second - @second), end.to - @to)
}

// Keys are read ahead, so no pass may write over an item that a side has yet to take. If the side
// is ahead of where items go, then it's the other side's passes that close the gap.
inline fn keep_unread(
  side: Int,
  edit side_end: Int,
  other: Int,
  edit other_end: Int,
  to: Int,
  size: Int,
) {
  claim if is_whole(side, old side_end, size) and is_whole(other, old other_end, size) {
    is_whole(side, side_end, size)
      and is_whole(other, other_end, size)
      and side_end <= old side_end
      and other_end <= old other_end
      and (side_end <= to or other_end - other <= side - to)
  }

  if side < to {
    if side_end > to { side_end = to - (to - side) % size }
  } else if other_end - other > side - to {
    other_end = other + (side - to) / size * size
  }
}

// How many of a plain merge's first passes take from the first side.
spec fn plain_firsts(words: [Int], start: Cursors, passes: Int) -> Int {
  if passes <= 0 { return 0 }
  firsts = plain_firsts(words, start, passes - 1)
  (a, b) =
    (words.get(start.first + firsts) else 0, words.get(start.second + passes - 1 - firsts) else 0)
  if a < b { firsts + 1 } else { firsts }
}

// Each pass has stored the word that a plain merge takes, and no other word has changed.
spec fn is_merged(before: [Int], after: [Int], start: Cursors, passes: Int) -> Bool {
  after.size == before.size and every at in 0..after.size {
    after[at] == before.get(
      if start.to <= at < start.to + passes {
        plain_source(before, start, at - start.to)
      } else {
        at
      }
    )
  }
}

spec fn plain_source(words: [Int], start: Cursors, pass: Int) -> Int {
  firsts = plain_firsts(words, start, pass)
  if plain_firsts(words, start, pass + 1) > firsts {
    start.first + firsts
  } else {
    start.second + pass - firsts
  }
}

// Returns how many items each side gave. Each side's next word is loaded before it's known to be
// wanted, so that no comparison waits for memory.
inline fn merge_words(edit words: [Int], start: Cursors, end: Cursors) -> (Int, Int) {
  claim if start.keeps_unread(end) {
    is_merged(old words, words, start, result.0 + result.1)
      and result.0 == plain_firsts(old words, start, result.0 + result.1)
  }

  var next = copy start, a = words[start.first], b = words[start.second]
  while next.is_before(end) {
    spec passes = next.to - start.to

    invariant passes == next.first - start.first + next.second - start.second
    invariant if start.keeps_unread(end) {
      is_merged(old words, words, start, passes)
        and next.first == start.first + plain_firsts(old words, start, passes)
        and if next.is_before(end) {
          a == (old words).get(next.first) and b == (old words).get(next.second)
        }
    }

    (after_a, after_b, is_first) = (words[next.first + 1], words[next.second + 1], a < b)
    words[next.to] = min(a, b)
    next.first += Int(is_first)
    next.second += Int(not is_first)
    next.to += 1
    a = if is_first { after_a } else { a }
    b = if is_first { b } else { after_b }
  }

  (next.first - start.first, next.second - start.second)
}

pub inline fn Merge.starts(self, registers: [Int]) -> Starts {
  var starts = [0; max_anchors]
  set_starts(edit starts, @anchors, registers)
  starts
}

pub inline fn Merge.set_up(
  self,
  edit banks: (Bank, Bank),
  registers: [Int],
  words: [Int],
  starts: Starts,
) {
  if @first.keys.setup.is_empty() and @second.keys.setup.is_empty() { return }
  _ = banks.0.compute(@first.keys.setup, View { before: words }, registers, starts, 0, lanes)
  _ = banks.1.compute(@second.keys.setup, View { before: words }, registers, starts, 0, lanes)
}

fn Merge.merge_in_place(
  self,
  registers: [Int],
  edit words: [Int],
  edit banks: (Bank, Bank),
  start: Cursors,
  end: Cursors,
) -> (Int, Int) {
  starts = @starts(registers)
  @set_up(edit banks, registers, words, starts)
  @merge_by_keys(edit words, none, start, end, (0, 0), starts, edit banks)
}

// Fills `result` from the `after` of `source`, in which each side has already `given` some items
// since `start`. Returns how many the first side has then given in all.
pub fn Merge.fill(
  self,
  edit result: [Int],
  source: View,
  start: Cursors,
  given: (Int, Int),
  starts: Starts,
  edit banks: (Bank, Bank),
) -> Int {
  first = start.first - source.after_start + given.0 * @item_size
  second = start.second - source.after_start + given.1 * @item_size
  end = Cursors { first: first + result.size, second: second + result.size, to: result.size }
  @merge_by_keys(
    edit result,
    source,
    Cursors { first, second, to: 0 },
    end,
    given,
    starts,
    edit banks,
  ).0
}

// Which of a side's items its bank has the keys for, and the lane of the next one.
data Window { passed: Int, lane: Int = 0, size: Int = 0 }

// The items come from `words` too, unless there's a `source`.
inline fn Merge.merge_by_keys(
  self,
  edit words: [Int],
  source: View?,
  start: Cursors,
  end: Cursors,
  given: (Int, Int),
  starts: Starts,
  edit banks: (Bank, Bank),
) -> (Int, Int) {
  var first = Window { passed: given.0 }, second = Window { passed: given.1 }, next = copy start
  size = Int(@item_size)

  // allow(may-not-terminate): each time around moves at least one item.
  while next.is_before(end) {
    view = source else View { before: words }
    if first.lane == first.size {
      @first.refill(edit first, (end.first - next.first) / size, edit banks.0, view, starts)
    }

    if second.lane == second.size {
      @second.refill(edit second, (end.second - next.second) / size, edit banks.1, view, starts)
    }

    keys = Keys {
      first: banks.0.words[@first.key_column][first.lane..=first.size],
      second: banks.1.words[@second.key_column][second.lane..=second.size],
      flipped: @flipped,
    }

    // A size that's known here makes each copy a few moves.
    (firsts, seconds) = match @item_size {
      1 => keys.merge(edit words, source, next, end.to, 1)
      2 => keys.merge(edit words, source, next, end.to, 2)
      3 => keys.merge(edit words, source, next, end.to, 3)
      4 => keys.merge(edit words, source, next, end.to, 4)
      5 => keys.merge(edit words, source, next, end.to, 5)
      6 => keys.merge(edit words, source, next, end.to, 6)
      7 => keys.merge(edit words, source, next, end.to, 7)
      8 => keys.merge(edit words, source, next, end.to, 8)
      else => keys.merge(edit words, source, next, end.to, @item_size)
    }

    (first.lane, second.lane) = (first.lane + firsts, second.lane + seconds)
    next.first += firsts * size
    next.second += seconds * size
    next.to += (firsts + seconds) * size
  }

  (first.passed + first.lane, second.passed + second.lane)
}

inline fn Side.refill(
  self,
  edit window: Window,
  left: Int,
  edit bank: Bank,
  view: View,
  starts: Starts,
) {
  window = Window { passed: window.passed + window.size, size: min(left, lanes - 1) }
  _ = bank.compute(@keys.steps, view, [], starts, window.passed, window.size)
}

// Each side has one key more than is wanted, to be loaded ahead.
data Keys { first: [Int], second: [Int], flipped: Int }

inline fn Keys.merge(
  self,
  edit words: [Int],
  source: View?,
  start: Cursors,
  end: Int,
  size: u32,
) -> (Int, Int) {
  var firsts = 0, seconds = 0, to = start.to
  var a = @first[0] ^ @flipped, b = @second[0] ^ @flipped
  (first, second): (Size, Size) = (start.first, start.second)
  while firsts < @first.size - 1 and seconds < @second.size - 1 and to < end {
    (after_a, after_b) = (@first[firsts + 1] ^ @flipped, @second[seconds + 1] ^ @flipped)
    (first_item, second_item, is_first) = (first + firsts * size, second + seconds * size, a < b)
    move_item(edit words, source, if is_first { first_item } else { second_item }, to, size)
    firsts += Int(is_first)
    seconds += Int(not is_first)
    to += size
    a = if is_first { after_a } else { a }
    b = if is_first { b } else { after_b }
  }

  (firsts, seconds)
}

inline fn move_item(edit words: [Int], source: View?, from: Int, to: Int, size: u32) {
  claim if source is some(view) {
    words == (old words)[..to] + view.after[from..from + size] + (old words)[to + size..]
  } else {
    is_copied(old words, words, from, to, size)
  }

  ahead = from + 2 * lanes * Int(size)
  if source is some(view) {
    words[to..to + size].copy_from(view.after[from..from + size])
    view.after.prefetch(ahead)
  } else {
    words.copy_items(from, to, size)
    words.prefetch(ahead)
  }
}
