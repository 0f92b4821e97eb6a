// Runs a loop's passes side by side, a batch of them at a time.
//
// A batch is worked out in full before any of it is stored. So if one of its passes would fault or
// leave the loop, just those before it are stored, and the interpreter takes over from there.

import cpu/simd512
import ../instructions { Register }
import ../word { from_float, to_float }
import ./columns { Bank, Moving, Program, Starts, View, max_anchors, set_starts }
import ./gate { Limit }
import ./ledger { Ledger, Outset, Worth }
import ./linear { Term }
import ./prices { Price }
import ./schedule { Column }
import ./totals { add_floats, add_ints }
import ./transfer { BlockColumns, LaneCount, lanes, scatter, scatter_block }

pub data Batch {
  limits: List<Limit>,
  anchors: List<List<Term>>,
  extents: List<Extent>,
  counters: List<(Register, Int)>,
  program: Program,
  // The column of Bools that says which passes reach the top again, unless the limits decide that.
  goes_on: u32?,
  stores: List<Store>,
  block_stores: List<(Moving, BlockColumns)> = [],
  int_totals: List<Total>,
  float_totals: List<Total>,
  // Every pass writes these, so only the last one's values matter.
  results: List<(Spot, Column)>,
  worth: Worth,
  price: Price = Price {},
}

// The words that a pass uses in a stream that moves.
pub data Extent { first: Moving, size: Int }

// Only a batch's last `lasting` lanes are stored, since later passes write over the others.
pub data Store { to: Moving, from: Column, lasting: LaneCount }

// `terms` has the columns that each pass adds to it.
pub data Total { spot: Spot, terms: List<u32> }

// A home that's the same in every pass.
pub type Spot = register(Register) | word(Moving)

// Runs up to `passes` passes, which the limits have to allow, and returns how many it did. It stops
// where they're no longer worth running side by side.
pub fn Batch.run(
  self,
  passes: Int,
  edit registers: [Int],
  edit words: [Int],
  edit bank: Bank,
  edit ledger: Ledger,
) -> Int {
  var starts = [0; max_anchors], done = 0
  set_starts(edit starts, @anchors, registers)
  ledger.pay_for_setup(@price.setup)
  if not @set_up(edit bank, registers, words, starts) { return 0 }
  while done < passes {
    wanted: LaneCount = min(lanes, passes - done)
    outset = Outset { registers, words, starts }
    if not ledger.buy_batch(@worth, @price.for_batch(wanted), outset, done, wanted) { break }
    var count = bank.compute(@program.steps, View { before: words }, [], starts, done, wanted)
    if @goes_on is some(column) { count = bank.words[column][..count].find(0) else count }
    for Total { spot, terms } in @int_totals {
      count = add_ints(spot.get(starts, registers, words), bank.words, terms, count).1
    }

    if count < wanted { ledger.cut_batch(@worth, wanted, count) }
    if count == 0 { break }
    @store(bank, starts, done, count, edit words, 0)
    @update_spots(bank, starts, count, edit registers, edit words)
    done += count
    if count < lanes { break }
  }

  @advance(edit registers, done)
  done
}

// Returns false if every pass would fault.
pub fn Batch.set_up(self, edit bank: Bank, registers: [Int], words: [Int], starts: Starts) -> Bool {
  bank.compute(@program.setup, View { before: words }, registers, starts, 0, lanes) == lanes
}

pub fn Batch.advance(self, edit registers: [Int], passes: Int) {
  for (register, step) in @counters { registers[register] += step * passes }
}

// `words` is the part of memory that begins at `words_start`.
pub simd fn Batch.store(
  self,
  bank: Bank,
  starts: Starts,
  pass: Int,
  count: LaneCount,
  edit words: [Int],
  words_start: Int,
) {
  simd512.enable()
  for (to, block) in @block_stores {
    scatter_block(block, bank.floats, edit words, to.at(starts, pass) - words_start, to.step, count)
  }

  for Store { to, from, lasting } in @stores {
    first = max(0, count - lasting)
    start = to.at(starts, pass + first) - words_start
    if from.is_float {
      scatter(bank.floats[from.number][first..count], edit words, start, to.step, from_float)
    } else {
      scatter(bank.words[from.number][first..count], edit words, start, to.step, word => word)
    }
  }
}

fn Batch.update_spots(
  self,
  bank: Bank,
  starts: Starts,
  count: LaneCount,
  edit registers: [Int],
  edit words: [Int],
) {
  for Total { spot, terms } in @int_totals {
    (total, _) = add_ints(spot.get(starts, registers, words), bank.words, terms, count)
    spot.set(total, starts, edit registers, edit words)
  }

  for Total { spot, terms } in @float_totals {
    total = add_floats(to_float(spot.get(starts, registers, words)), bank.floats, terms, count)
    spot.set(from_float(total), starts, edit registers, edit words)
  }

  for (spot, column) in @results {
    spot.set(last_lane(bank, column, count), starts, edit registers, edit words)
  }
}

fn last_lane(bank: Bank, column: Column, count: LaneCount) -> Int {
  if column.is_float {
    from_float(bank.floats[column.number][count - 1])
  } else {
    bank.words[column.number][count - 1]
  }
}

pub fn Spot.get(self, starts: Starts, registers: [Int], words: [Int]) -> Int {
  match self {
    :register(register) => registers[register]
    :word(address) => words[address.at(starts, 0)]
  }
}

pub fn Spot.set(self, word: Int, starts: Starts, edit registers: [Int], edit words: [Int]) {
  match self {
    :register(register) => registers[register] = word
    :word(address) => words[address.at(starts, 0)] = word
  }
}
