// Spreads a long run of batches over the cores. Each part of the run gets its own items to change.
//
// If neighboring passes share items, the parts are wrong near each seam between them. But no pass's
// effect reaches far, so the items around a seam are first worked out in a copy, which then mends
// it.

import parallel
import ../word { from_float, to_float }
import ./batch { Batch, Extent }
import ./columns { Bank, Moving, Starts, View, max_anchors, set_starts }
import ./ledger { Ledger, Outset }
import ./totals { add_floats }
import ./transfer { LaneCount, lanes, row_size }

// A part's passes, if it has no totals or just one. This bounds the terms that wait to be added.
const max_part_passes = 8192
const max_seam_words = 1 << 14

// A package can't ask how many cores there are. Counting on this share of one core's time keeps a
// loop from being much slower on one, and loses little of its gain on four.
const percent_on_cores = 40

pub type Spread {
  // The one stream that's stored to, if any. Its step is taken as the size of an item.
  changed: Moving?,
  others: List<Extent>,
  // How many later items a pass uses beyond its own, and how many on each side of a seam are wrong.
  overhang: Int = 0,
  reach: Int = 0,
  // The columns of all the totals' terms, and where each is among those that a part saves.
  terms: List<u32>,
  positions: List<u32>,
}

// Returns none if a pass could fault or leave the loop, since later parts would be stored by then.
pub fn Spread.of(batch: Batch) -> Spread? {
  steps = batch.program.steps
  if batch.goes_on is not none
      or not batch.int_totals.is_empty()
      or not batch.results.is_empty()
      or steps.any(step => step.action is :int(_) | :to_int) {
    return none
  }

  stored = batch.stores.map(store => store.to) + batch.block_stores.map(((to, _)) => to)
  terms = batch.float_totals.flat_map(total => total.terms)
  if terms.size * lanes > max_part_passes { return none }
  positions = List.filled_by(terms.size, at => u32(at))
  first = stored.first() else return Spread { changed: none, others: [], terms, positions }
  if first.step < 0 or stored.any(to => to.anchor != first.anchor) { return none }

  own = batch.extents.first_where(each => each.first.anchor == first.anchor)
    else panic("every store is in an extent")
  overhang = (own.size - 1) / first.step
  reach = if overhang == 0 { 0 } else { overhang + longest_delay(batch) }
  if reach > 0
      and (4 * reach > lanes or 4 * reach * first.step > max_seam_words or not terms.is_empty()) {
    return none
  }

  Spread {
    changed: own.first,
    others: batch.extents.filter(each => each != own),
    overhang,
    reach,
    terms,
    positions,
  }
}

// How many passes back a value can have come from.
fn longest_delay(batch: Batch) -> Int {
  batch.program.steps.sum(step => if step.action is :delay_words(_, lag) | :delay_floats(_, lag) {
    Int(lag)
  } else {
    0
  })
}

// What one core works with. It's kept from one run to the next.
pub data Part { bank: Bank = Bank {}, terms: List<[F64; lanes]> = [], seam: List<Int> = [] }

// Runs fewer than `passes` passes, and returns how many.
pub fn Spread.run(
  self,
  batch: Batch,
  passes: Int,
  edit registers: [Int],
  edit words: [Int],
  edit parts: [Part],
  edit ledger: Ledger,
) -> Int {
  var starts = [0; max_anchors], done = 0
  set_starts(edit starts, batch.anchors, registers)
  if not @is_apart(starts, passes) { return 0 }
  most_batches = max_part_passes / lanes / max(1, @terms.size)
  for edit part in parts {
    part.bank.grow_for(batch.program)
    part.terms.grow_to(most_batches * @terms.size, [0.0; lanes])
    ledger.pay_for_setup(batch.price.setup)
    if not batch.set_up(edit part.bank, registers, words, starts) { return 0 }
  }

  cost = batch.price.for_batch(lanes) * percent_on_cores / 100

  // allow(may-not-terminate): a round is longer than its overhang.
  loop {
    wanted = parts.size * min(most_batches, (passes - 1 - done) / (lanes * parts.size))
    bought =
      ledger.buy_batches(batch.worth, cost, Outset { registers, words, starts }, done, wanted)
    size = lanes * (bought / parts.size)
    if size == 0 { break }
    @run_round(batch, starts, done, size, edit words, edit parts)
    @add_terms(batch, parts, size, starts, edit registers, edit words)
    done += size * parts.size - @overhang
  }

  batch.advance(edit registers, done)
  done
}

// Whether the items that are changed are clear of all that's only read, over the whole run.
fn Spread.is_apart(self, starts: Starts, passes: Int) -> Bool {
  claim if result and @changed is some(items) {
    every other in @others {
      every pass in 0..passes {
        (start, used) = (
          starts[items.anchor] + items.offset,
          starts[other.first.anchor] + other.first.offset + other.first.step * pass,
        )
        used + other.size <= start or start + items.step * passes <= used
      }
    }
  }

  changed = @changed else return true
  @others.all(other => {
    (first, last) = (other.first.at(starts, 0), other.first.at(starts, passes - 1))
    max(first, last) + other.size <= changed.at(starts, 0)
      or changed.at(starts, passes) <= min(first, last)
  })
}

// Gives each part `size` items, starting with that of `pass`.
fn Spread.run_round(
  self,
  batch: Batch,
  starts: Starts,
  pass: Int,
  size: Int,
  edit words: [Int],
  edit parts: [Part],
) {
  (start, stride) = @changed.map(first => (first.at(starts, pass), first.step)) else (words.size, 0)
  end = start + parts.size * size * stride
  words.edit_split(
    start,
    (edit before, edit rest) => rest.edit_split(end - start, (edit items, edit after) => {
      outside = View { before, after, after_start: end }
      for number in 1..if @reach == 0 { 0 } else { parts.size } {
        edit part = parts[number]
        first = number * size - 2 * @reach
        part.seam.clear()
        part.seam.extend(items[first * stride..(first + 4 * @reach) * stride])
        @run_part(
          batch,
          starts,
          pass + first,
          4 * @reach,
          outside,
          edit part.seam,
          edit part.bank,
          edit part.terms,
        )
      }

      parallel.each_index(parts.size, number => {
        edit own = items.chunk(number, size * stride)
        edit part = parts[number]
        @run_part(
          batch,
          starts,
          pass + number * size,
          size,
          outside,
          edit own,
          edit part.bank,
          edit part.terms,
        )
      })

      for number in 1..parts.size {
        first = (number * size - @reach) * stride
        items[first..first + 2 * @reach * stride].copy_from(
          parts[number].seam[@reach * stride..3 * @reach * stride]
        )
      }
    }),
  )
}

// Runs those passes that need just the `size` items in `own`, which starts with that of `first`.
fn Spread.run_part(
  self,
  batch: Batch,
  starts: Starts,
  first: Int,
  size: Int,
  outside: View,
  edit own: [Int],
  edit bank: Bank,
  edit terms: [[F64; lanes]],
) {
  own_start = @changed.map(changed => changed.at(starts, first)) else 0
  passes = size - @overhang
  for done in 0..passes by lanes {
    count: LaneCount = min(lanes, passes - done)
    _ = bank.compute(
      batch.program.steps,
      View { ..outside, own, own_start },
      [],
      starts,
      first + done,
      count,
    )
    batch.store(bank, starts, first + done, count, edit own, own_start)
    for at, column in @terms { terms[done / lanes * @terms.size + at] = bank.floats[column] }
  }
}

fn Spread.add_terms(
  self,
  batch: Batch,
  parts: [Part],
  size: Int,
  starts: Starts,
  edit registers: [Int],
  edit words: [Int],
) {
  var first = 0
  for total in batch.float_totals {
    var sum = to_float(total.spot.get(starts, registers, words))
    for part in parts {
      for columns in part.terms[..size / lanes * @terms.size].chunks(@terms.size) {
        sum = add_floats(sum, columns, @positions[first..first + total.terms.size], lanes)
      }
    }

    total.spot.set(from_float(sum), starts, edit registers, edit words)
    first += total.terms.size
  }
}
