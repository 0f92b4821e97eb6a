// Spreads a long merge over the cores. Each part fills its own share of the result, and finds where
// to start on each side by a search, which is right if the sides are sorted. A script's sides might
// not be, so a part only counts if it started where the one before it ended.

import parallel
import ./columns { Bank, Starts, View }
import ./merge { Cursors, Merge, Side }

// Runs as many passes as are worth sharing, and returns how many that was.
pub fn spread_merge(
  merge: Merge,
  min_words: Size,
  edit registers: [Int],
  edit words: [Int],
  edit parts: [(Bank, Bank)],
) -> Int {
  var done = 0

  // allow(may-not-terminate): each round moves at least one item.
  loop {
    (start, end) = merge.bounds(registers, words.size)

    // These passes will be run whichever items they take, and so will mend what a wrong part wrote.
    share = start.words_until(end) / merge.item_size / parts.size
    if share == 0 or start.words_until(end) < min_words { return done }
    (firsts, seconds) = run_round(merge, start, share, registers, edit words, edit parts)
    merge.advance(edit registers, firsts, seconds)
    done += firsts + seconds
    if firsts + seconds < share * parts.size { return done }
  }
}

// Gives each part `share` passes, and returns how many items each side gave.
fn run_round(
  merge: Merge,
  start: Cursors,
  share: Int,
  registers: [Int],
  edit words: [Int],
  edit parts: [(Bank, Bank)],
) -> (Int, Int) {
  size = share * parts.size * merge.item_size
  are_before = max(start.first, start.second) + size <= start.to
  if not are_before and min(start.first, start.second) < start.to + size { return (0, 0) }

  starts = merge.starts(registers)
  for edit banks in parts { merge.set_up(edit banks, registers, words, starts) }

  // How many items the first side had given when each part started, and when it ended.
  var progress = List.filled(parts.size, (0, 0))
  words.edit_split(
    start.to,
    (edit before, edit rest) => rest.edit_split(size, (edit result, edit after) => {
      source = if are_before {
        View { before: [], after: before }
      } else {
        View { before: [], after, after_start: start.to + size }
      }

      parallel.each_index(parts.size, number => {
        edit own = result.chunk(number, share * merge.item_size)
        edit banks = parts[number]
        firsts = firsts_among(merge, number * share, source, starts, edit banks)
        progress[number] = (
          firsts,
          merge.fill(
            edit own,
            source,
            start,
            (firsts, number * share - firsts),
            starts,
            edit banks,
          ),
        )
      })
    }),
  )

  var count = 1
  while count < parts.size and progress[count].0 == progress[count - 1].1 { count += 1 }
  (progress[count - 1].1, count * share - progress[count - 1].1)
}

// How many of the next `passes` take from the first side, if both sides are sorted.
fn firsts_among(
  merge: Merge,
  passes: Int,
  source: View,
  starts: Starts,
  edit banks: (Bank, Bank),
) -> Int {
  var low = 0, high = passes
  while low < high {
    middle = (low + high) / 2
    first = key_of(merge.first, middle, source, starts, edit banks.0)
    second = key_of(merge.second, passes - 1 - middle, source, starts, edit banks.1)
    if (first ^ merge.flipped) < (second ^ merge.flipped) {
      low = middle + 1
    } else {
      high = middle
    }
  }

  low
}

fn key_of(side: Side, item: Int, source: View, starts: Starts, edit bank: Bank) -> Int {
  _ = bank.compute(side.keys.steps, source, [], starts, item, 1)
  bank.words[side.key_column][0]
}
