// Work on long runs of words, which one core can't load or store fast enough.

import parallel

pub const chunk_words = 1 << 14

pub fn clear(edit words: [Int]) {
  claim every word in words { word == 0 }

  words.parallel_chunks(chunk_words, (_, edit chunk) => chunk.fill(0))
}

pub fn copy_into(edit to: [Int], from: [Int]) {
  require to.size == from.size
  claim to == from

  to.parallel_chunks(
    chunk_words,
    (start, edit chunk) => chunk.copy_from(from[start..start + chunk.size]),
  )
}

// The destination has what the source had before, and no other word has changed.
pub spec fn is_copied(before: [Int], after: [Int], from: Int, to: Int, size: Int) -> Bool {
  after.size == before.size and every at in 0..after.size {
    after[at] == before.get(if to <= at < to + size { at - to + from } else { at })
  }
}

// The two may overlap.
pub fn copy_within(edit words: [Int], from: Size, to: Size, size: Size) {
  claim is_copied(old words, words, from, to, size)

  if from + size <= to {
    copy_into(edit words[to..][..size], words[..to][from..from + size])
  } else if to + size <= from {
    copy_into(edit words[..from][to..to + size], words[from..][..size])
  } else {
    words.copy_items(from, to, size)
  }
}

pub fn are_equal(left: [Int], right: [Int]) -> Bool {
  require left.size == right.size
  claim result == (left == right)

  matches = parallel.filled_by(
    left.size.ceil_div(chunk_words),
    at => left.chunk_up_to(at, chunk_words) == right.chunk_up_to(at, chunk_words),
  )

  prove every at in 0..left.size {
    if matches[at / chunk_words] { left[at] == right[at] }
  }

  matches.all(is_equal => is_equal)
}
