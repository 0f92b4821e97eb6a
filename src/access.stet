// The interpreter's steps on memory: finding an item or a slice, copying words, and resizing an
// array. They take plain numbers, and know nothing of instructions, so that they can be proved.

import ../errors { Cause }
import ./bulk { is_copied }

// An instruction would read a word that isn't there. Only a run that's given part of the machine's
// memory can do that, or write past the end.
pub data OutOfReach {}

pub inline fn load(words: [Int], address: Int) -> Int fails OutOfReach {
  words.get(address) else fail OutOfReach {}
}

// Returns the address of some words that are about to be read.
pub inline fn reach(words: [Int], address: Int, size: Int) -> Int fails OutOfReach {
  if address < 0 or address > words.size - size { fail OutOfReach {} }
  address
}

pub inline fn item_address(first: Int, length: Int, stride: u32, index: Int) -> Int fails Cause {
  claim succeeds == (0 <= index < length)
  claim if succeeds { result == first + index * stride }
  claim if succeeds {
    first <= result and result + stride <= first + length * stride
  }

  if not 0 <= index < length { fail :index_out_of_range(index, length) }
  first + index * stride
}

// Returns the address of a slice's first item, and how many it has.
pub inline fn slice_of(first: Int, length: Int, stride: u32, start: Int, end: Int) -> (Int, Int)
    fails Cause {
  claim succeeds == (0 <= start <= end <= length)
  claim if succeeds {
    result.0 == first + start * stride and result.1 == end - start
  }

  // A slice never reaches a word outside its array.
  claim if succeeds {
    result.1 >= 0 and first <= result.0 and result.0 + result.1 * stride <= first + length * stride
  }

  if not 0 <= start <= end <= length { fail :slice_out_of_range(start, end, length) }
  (first + start * stride, end - start)
}

pub inline fn check_length(length: Int, room: Int) fails Cause {
  claim succeeds == (0 <= length <= room)

  if length < 0 { fail :negative_length(length) }
  if length > room { fail :exceeds_room(length, room) }
}

pub inline fn longer_by(count: Int, length: Int, room: Int) -> Int fails Cause {
  claim succeeds == (0 <= length + count <= room)
  claim if succeeds { result == length + count }

  // Only an array whose items take no words can be long enough to overflow.
  wanted = length.checked_add(count) else fail :overflow
  check_length(wanted, room)
  wanted
}

pub inline fn length_after_insertion(length: Int, room: Int, index: Int, count: Int) -> Int
    fails Cause {
  claim if count >= 0 {
    succeeds == (0 <= index <= length and length + count <= room)
  }

  claim if succeeds { 0 <= index <= length and result == length + count }

  if not 0 <= index <= length { fail :index_out_of_range(index, length) }
  longer_by(count, length, room)
}

// Inserts the `count` items that are at `from`, and returns how many words it wrote.
pub fn insert_items(
  edit words: [Int],
  first: Int,
  length: Int,
  stride: u32,
  index: Int,
  from: Int,
  count: Int,
) -> Int fails OutOfReach {
  require 0 <= index <= length, count >= 0

  spec gap_start = first + index * stride
  spec gap_end = first + (index + count) * stride
  spec old_end = first + length * stride
  spec new_end = first + (length + count) * stride
  spec from_end = from + count * stride

  claim if 0 <= first and new_end <= words.size and 0 <= from and from_end <= words.size {
    succeeds
  }

  claim if fails or count == 0 { words == old words }

  // No item is lost or put out of order, and no other array changes, wherever the new items are.
  claim every word in 0..words.size {
    if word < gap_start or word >= new_end { words[word] == (old words)[word] }
  }

  claim if succeeds and count > 0 {
    every word in gap_start..old_end { words[word + count * stride] == (old words)[word] }
  }

  // The gap gets what the source had before, unless that was in the array's spare room.
  claim if succeeds and (from_end <= old_end or from >= new_end) {
    every word in gap_start..gap_end { words[word] == (old words)[word - gap_start + from] }
  }

  (gap, end, size) = (first + index * stride, first + length * stride, count * stride)
  if size == 0 { return 0 }
  _ = (reach(words, gap, end + size - gap), reach(words, from, size))
  copy_words(edit words, gap, gap + size, end - gap)

  // The new items may be among those that have just moved. A run that starts below the gap is still
  // whole, since it ends before the gap does, and the gap still has its old words.
  copy_words(edit words, if gap <= from < end { from + size } else { from }, gap, size)
  end + size - gap
}

pub inline fn move_last_item(edit words: [Int], first: Int, length: Int, stride: u32, index: Int)
    fails Cause | OutOfReach {
  spec is_in_memory = 0 <= first and first + length * stride <= words.size

  claim if is_in_memory { succeeds == (0 <= index < length) }
  claim if fails { words == old words }
  claim if succeeds {
    0 <= index < length
      and is_copied(old words, words, first + (length - 1) * stride, first + index * stride, stride)
  }

  to = item_address(first, length, stride, index)
  copy_words(edit words, reach(words, first + (length - 1) * stride, stride), to, stride)
}

// The words beyond an array's length may still have the items that were removed.
pub inline fn clear_new_items(edit words: [Int], first: Int, length: Int, stride: u32, wanted: Int)
    fails OutOfReach {
  claim every word in 0..words.size {
    is_new = succeeds and first + length * stride <= word < first + wanted * stride
    words[word] == if is_new { 0 } else { (old words)[word] }
  }

  if wanted <= length { return }
  size = (wanted - length) * stride
  start = reach(words, first + length * stride, size)
  words[start..start + size].fill(0)
}

// The two may overlap.
pub inline fn copy_words(edit words: [Int], from: Int, to: Int, size: Int) {
  claim every index in 0..words.size {
    words[index] == (old words)[if to <= index < to + size { index - to + from } else { index }]
  }

  // A size that's known here becomes a few moves, in place of a call.
  if size == 1 { return words.copy_items(from, to, 1) }
  match size {
    2 => words.copy_items(from, to, 2)
    3 => words.copy_items(from, to, 3)
    4 => words.copy_items(from, to, 4)
    5 => words.copy_items(from, to, 5)
    6 => words.copy_items(from, to, 6)
    7 => words.copy_items(from, to, 7)
    8 => words.copy_items(from, to, 8)
    else => words.copy_items(from, to, size)
  }
}

// Two values of one type are either in the same place or apart, since no type contains itself.
pub inline fn swap_words(edit words: [Int], first: Int, second: Int, size: Int) {
  if size == 1 { return words.swap(first, second) }
  for lane in 0..size { words.swap(first + lane, second + lane) }
}
