// A machine's memory is one list of words. The host's arrays come first, and frames are stacked
// after them. Arrays only come, go and move between scripts, when nothing holds an address.

import ../errors { Cause, Mistake }
import ../script { Type }
import ./bulk { chunk_words }
import ./catalog { check_count }
import ./descriptors { DescriptorId }

// Its items are `stride` words apart, with nothing between them. It has the words of its whole
// room, but those beyond its length may hold anything.
pub data Array {
  item: Type,
  descriptor: DescriptorId,
  stride: u32,
  address: Size,
  length: Size,
  room: Size,
}

fn Array.size(self) -> Size { @room * @stride }

fn Array.address_of(self, index: Int) -> Int { @address + index * @stride }

pub spec fn Array.end(self) -> Int { @address + @room * @stride }

pub spec fn Array.is_apart_from(self, other: Array) -> Bool {
  min(@end(), other.end()) <= max(@address, other.address)
}

// Whether it's the same array as it was, with the same words, wherever those are now.
pub spec fn Array.is_intact(self, words: [Int], was: Array, old_words: [Int]) -> Bool {
  self == (Array { ..was, address: @address }) and every at in 0..@room * @stride {
    words.get(@address + at) == old_words.get(was.address + at)
  }
}

pub spec fn Array.has_items_of(self, words: [Int], was: Array, old_words: [Int]) -> Bool {
  every at in 0..was.length * was.stride {
    words.get(@address + at) == old_words.get(was.address + at)
  }
}

// The same part of each item in a range of an array.
pub data Column { address: Size, width: u32, stride: u32, length: Size }

// The whole items from `start` to just before `end`.
pub fn Array.column(self, start: Int, end: Int) -> Column fails Mistake {
  claim succeeds == (0 <= start <= end <= @length)
  claim if succeeds {
    result.address == @address + start * @stride and result.length == end - start
  }

  // The host never reaches a word beyond the array's length.
  claim if succeeds {
    result.width <= result.stride
      and @address <= result.address
      and result.address + result.length * result.stride <= @address + @length * @stride
  }

  if not 0 <= start <= end <= @length { fail :slice_out_of_range(start, end, @length) }
  Column { address: @address_of(start), width: @stride, stride: @stride, length: end - start }
}

pub type Memory {
  pub words: List<Int> = [],
  pub readonly arrays: Map<Text, Array> = Map(),
  pub readonly stack_start: Size = 0,
  // The words below the stack that belonged to arrays that have been removed, moved or given less
  // room.
  gap_words: Size = 0,
  max_words: Size,
}
  // No two arrays share a word, and none shares one with the stack.
  claim every _, array in @arrays { array.end() <= @stack_start }
  claim are_apart(@arrays.values())
  claim every _, array in @arrays { array.length <= array.room }
  // The arrays take just the words of their rooms, and those are within the limit.
  claim @stack_start - @gap_words == @arrays.values().sum(array => array.room * array.stride)
  claim @stack_start - @gap_words <= @max_words
  // So with their gaps, they stay within twice the limit.
  claim every pub method {
    if 2 * (old @gap_words) <= old @stack_start { 2 * @gap_words <= @stack_start }
  }

// Whether every array but one is just as it was.
pub spec fn Memory.keeps_others(self, before: Memory, changed: Str) -> Bool {
  every name: Text { name == changed or @keeps(before, name) }
}

spec fn Memory.keeps(self, before: Memory, name: Str) -> Bool {
  match (@arrays.get(name), before.arrays.get(name)) {
    (some(array), some(was)) => array.is_intact(@words, was, before.words)
    (array, was) => array is none and was is none
  }
}

pub fn Memory.new(max_words: Size) -> Memory { Memory { max_words } }

pub fn Memory.array_words(self) -> Size {
  claim result == @arrays.values().sum(array => array.room * array.stride)

  @stack_start - @gap_words
}

// Adds an array whose items are all zero.
pub fn Memory.add_array(
  edit self,
  name: Str,
  item: Type,
  descriptor: DescriptorId,
  stride: u32,
  length: Size,
  room: Size,
) fails Mistake {
  spec fits = old @stack_start - old @gap_words + room * stride <= old @max_words

  claim succeeds == (length <= room and fits and not (old @arrays).has(name))
  claim if fails { identical(self, old self) }
  claim if succeeds and old @words.size >= old @stack_start {
    @words.size >= @stack_start
      and @keeps_others(old self, name)
      and @arrays.get(name) is some(added)
      and added == (Array { item, descriptor, stride, address: added.address, length, room })
      and every at in added.address..added.end() { @words.get(at) == 0 }
  }

  if @arrays.has(name) { fail :duplicate_name(name) }
  if length > room { fail :exceeds_room(length, room) }
  size = room.checked_mul(stride) else fail :out_of_memory
  if size > @max_words - @array_words() { fail :out_of_memory }

  @arrays[name] = Array { item, descriptor, stride, address: @stack_start, length, room }
  @words.truncate(@stack_start)
  @words.grow_by(size, 0)
  @stack_start += size
}

// Drops items from the end of an array, or adds ones that are all zero.
pub fn Memory.set_length(edit self, name: Str, length: Int) fails Mistake {
  claim succeeds == ((old @arrays).get(name) is some(was) and 0 <= length <= was.room)
  claim if fails { identical(self, old self) }
  claim @keeps_others(old self, name) and @words.size == old @words.size
  claim if succeeds and (old @arrays).get(name) is some(was) {
    @arrays.get(name) == (Array { ..was, length }) and every at in 0..length * was.stride {
      @words.get(was.address + at)
        == if at < was.length * was.stride { (old @words).get(was.address + at) } else { 0 }
    }
  }

  edit array = @arrays.get(name) else fail :unknown_variable(name)
  if length < 0 { fail :negative_length(length) }
  if length > array.room { fail :exceeds_room(length, array.room) }
  if length > array.length {
    bulk.clear(edit @words[array.address_of(array.length)..array.address_of(length)])
  }

  array.length = length
}

// Takes the length that a script has left an array with. The script has set any new items.
pub fn Memory.record_length(edit self, name: Str, length: Size) {
  require @arrays.get(name) is some(array) and length <= array.room
  claim @arrays.get(name) == (old @arrays).get(name).map(was => Array { ..was, length })
  claim @keeps_others(old self, name) and @words == old @words

  @arrays[name].length = length
}

pub fn Memory.remove_array(edit self, name: Str) fails Mistake {
  claim succeeds == (old @arrays).has(name)
  claim not @arrays.has(name) and @keeps_others(old self, name)
  claim if old @words.size >= old @stack_start { @words.size >= @stack_start }
  claim if old @words.size <= (old self).limit() { @words.size <= @limit() }

  removed = @arrays.swap_remove(name) else fail :unknown_variable(name)
  @gap_words += removed.size()

  // Waiting until the gaps outweigh the arrays keeps a long run of removals from being quadratic.
  if @gap_words > @array_words() { @compact() }
}

pub fn Memory.set_room(edit self, name: Str, room: Int) fails Mistake {
  claim succeeds
    == ((old @arrays).get(name) is some(was)
      and was.length <= room <= 1 << 56
      and (old self).array_words() + (room - was.room) * was.stride <= old @max_words)
  claim if fails { identical(self, old self) }
  claim if succeeds and old @words.size >= old @stack_start {
    @words.size >= @stack_start
      and @keeps_others(old self, name)
      and (old @arrays).get(name) is some(was)
      and @arrays.get(name) is some(array)
      and array == (Array { ..was, address: array.address, room })
      and array.has_items_of(@words, was, old @words)
  }

  claim if old @words.size <= (old self).limit() { @words.size <= @limit() }

  array = copy @arrays.get(name) else fail :unknown_variable(name)
  if array.length > room { fail :exceeds_room(array.length, room) }
  growth = (room - array.room).checked_mul(array.stride) else fail :out_of_memory
  if growth > @max_words - @array_words() or Size.of(room) is none { fail :out_of_memory }

  if growth <= 0 {
    @arrays[name].room = room
    @gap_words -= growth
    if @gap_words > @array_words() { @compact() }
  } else {
    // Closing the gaps first keeps memory within twice the limit while the array has two places.
    if @gap_words + array.size() > @array_words() + growth { @compact() }
    @move_to_end(name, room)
  }
}

fn Memory.move_to_end(edit self, name: Str, room: Size) {
  proved require @arrays.get(name) is some(was)
    and was.length <= room
    and @array_words() + (room - was.room) * was.stride <= @max_words

  edit array = @arrays[name]
  @words.truncate(@stack_start)
  @words.grow_by(room * array.stride, 0)
  @words.copy_items(array.address, @stack_start, array.length * array.stride)
  @gap_words += array.size()
  (array.address, array.room) = (@stack_start, room)
  @stack_start += array.size()
}

fn Memory.compact(edit self) {
  claim @gap_words == 0
    and @stack_start == (old self).array_words()
    and @max_words == old @max_words
  claim @words.size == min(old @words.size, @max_words)
  claim every name: Text { @keeps(old self, name) }

  @stack_start = close_gaps(edit @arrays, edit @words)
  @gap_words = 0

  // The stack may use any word that's there, and the gaps may have put some beyond the limit.
  @words.truncate(@max_words)
}

// Moves the arrays down until they touch, and returns where the last one ends.
fn close_gaps(edit arrays: Map<Text, Array>, edit words: [Int]) -> Size {
  proved require are_apart(arrays.values())
  claim arrays.keys() == (old arrays).keys() and are_apart(arrays.values())
  claim result == (old arrays).values().sum(array => array.room * array.stride)
  claim result == arrays.values().sum(array => array.room * array.stride)
  claim every at, array in arrays.values() {
    array.end() <= result and array.is_intact(words, (old arrays).values()[at], old words)
  }

  var end: Size = 0
  spec was = arrays.values()
  order = arrays.values().sorted_indexes((a, b) => a.address < b.address)
  for done, at in order {
    spec now = arrays.values()

    invariant arrays.keys() == (old arrays).keys() and now.size == was.size
    invariant end == order[..done].sum(each => size_at(was, each))
    invariant now.sum(array => array.room * array.stride)
      == was.sum(array => array.room * array.stride)
    invariant every moved in 0..done {
      now[order[moved]].end() <= end
        and now[order[moved]].is_intact(words, was[order[moved]], old words)
    }

    invariant every moved in 0..done {
      every earlier in 0..moved { now[order[earlier]].end() <= now[order[moved]].address }
    }

    invariant every waiting in done..order.size {
      each = was[order[waiting]]
      now[order[waiting]] == each and (end <= each.address or each.end() == each.address)
    }

    invariant every word in end..words.size { words[word] == (old words)[word] }

    edit array = arrays.value_at(at)
    words.copy_items(array.address, end, array.size())
    array.address = end
    end += array.size()
  }

  proof is_reordering(order)
  proof permutation_sum(order, range_list(0, was.size), each => size_at(was, each))
  end
}

spec fn size_at(arrays: [Array], at: Int) -> Int {
  if arrays.get(at) is some(array) { array.room * array.stride } else { 0 }
}

proof fn is_reordering(order: [Int]) {
  require order.all_distinct(at => at), every at in order { 0 <= at < order.size }
  require every at in 0..order.size { order.has(at) }
  claim is_permutation(order, range_list(0, order.size))

  prove every at in 0..order.size { order.count_of(at) == range_list(0, order.size).count_of(at) }
}

spec fn are_apart(arrays: [Array]) -> Bool {
  every at in 0..arrays.size {
    every earlier in 0..at { arrays[earlier].is_apart_from(arrays[at]) }
  }
}

// The address that the stack can't go beyond.
pub fn Memory.limit(self) -> Int { @max_words + @gap_words }

// Makes room for the stack to reach `end`.
pub fn Memory.grow_to(edit self, end: Int) fails Cause {
  // Frames get all the words that the arrays leave, and no more, and adding them changes no array.
  claim succeeds == (end - @stack_start + @array_words() <= @max_words)
  claim @words.size == if succeeds { max(old @words.size, end) } else { old @words.size }
  claim (old @words).is_prefix_of(@words)

  if end > @limit() { fail :out_of_memory }
  @words.grow_to(end, 0)
}

pub fn Memory.read_column<T: Plain>(self, column: Column, decode: pure fn(Int) -> T) -> List<T> {
  var numbers = List.filled(column.length * column.width, decode(0))
  if numbers.is_empty() { return numbers }
  (words, width) = (@words[column.address..], Int(column.width))
  numbers.parallel_chunks(column.rows_per_chunk() * width, (start, edit chunk) => {
    var address = start / width * column.stride
    for at in 0..chunk.size by width {
      for lane in 0..width { chunk[at + lane] = decode(words[address + lane]) }
      address += column.stride
    }
  })

  numbers
}

pub fn Memory.write_column<T: Plain>(
  edit self,
  column: Column,
  numbers: [T],
  encode: pure fn(T) -> Int,
) fails Mistake {
  check_count(column.length * column.width, numbers.size)
  if numbers.is_empty() { return }
  (stride, width) = (Int(column.stride), Int(column.width))
  edit words = @words[column.address..column.address + (column.length - 1) * stride + width]
  words.parallel_chunks(column.rows_per_chunk() * stride, (start, edit chunk) => {
    var at = start / stride * width
    for address in 0..chunk.size by stride {
      for lane in 0..width { chunk[address + lane] = encode(numbers[at + lane]) }
      at += width
    }
  })
}

fn Column.rows_per_chunk(self) -> Int { chunk_words.ceil_div(@stride) }
