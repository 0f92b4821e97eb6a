// A machine's memory is one list of words. The host's arrays come first, and frames are stacked
// after them. Arrays only come, go and move between scripts, when nothing holds an address.

import ../errors { Cause, Mistake }
import ../script { Type }
import ./bulk { chunk_words }
import ./catalog { check_count }
import ./descriptors { DescriptorId }

// Its items are `stride` words apart, with nothing between them.
pub data Array { item: Type, descriptor: DescriptorId, stride: u32, address: Size, length: Size }

fn Array.size(self) -> Size { @length * @stride }

// The same part of every item in an array.
pub data Column { address: Size, width: u32, stride: u32, length: Size }

pub type Memory {
  pub words: List<Int> = [],
  pub readonly arrays: Map<Text, Array> = Map(),
  pub readonly stack_start: Size = 0,
  // The words below the stack that belonged to arrays that have been removed.
  gap_words: Size = 0,
  max_words: Size,
}

pub fn Memory.new(max_words: Size) -> Memory { Memory { max_words } }

pub fn Memory.array_words(self) -> Size { @stack_start - @gap_words }

// Adds an array whose items are all zero.
pub fn Memory.add_array(
  edit self,
  name: Str,
  item: Type,
  descriptor: DescriptorId,
  stride: u32,
  length: Size,
) fails Mistake {
  if @arrays.has(name) { fail :duplicate_name(name) }
  size = length.checked_mul(stride) else fail :out_of_memory
  if size > @max_words - @array_words() { fail :out_of_memory }

  @arrays[name] = Array { item, descriptor, stride, address: @stack_start, length }
  @words.truncate(@stack_start)
  @words.grow_by(size, 0)
  @stack_start += size
}

pub fn Memory.remove_array(edit self, name: Str) fails Mistake {
  removed = @arrays.swap_remove(name) else fail :unknown_variable(name)
  @gap_words += removed.size()

  // Waiting until the gaps outweigh the arrays keeps a long run of removals from being quadratic.
  if @gap_words > @array_words() { @close_gaps() }
}

fn Memory.close_gaps(edit self) {
  var end: Size = 0
  for at in @arrays.values().sorted_indexes((a, b) => a.address < b.address) {
    edit array = @arrays.value_at(at)
    @words.copy_items(array.address, end, array.size())
    array.address = end
    end += array.size()
  }

  @stack_start = end
  @gap_words = 0
}

// The address that the stack can't go beyond.
pub fn Memory.limit(self) -> Int { @max_words + @gap_words }

// Makes room for the stack to reach `end`.
pub fn Memory.grow_to(edit self, end: Int) fails Cause {
  if end > @limit() { fail :out_of_memory }
  @words.grow_to(end, 0)
}

pub fn Memory.read_column<T: Plain>(self, column: Column, decode: pure fn(Int) -> T) -> List<T> {
  var numbers = List.filled(column.length * column.width, decode(0))
  if numbers.is_empty() { return numbers }
  (words, width) = (@words[column.address..], Int(column.width))
  numbers.parallel_chunks(column.rows_per_chunk() * width, (start, edit chunk) => {
    var address = start / width * column.stride
    for at in 0..chunk.size by width {
      for lane in 0..width { chunk[at + lane] = decode(words[address + lane]) }
      address += column.stride
    }
  })

  numbers
}

pub fn Memory.write_column<T: Plain>(
  edit self,
  column: Column,
  numbers: [T],
  encode: pure fn(T) -> Int,
) fails Mistake {
  check_count(column.length * column.width, numbers.size)
  if numbers.is_empty() { return }
  (stride, width) = (Int(column.stride), Int(column.width))
  edit words = @words[column.address..column.address + (column.length - 1) * stride + width]
  words.parallel_chunks(column.rows_per_chunk() * stride, (start, edit chunk) => {
    var at = start / stride * width
    for address in 0..chunk.size by stride {
      for lane in 0..width { chunk[address + lane] = encode(numbers[at + lane]) }
      at += width
    }
  })
}

fn Column.rows_per_chunk(self) -> Int { chunk_words.ceil_div(@stride) }
