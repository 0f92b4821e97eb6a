// Moves numbers between memory, where an item's fields are together, and columns.

import ../word { from_float, to_float }

pub const lanes = 64

pub type LaneCount = Int where 0 <= it <= lanes

// A row is one vector.
pub const row_size = 8

pub inline fn row_of(column: [F64; lanes], row: Int) -> [F64; row_size] {
  var values = [0.0; row_size]
  values.copy_from(column[row * row_size..row * row_size + row_size])
  values
}

pub inline fn gather<T: Plain>(
  edit column: [T],
  memory: [Int],
  start: Int,
  step: Int,
  decode: fn(Int) -> T,
) {
  if step == 1 {
    for lane, word in memory[start..start + column.size] { column[lane] = decode(word) }
    return
  }

  var address = start
  for edit lane in column {
    lane = decode(memory[address])
    address += step
  }
}

pub inline fn scatter<T: Plain>(
  column: [T],
  edit memory: [Int],
  start: Int,
  step: Int,
  encode: fn(T) -> Int,
) {
  var address = start
  for lane in column {
    memory[address] = encode(lane)
    address += step
  }
}

// Finds the offsets that are worth moving as blocks, each of which is within one row. Returns their
// positions in `offsets`, with the lowest offset of each block first.
pub fn blocks_of(offsets: [Int]) -> List<List<Int>> {
  var blocks = List<List<Int>>()
  for at in offsets.sorted_indexes((a, b) => a < b) {
    if edit blocks.last() is some(block) and offsets[at] < offsets[block[0]] + row_size {
      block.push(at)
    } else {
      blocks.push([at])
    }
  }

  blocks.into_filtered(block => block.size >= 2)
}

// Fills a column from each of a row of words. Eight items make a square, which is transposed.
pub inline fn gather_block(
  edit columns: [[F64; lanes]],
  memory: [Int],
  start: Int,
  step: Int,
  count: LaneCount,
) {
  require columns.size == row_size

  for row in 0..count.ceil_div(row_size) {
    (lane, first) = (row * row_size, start + step * row * row_size)
    last = first + step * (row_size - 1)
    if min(first, last) < 0 or max(first, last) > memory.size - row_size {
      return gather_at_edge(edit columns, memory, start, step, lane, count)
    }

    var items = [[0.0; row_size]; row_size], fields = [[0.0; row_size]; row_size], address = first
    for item in 0..row_size {
      words = memory[address..address + row_size]
      for k in 0..row_size { items[item][k] = to_float(words[k]) }
      address += step
    }

    for field in 0..row_size {
      for k in 0..row_size { fields[field][k] = items[k][field] }
    }

    for field in 0..row_size {
      columns[field][lane..lane + row_size].copy_from(fields[field])
    }
  }
}

// A block has words that no step wants, and near the ends of memory those may not exist.
fn gather_at_edge(
  edit columns: [[F64; lanes]],
  memory: [Int],
  start: Int,
  step: Int,
  from: Int,
  count: LaneCount,
) {
  for lane in from..count {
    for field, word in memory[start + step * lane..].first_items(row_size) {
      columns[field][lane] = to_float(word)
    }
  }
}

// The column for each word in a row, and 1 if that word is to be stored.
pub data BlockColumns { columns: [u32; row_size], is_stored: [Int; row_size] }

// The words that an item stores have to come before the next item's.
pub inline fn scatter_block(
  block: BlockColumns,
  columns: [[F64; lanes]],
  edit memory: [Int],
  start: Int,
  step: Int,
  count: LaneCount,
) {
  is_stored = copy block.is_stored
  var done = 0, address = start
  for row in 0..count / row_size {
    if address + step * (row_size - 1) > memory.size - row_size { break }
    var items = [[0.0; row_size]; row_size], fields = [[0.0; row_size]; row_size]
    var merged = [[0; row_size]; row_size]
    for field in 0..row_size { fields[field] = row_of(columns[block.columns[field]], row) }
    for item in 0..row_size {
      for k in 0..row_size { items[item][k] = fields[k][item] }
    }

    // Rows may overlap, and a load would have to wait for a store that it overlaps.
    for item in 0..row_size {
      words = memory[address + step * item..address + step * item + row_size]
      for k in 0..row_size {
        (word, other) = (from_float(items[item][k]), words[k])
        merged[item][k] = if is_stored[k] != 0 { word } else { other }
      }
    }

    for item in 0..row_size {
      memory[address + step * item..address + step * item + row_size].copy_from(merged[item])
    }

    address += step * row_size
    done += row_size
  }

  if done == count { return }
  for field, column in block.columns {
    if block.is_stored[field] != 0 {
      scatter(columns[column][done..count], edit memory, address + field, step, from_float)
    }
  }
}
