// Moves numbers between memory, where an item's fields are together, and columns.

import ../word { from_float, to_float }

pub const lanes = 64

pub type LaneCount = Int where 0 <= it <= lanes

// A row is one vector.
pub const row_size = 8

pub inline fn row_of(column: [F64; lanes], row: Int) -> [F64; row_size] {
  var values = [0.0; row_size]
  values.copy_from(column[row * row_size..row * row_size + row_size])
  values
}

pub inline fn gather<T: Plain>(
  edit column: [T],
  memory: [Int],
  start: Int,
  step: Int,
  decode: pure fn(Int) -> T,
) {
  claim every lane in 0..column.size {
    identical(column[lane], decode(memory[start + step * lane]))
  }

  if step == 1 {
    for lane, word in memory[start..start + column.size] { column[lane] = decode(word) }
    return
  }

  var address = start
  for done, edit lane in column {
    invariant address == start + step * done
    invariant every at in 0..done {
      memory.get(start + step * at) is some(word) and identical(column[at], decode(word))
    }

    lane = decode(memory[address])
    address += step
  }
}

pub inline fn scatter<T: Plain>(
  column: [T],
  edit memory: [Int],
  start: Int,
  step: Int,
  encode: pure fn(T) -> Int,
) {
  // Each lane goes to its own word, and no other word changes.
  claim if step != 0 {
    every lane in 0..column.size { memory[start + step * lane] == encode(column[lane]) }
  }

  claim every at in 0..memory.size {
    memory[at] == (old memory)[at] or any lane in 0..column.size { at == start + step * lane }
  }

  // The same, in the terms that a block needs.
  claim if step > 0 {
    every at in 0..memory.size {
      lane = (at - start) / step
      is_stored = at >= start and (at - start) % step == 0 and lane < column.size
      memory[at] == if is_stored { encode(column[lane]) } else { (old memory)[at] }
    }
  }

  var address = start
  for done, lane in column {
    invariant address == start + step * done
    invariant step == 0
      or every at in 0..done { memory.get(start + step * at) == encode(column[at]) }
    invariant every at in 0..memory.size {
      memory[at] == (old memory)[at] or any earlier in 0..done { at == start + step * earlier }
    }

    memory[address] = encode(lane)
    address += step
  }
}

// Finds the offsets that are worth moving as blocks, each of which is within one row. Returns their
// positions in `offsets`, with the lowest offset of each block first.
pub fn blocks_of(offsets: [Int]) -> List<List<Int>> {
  var blocks = List<List<Int>>()
  for at in offsets.sorted_indexes((a, b) => a < b) {
    if edit blocks.last() is some(block) and offsets[at] < offsets[block[0]] + row_size {
      block.push(at)
    } else {
      blocks.push([at])
    }
  }

  blocks.into_filtered(block => block.size >= 2)
}

// Each of the first `count` lanes has its item's words, as far as memory goes.
spec fn is_gathered(
  columns: [[F64; lanes]],
  memory: [Int],
  start: Int,
  step: Int,
  count: Int,
) -> Bool {
  every lane in 0..min(count, lanes) {
    every field in 0..columns.size {
      if memory.get(start + step * lane + field) is some(word) {
        identical(columns[field][lane], to_float(word))
      }
    }
  }
}

// Fills a column from each of a row of words. Eight items make a square, which is transposed.
pub inline fn gather_block(
  edit columns: [[F64; lanes]],
  memory: [Int],
  start: Int,
  step: Int,
  count: LaneCount,
) {
  require columns.size == row_size
  claim is_gathered(columns, memory, start, step, count)

  for row in 0..count.ceil_div(row_size) {
    (lane, first) = (row * row_size, start + step * row * row_size)
    last = first + step * (row_size - 1)
    if min(first, last) < 0 or max(first, last) > memory.size - row_size {
      return gather_at_edge(edit columns, memory, start, step, lane, count)
    }

    var items = [[0.0; row_size]; row_size], fields = [[0.0; row_size]; row_size], address = first
    for item in 0..row_size {
      invariant address == first + step * item
      invariant every done in 0..item {
        every k in 0..row_size {
          memory.get(first + step * done + k) is some(word)
            and identical(items[done][k], to_float(word))
        }
      }

      words = memory[address..address + row_size]
      for k in 0..row_size { items[item][k] = to_float(words[k]) }
      address += step
    }

    for field in 0..row_size {
      invariant every done in 0..field {
        every k in 0..row_size { identical(fields[done][k], items[k][done]) }
      }

      for k in 0..row_size { fields[field][k] = items[k][field] }
    }

    for field in 0..row_size {
      columns[field][lane..lane + row_size].copy_from(fields[field])
    }
  }
}

// A block has words that no step wants, and near the ends of memory those may not exist.
fn gather_at_edge(
  edit columns: [[F64; lanes]],
  memory: [Int],
  start: Int,
  step: Int,
  from: Int,
  count: LaneCount,
) {
  proved require columns.size == row_size
    and 0 <= from <= count
    and is_gathered(columns, memory, start, step, from)
  claim is_gathered(columns, memory, start, step, count)

  for lane in from..count {
    for field, word in memory[start + step * lane..].first_items(row_size) {
      columns[field][lane] = to_float(word)
    }
  }
}

// The column for each word in a row, and 1 if that word is to be stored.
pub data BlockColumns { columns: [u32; row_size], is_stored: [Int; row_size] }

// The words that an item stores have to come before the next item's.
pub spec fn BlockColumns.fits(self, step: Int) -> Bool {
  step > 0 and every field in 0..row_size { @is_stored[field] == 0 or field < step }
}

// The lanes from `first` to just before `end` have gone to their items' stored fields, and no other
// word has changed.
spec fn BlockColumns.is_scattered(
  self,
  columns: [[F64; lanes]],
  before: [Int],
  after: [Int],
  start: Int,
  step: Int,
  first: Int,
  end: Int,
) -> Bool {
  step > 0 and after.size == before.size and every at in 0..after.size {
    (lane, field) = ((at - start) / step, (at - start) % step)
    if at >= start and first <= lane < end and @stores(field) {
      after[at] == @word(columns, field, lane)
    } else {
      after[at] == before[at]
    }
  }
}

spec fn BlockColumns.stores(self, field: Int) -> Bool {
  0 <= field < row_size and @is_stored[field] != 0
}

spec fn BlockColumns.word(self, columns: [[F64; lanes]], field: Int, lane: Int) -> Int? {
  column = try columns.get(try @columns.get(field))
  from_float(try column.get(lane))
}

pub inline fn scatter_block(
  block: BlockColumns,
  columns: [[F64; lanes]],
  edit memory: [Int],
  start: Int,
  step: Int,
  count: LaneCount,
) {
  claim if block.fits(step) {
    block.is_scattered(columns, old memory, memory, start, step, 0, count)
  }

  var done = 0, address = start
  is_stored = copy block.is_stored
  for row in 0..count / row_size {
    invariant done == row * row_size and address == start + step * done
    invariant if block.fits(step) {
      block.is_scattered(columns, old memory, memory, start, step, 0, done)
    }

    if address + step * (row_size - 1) > memory.size - row_size { break }

    // Rows may overlap, and a load would have to wait for a store that it overlaps.
    merged = merged_rows(block, is_stored, columns, row, memory, address, step)
    for item in 0..row_size {
      invariant if block.fits(step) {
        block.is_scattered(columns, old memory, memory, start, step, 0, done + item)
      }

      memory[address + step * item..address + step * item + row_size].copy_from(merged[item])
    }

    address += step * row_size
    done += row_size
  }

  if done == count { return }
  scatter_by_field(block, columns, edit memory, start, step, done, count)
}

// Returns a row of words for each of eight items, as it will be once its fields are stored.
inline fn merged_rows(
  block: BlockColumns,
  is_stored: [Int; row_size],
  columns: [[F64; lanes]],
  row: Int,
  memory: [Int],
  address: Int,
  step: Int,
) -> [[Int; row_size]; row_size] {
  proved require is_stored == block.is_stored
  claim every item in 0..row_size {
    block.is_merged(result[item], columns, row * row_size + item, memory, address + step * item)
  }

  var items = [[0.0; row_size]; row_size], fields = [[0.0; row_size]; row_size]
  var merged = [[0; row_size]; row_size]
  for field in 0..row_size { fields[field] = row_of(columns[block.columns[field]], row) }

  for item in 0..row_size {
    for k in 0..row_size { items[item][k] = fields[k][item] }
  }

  for item in 0..row_size {
    words = memory[address + step * item..address + step * item + row_size]
    for k in 0..row_size {
      (word, other) = (from_float(items[item][k]), words[k])
      merged[item][k] = if is_stored[k] != 0 { word } else { other }
    }
  }

  merged
}

inline fn scatter_by_field(
  block: BlockColumns,
  columns: [[F64; lanes]],
  edit memory: [Int],
  start: Int,
  step: Int,
  first: LaneCount,
  end: LaneCount,
) {
  claim if block.fits(step) {
    block.is_scattered(columns, old memory, memory, start, step, first, end)
  }

  for field, column in block.columns {
    invariant if block.fits(step) {
      every at in 0..memory.size {
        (lane, own) = ((at - start) / step, (at - start) % step)
        if at >= start and first <= lane < end and own < field and block.stores(own) {
          memory[at] == block.word(columns, own, lane)
        } else {
          memory[at] == (old memory)[at]
        }
      }
    }

    if block.is_stored[field] != 0 {
      scatter(
        columns[column][first..end],
        edit memory,
        start + step * first + field,
        step,
        from_float,
      )
    }
  }
}

// A row has a lane's numbers where they're stored, and elsewhere the words that are at `address`.
spec fn BlockColumns.is_merged(
  self,
  row: [Int; row_size],
  columns: [[F64; lanes]],
  lane: Int,
  memory: [Int],
  address: Int,
) -> Bool {
  every k in 0..row_size {
    row[k] == if @stores(k) { @word(columns, k, lane) } else { memory.get(address + k) }
  }
}
