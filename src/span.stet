// A range of addresses, and the proved test of whether two overlap.

// The words from `start` to just before `end`.
pub data Span { start: Int, end: Int }

pub fn Span.size(self) -> Int { @end - @start }

spec fn Span.has(self, word: Int) -> Bool { @start <= word < @end }

pub inline fn Span.overlaps(self, other: Span) -> Bool {
  claim result == any word: Int { @has(word) and other.has(word) }

  spec first = max(@start, other.start)
  prove if first < min(@end, other.end) { @has(first) and other.has(first) }
  max(@start, other.start) < min(@end, other.end)
}
