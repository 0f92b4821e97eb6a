test "a limit allows only passes that meet it, and stops only at the range's edge" {
  (value, step, is_within) = (each(-6..7), each(-3..4), each(true, false))
  limit = Limit { range: Within { terms: [], low: -2, high: 3 }, is_within, step }
  first_refused =
    List.filled_by(20, pass => (-2 <= value + step * pass <= 3) == is_within).find(false)
  expect limit.passes_from(value) == (first_refused else max_passes)
}

test "joined tests accept just what the separate ones do" (
  tests: List<(i8?, i8?, Bool)>,
  value: i8,
) {
  bounds = tests.map(((low, high, is_within)) => {
    range = Within {
      terms: [],
      low: low.map(n => Int(n)) else -unbounded,
      high: high.map(n => Int(n)) else unbounded,
    }

    (range, is_within)
  })

  expect accepts(simplified(bounds), value) == accepts(bounds, value)
}

fn accepts(bounds: [(Within, Bool)], value: Int) -> Bool {
  bounds.all(((range, is_within)) => (range.low <= value <= range.high) == is_within)
}
