// What the tests share with the scripts in test/, which can't import a .tests file.

import unboxed/script { Expr, Statement, assign, call, float, for_range, int, variable }

// README.md promises that anything this deep fits in a few statements. It isn't worked out from
// `max_nesting`, so that the tests would notice if that were lowered.
pub const promised_depth = 10_000

// Counts `i` through the array "xs".
pub fn each_item(pass: [Statement]) -> Statement {
  for_range("i", int(0), variable("xs").length(), pass)
}

pub fn is_negative(number: Expr) -> Expr { number.less(float(0.0)) }

// Replaces a Float with its sine, this many times.
pub fn sines(place: Expr, count: Int) -> Statement {
  for_range("k", int(0), int(count), [assign(place, call("sin", [place]))])
}

// Adds to an Int.
pub fn advance(counter: Expr, step: Int = 1) -> Statement {
  assign(counter, counter.add(int(step)))
}
