// Pieces of script that several tests use. They aren't in fixtures.tests, since the scripts in
// test/ can't import a .tests file.

import unboxed/script { Expr, Statement, assign, call, float, for_range, int, variable }

// Counts `i` through the array "xs".
pub fn each_item(pass: [Statement]) -> Statement {
  for_range("i", int(0), variable("xs").length(), pass)
}

pub fn is_negative(number: Expr) -> Expr { number.less(float(0.0)) }

// Replaces a Float with its sine, this many times.
pub fn sines(place: Expr, count: Int) -> Statement {
  for_range("k", int(0), int(count), [assign(place, call("sin", [place]))])
}

// Adds to an Int.
pub fn advance(counter: Expr, step: Int = 1) -> Statement {
  assign(counter, counter.add(int(step)))
}
