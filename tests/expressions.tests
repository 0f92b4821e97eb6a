import unboxed { Machine, Value }
import unboxed/errors { Fault, Invalid }
import unboxed/script { Expr, both, call, either, float, int, opposite }

fn evaluate(expr: Expr) -> Value {
  var machine = Machine.new()
  machine.evaluate(expr)
}

test "arithmetic" {
  expect evaluate(int(2).add(int(3)).multiply(int(4)).subtract(int(1))) == :int(19)
  expect evaluate(int(-7).divide(int(2))) == :int(-3)
  expect evaluate(int(-7).remainder(int(2))) == :int(-1)
  expect evaluate(int(7).negate().to_float().divide(float(2.0))) == :float(-3.5)
  expect evaluate(float(-3.9).to_int()) == :int(-3)
  expect evaluate(float(3.0).dot(float(3.0)).add(float(4.0).scale(float(4.0))).sqrt())
    == :float(5.0)
  expect evaluate(float(1.5).subtract(float(4.0)).multiply(float(2.0)).negate()) == :float(5.0)
}

test "each function of a Float is the one that it's named for" {
  x = -2.5
  (name, input, answer) = each(
    ("abs", x, 2.5),
    ("floor", x, -3.0),
    ("sin", x, x.sin()),
    ("cos", x, x.cos()),
    ("exp", x, x.exp()),
    ("ln", 2.5, F64(2.5).ln()),
  )

  expect evaluate(call(name, [float(input)])) is :float(found) and found.is_near(answer, 1e-15)
}

test "Ints and Floats compare as they do in Stet" {
  (a, b) = (each(-1, 0, 1), each(-1, 0, 1))
  expect evaluate(int(a).less(int(b))) == :bool(a < b)
  expect evaluate(int(a).at_most(int(b))) == :bool(a <= b)
  expect evaluate(int(a).equal(int(b))) == :bool(a == b)

  floats = [-0.0, 0.0, F64.nan(), -1.0]
  for x in floats {
    for y in floats {
      expect evaluate(float(x).less(float(y))) == :bool(x < y)
      expect evaluate(opposite(float(x).at_most(float(y)))) == :bool(not x <= y)
      expect evaluate(float(x).equal(float(y))) == :bool(x == y)
    }
  }
}

test "conditions combine" (a: Bool, b: Bool, c: Bool) {
  expect evaluate(both(either(:bool(a), :bool(b)), opposite(:bool(c)))) == :bool((a or b) and not c)
  expect evaluate(either(both(:bool(a), :bool(b)), :bool(c))) == :bool((a and b) or c)
}

test "a condition stops as soon as its answer is known" {
  faulty = int(1).divide(int(0)).less(int(1))
  expect evaluate(both(:bool(false), faulty)) == :bool(false)
  expect evaluate(either(:bool(true), faulty)) == :bool(true)
  expect evaluate(both(:bool(true), faulty)) fails Fault {
    function: "script",
    cause: :division_by_zero,
  }
}

test "a number that doesn't fit in an Int is a fault" {
  expr = each(float(1e19).to_int(), float(F64.nan()).to_int(), int(Int.min_value()).negate())
  expect evaluate(expr) fails Fault { cause: :overflow, .. }
}

test "an expression with the wrong types is refused" {
  expect evaluate(int(1).add(float(1.0))) fails Invalid { mistake: :wrong_type(:int, :float), .. }
  expect evaluate(int(4).sqrt()) fails Invalid { mistake: :lacks_operation(:int, "sqrt"), .. }
  expect evaluate(opposite(int(0))) fails Invalid { mistake: :wrong_type(:bool, :int), .. }
  expect evaluate(call("tan", [])) fails Invalid { mistake: :unknown_function("tan"), .. }
}
