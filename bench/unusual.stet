// Times scripts that are unlike the simulation, to show what tuning for that does to other work.

import random
import unboxed { Machine }
import unboxed/script {
  Expr, Function, Statement, assign, both, call, declare, declare_array, float, for_range, int,
  opposite, perform, read_only, return_value, swap_places, variable, when, while_true,
}
import ./physics { body, define_physics }
import ./stopwatch { Stopwatch }

const count = 1_000_000
const bodies = variable("bodies")
const xs = variable("xs")
const i = variable("i")
const j = variable("j")
const n = variable("n")

fn main() {
  var machine = Machine.new(), rng = random.new(1)
  define_physics(edit machine)
  machine.define(fibonacci())
  machine.add_array("xs", :int, count)
  machine.write_ints("xs", [], List.filled_by(count, _ => rng.below(count)))
  machine.add_array("bodies", body(3), count)
  machine.write_floats("bodies", ["mass"], List.filled_by(count, _ => rng.float() + 0.5))
  machine.write_floats("bodies", ["state"], List.filled_by(count * 6, _ => rng.float() + 0.5))

  var watch = Stopwatch.new()
  for (job, script) in jobs() {
    Console.print("{job}: {machine.run(script) else panic("every job returns a value")}")
    watch.lap(job)
  }

  tiny = [step_of_first(3), perform("sort", [bodies.slice(int(0), int(3)).as_writable()])]
  for _ in 0..20_000 { machine.run(tiny) }
  watch.lap("tiny scripts")
  for _ in 0..500 {
    var fresh = Machine.new()
    define_physics(edit fresh)
    fresh.add_array("bodies", body(3), 3)
    fresh.run(tiny)
  }

  watch.lap("new machines")
  watch.report()
}

fn jobs() -> List<(Text, List<Statement>)> {
  first_body = return_value(bodies.at(int(0)))
  [
    ("recursion", [return_value(call("fibonacci", [int(32)]))]),
    ("insertion sort", insertion_sort()),
    ("histogram", histogram()),
    ("sieve", sieve()),
    ("running mean", running_mean()),
    ("three bodies", [for_range("n", int(0), int(200_000), [step_of_first(3)]), first_body]),
    ("twelve bodies", [for_range("n", int(0), int(50_000), [step_of_first(12)]), first_body]),
    ("all pairs", all_pairs()),
    ("bottom-up sort", bottom_up_sort()),
    ("sort", [perform("sort", [xs.as_writable()]), return_value(xs.at(int(999)))]),
    ("sort again", [perform("sort", [xs.as_writable()]), return_value(xs.at(int(999)))]),
  ]
}

fn step_of_first(body_count: Int) -> Statement {
  perform("runge_kutta", [bodies.slice(int(0), int(body_count)).as_writable(), float(0.001)])
}

fn increase(place: Expr, amount: Expr) -> Statement { assign(place, place.add(amount)) }

fn fibonacci() -> Function {
  Function {
    name: "fibonacci",
    parameters: [read_only("n", :int)],
    result: :int,
    body: [
      when(n.less(int(2)), [return_value(n)]),
      return_value(call("fibonacci", [n.subtract(int(1))])
        .add(call("fibonacci", [n.subtract(int(2))]))),
    ],
  }
}

fn insertion_sort() -> List<Statement> {
  before = xs.at(j.subtract(int(1)))
  [
    for_range("i", int(1), int(6000), [
      declare("j", i),
      while_true(both(int(0).less(j), xs.at(j).less(before)), [
        swap_places(before, xs.at(j)),
        increase(j, int(-1)),
      ]),
    ]),
    return_value(xs.at(int(3000))),
  ]
}

fn histogram() -> List<Statement> {
  bins = variable("bins")
  [
    declare_array("bins", :int, int(1000)),
    for_range("n", int(0), int(10), [
      for_range("i", int(0), xs.length(), [
        increase(bins.at(xs.at(i).remainder(int(1000))), int(1)),
      ]),
    ]),
    return_value(bins.at(int(7))),
  ]
}

fn sieve() -> List<Statement> {
  crossed = variable("crossed")
  [
    declare_array("crossed", :bool, int(3_000_000)),
    declare("n", int(0)),
    for_range("i", int(2), crossed.length(), [
      when(crossed.at(i), [:continue]),
      increase(n, int(1)),
      declare("j", i.multiply(i)),
      while_true(j.less(crossed.length()), [assign(crossed.at(j), :bool(true)), increase(j, i)]),
    ]),
    return_value(n),
  ]
}

// Each pass needs the last one's answer.
fn running_mean() -> List<Statement> {
  (mass, earlier) = (bodies.at(i).field("mass"), bodies.at(i.subtract(int(1))).field("mass"))
  [
    for_range("n", int(0), int(10), [
      for_range("i", int(1), bodies.length(), [
        assign(mass, mass.add(earlier).multiply(float(0.5))),
      ]),
    ]),
    return_value(bodies.at(int(999)).field("mass")),
  ]
}

fn all_pairs() -> List<Statement> {
  (gap, pull) = (variable("gap"), variable("pull"))
  (own, other) = (bodies.at(i).field("state"), bodies.at(j).field("state"))
  [
    for_range("i", int(0), int(3000), [
      declare("pull", own.field("velocity")),
      for_range("j", int(0), int(3000), [
        when(opposite(i.equal(j)), [
          declare("gap", other.field("position").subtract(own.field("position"))),
          increase(pull, gap.scale(bodies.at(j).field("mass").divide(gap.dot(gap)))),
        ]),
      ]),
      assign(own.field("velocity"), pull),
    ]),
    return_value(bodies.at(int(999))),
  ]
}

fn bottom_up_sort() -> List<Statement> {
  (merged, width, to) = (variable("merged"), variable("width"), variable("to"))
  (middle, end, size) = (variable("middle"), variable("end"), int(1 << 19))
  [from_left, from_right] = [i, j].map(from => {
    [assign(merged.at(to), bodies.at(from)), increase(from, int(1)), increase(to, int(1))]
  }) else panic("there are two")

  [
    declare_array("merged", body(3), size),
    declare("width", int(1)),
    while_true(width.less(size), [
      declare("to", int(0)),
      while_true(to.less(size), [
        declare("middle", to.add(width)),
        declare("end", middle.add(width)),
        declare("i", to),
        declare("j", middle),
        while_true(both(i.less(middle), j.less(end)), [
          when(bodies.at(j).less(bodies.at(i)), from_right, from_left),
        ]),
        while_true(i.less(middle), from_left),
        while_true(j.less(end), from_right),
      ]),
      for_range("i", int(0), size, [assign(bodies.at(i), merged.at(i))]),
      increase(width, width),
    ]),
    return_value(bodies.at(int(999))),
  ]
}
