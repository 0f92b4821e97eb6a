// How a loop's indexes and addresses move from one pass to the next.

import ../instructions { Register }
import ./columns { Anchor, Moving }
import ./graph { Graph, Home }
import ./linear { Linear, Term, max_size, sum_of }
import ./trace { Path, Unsuitable }

// No counter can move by more than `max_size` in one run. A longer loop takes several runs.
const max_step = 1 << 12
pub const max_passes = max_size / max_step

// A counter is a register to which each pass adds the same number.
pub data Motion { counters: Map<Register, Int>, written: Set<Home> }

pub fn Motion.of(graph: Graph, paths: [Path]) -> Motion {
  var motion = Motion {
    counters: Map(),
    written: Set.of(paths.flat_map(path => path.writes.keys())),
  }

  for home in motion.written {
    if home is :register(register)
        and step_of(graph, paths[0], register) is some(step)
        and paths.all(path => step_of(graph, path, register) == step) {
      motion.counters[register] = step
    }
  }

  motion
}

// What a path adds to a register, if that's a constant.
pub fn step_of(graph: Graph, path: Path, register: Register) -> Int? {
  value = path.writes.get(:register(register)) else return 0
  sum = try graph.linear(value)
  if sum.terms == Linear.of_register(register).terms and sum.constant.abs() <= max_step {
    sum.constant
  } else {
    none
  }
}

// Whether some passes could change the registers from `first` to `later`.
pub spec fn Motion.leads_to(self, first: [Int], passes: Int, later: [Int]) -> Bool {
  every register: Register {
    change = (later.get(register) else 0) - (first.get(register) else 0)
    if not @written.has(:register(register)) {
      change == 0
    } else if @counters.get(register) is some(step) {
      change == step * passes
    } else {
      true
    }
  }
}

pub spec fn Motion.moves_by(self, terms: [Term], step: Int) -> Bool {
  every first: List<Int> {
    every later: List<Int> {
      every passes: Int {
        if @leads_to(first, passes, later) {
          sum_of(terms, later) == sum_of(terms, first) + step * passes
        }
      }
    }
  }
}

// What each pass adds to a sum, if that's always the same.
pub fn Motion.step(self, terms: [Term]) -> Int? {
  claim if result is some(found) { @moves_by(terms, found) }

  var step = 0
  for done, term in terms {
    invariant @moves_by(terms[..done], step)

    if @written.has(:register(term.register)) {
      step += term.factor * (try @counters.get(term.register))
    }
  }

  step
}

pub fn Motion.is_steady(self, sum: Linear?) -> Bool {
  sum is some(found) and @step(found.terms) is not none
}

// Sums with the same terms share an anchor, so that those are only added up once.
pub fn Motion.follow(self, sum: Linear, edit anchors: List<List<Term>>) -> Moving fails Unsuitable {
  anchors.push_unique(sum.terms)
  Moving {
    anchor: Anchor.of(anchors.find(sum.terms) else panic("it was just added"))
      else fail Unsuitable {},
    offset: sum.constant,
    step: @step(sum.terms) else fail Unsuitable {},
  }
}
