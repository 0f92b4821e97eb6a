// Ints that are sums of multiples of registers, as a loop's indexes and addresses usually are. Such
// a sum changes by the same amount in every pass, so one test of it can stand for millions.

import ../instructions { Register }

// With these bounds no sum can overflow. A loop that's outside them is left to the interpreter.
const max_weight = 1 << 20
pub const max_size = 1 << 40

pub data Term { register: Register, factor: Int }

// The terms are in order of their registers, and none has a factor of 0.
pub data Linear { terms: List<Term> = [], constant: Int = 0 }

pub fn Linear.of_register(register: Register) -> Linear {
  Linear { terms: [Term { register, factor: 1 }] }
}

pub fn Linear.of_constant(constant: Int) -> Linear? {
  if -max_size <= constant <= max_size { Linear { constant } } else { none }
}

pub fn Linear.as_constant(self) -> Int? {
  if @terms.is_empty() { @constant } else { none }
}

pub fn Linear.offset_by(self, offset: Int) -> Linear {
  Linear { terms: @terms, constant: @constant + offset }
}

// Returns `self + other * scale`, unless that's too large.
pub fn Linear.add_scaled(self, other: Linear, scale: Int) -> Linear? {
  if not -max_weight <= scale <= max_weight { return none }
  var sum = try Linear.of_constant(@constant + other.constant * scale)
  sum.terms = @terms
  for term in other.terms {
    at = sum.terms.partition_point(each => each.register < term.register)
    if sum.terms.get(at)?.register != term.register {
      sum.terms.insert(at, Term { ..term, factor: 0 })
    }

    sum.terms[at].factor += term.factor * scale
  }

  sum.terms.retain(term => term.factor != 0)
  if sum.terms.sum(term => term.factor.abs()) <= max_weight { sum } else { none }
}

pub inline fn value_of(terms: [Term], registers: [Int]) -> Int {
  var sum = 0
  for term in terms { sum += registers[term.register] * term.factor }
  sum
}

// Whether a sum of terms is from `low` to `high`, both included.
pub data Within { terms: List<Term>, low: Int, high: Int }

// This is further from 0 than any sum.
pub const unbounded = 1 << 62

// Every way of writing one test gives the same answer.
pub fn Within.of(sum: Linear, low: Int, high: Int) -> Within {
  (from, to) = (shifted(low, sum.constant), shifted(high, sum.constant))
  if sum.terms.first() is some(first) and first.factor < 0 {
    Within {
      terms: sum.terms.map(term => Term { ..term, factor: -term.factor }),
      low: -to,
      high: -from,
    }
  } else {
    Within { terms: sum.terms, low: from, high: to }
  }
}

fn shifted(bound: Int, by: Int) -> Int {
  if bound.abs() == unbounded { bound } else { bound - by }
}
