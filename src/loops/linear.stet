// Ints that are sums of multiples of registers, as a loop's indexes and addresses usually are. Such
// a sum changes by the same amount in every pass, so one test of it can stand for millions.

import ../instructions { Register }

// With these bounds no sum can overflow. A loop that's outside them is left to the interpreter.
const max_weight = 1 << 20
pub const max_size = 1 << 40

pub data Term { register: Register, factor: Int }

// The terms are in order of their registers, and none has a factor of 0.
pub data Linear { terms: List<Term> = [], constant: Int = 0 }

// What some terms come to, when the registers have these values.
pub spec fn sum_of(terms: [Term], registers: [Int]) -> Int {
  terms.sum(term => (registers.get(term.register) else 0) * term.factor)
}

pub spec fn Linear.value(self, registers: [Int]) -> Int { sum_of(@terms, registers) + @constant }

pub fn Linear.of_register(register: Register) -> Linear {
  Linear { terms: [Term { register, factor: 1 }] }
}

pub fn Linear.of_constant(constant: Int) -> Linear? {
  if -max_size <= constant <= max_size { Linear { constant } } else { none }
}

pub fn Linear.as_constant(self) -> Int? {
  if @terms.is_empty() { @constant } else { none }
}

pub fn Linear.offset_by(self, offset: Int) -> Linear {
  Linear { terms: @terms, constant: @constant + offset }
}

// Returns `self + other * scale`, unless that's too large.
pub fn Linear.add_scaled(self, other: Linear, scale: Int) -> Linear? {
  claim if result is some(found) {
    found.constant == @constant + other.constant * scale and every registers: List<Int> {
      sum_of(found.terms, registers)
        == sum_of(@terms, registers) + sum_of(other.terms, registers) * scale
    }
  }

  if not -max_weight <= scale <= max_weight { return none }
  var sum = try Linear.of_constant(@constant + other.constant * scale)
  sum.terms = @terms
  for done, term in other.terms {
    invariant every registers: List<Int> {
      sum_of(sum.terms, registers)
        == sum_of(@terms, registers) + sum_of(other.terms[..done], registers) * scale
    }

    at = sum.terms.partition_point(each => each.register < term.register)
    if sum.terms.get(at)?.register != term.register {
      sum.terms.insert(at, Term { ..term, factor: 0 })
    }

    sum.terms[at].factor += term.factor * scale
  }

  sum.terms.retain(term => term.factor != 0)
  if sum.terms.sum(term => term.factor.abs()) <= max_weight { sum } else { none }
}

pub inline fn value_of(terms: [Term], registers: [Int]) -> Int {
  claim result == sum_of(terms, registers)

  var sum = 0
  for term in terms { sum += registers[term.register] * term.factor }
  sum
}

// Whether a sum of terms is from `low` to `high`, both included.
pub data Within { terms: List<Term>, low: Int, high: Int }

// This is further from 0 than any sum.
pub const unbounded = 1 << 62

pub spec fn is_bounded(terms: [Term], registers: [Int]) -> Bool {
  -unbounded <= sum_of(terms, registers) <= unbounded
}

pub spec fn Within.holds(self, registers: [Int]) -> Bool {
  @low <= sum_of(@terms, registers) <= @high
}

pub spec fn is_between(value: Int, low: Int, high: Int) -> Bool {
  (low == -unbounded or low <= value) and (high == unbounded or value <= high)
}

// Every way of writing one test gives the same answer.
pub fn Within.of(sum: Linear, low: Int, high: Int) -> Within {
  claim every registers: List<Int> {
    has_ends = low != -unbounded and high != unbounded
    if (has_ends or is_bounded(sum.terms, registers)) and low != unbounded and high != -unbounded {
      result.holds(registers) == is_between(sum.value(registers), low, high)
    }
  }

  (from, to) = (shifted(low, sum.constant), shifted(high, sum.constant))
  if sum.terms.first() is some(first) and first.factor < 0 {
    Within {
      terms: sum.terms.map(term => Term { ..term, factor: -term.factor }),
      low: -to,
      high: -from,
    }
  } else {
    Within { terms: sum.terms, low: from, high: to }
  }
}

fn shifted(bound: Int, by: Int) -> Int {
  if bound.abs() == unbounded { bound } else { bound - by }
}
