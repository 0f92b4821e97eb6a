// Roughly how many nanoseconds the interpreter and a batch take. Only the ratio matters, and only
// for speed. These were measured on a processor with AVX-512.

import ../instructions { FloatFunction, Instruction }
import ./columns { Action, Program }
import ./transfer { LaneCount, lanes }

// A fused instruction is timed as its first part, since the other parts come next.
pub fn time_of(instruction: Instruction) -> Int {
  match instruction {
    :add_float(_) | :subtract_float(_) | :multiply_float(_) | :to_float(_) | :to_int(_) => 2
    :divide_float(_) | :divide_int(_) | :remainder_int(_) => 4
    :float_function(function, _) => times_of(function).0
    :copy(on) | :swap(on) => 3 + on.size / 8
    :zero(_, size) => 3 + size / 8
    :negate_floats(on) | :scale_floats(on, _) => 4 + on.size / 5
    :add_floats(on) | :subtract_floats(on) | :multiply_floats(on) | :add_scaled_floats(on, _) =>
      4 + on.size / 5
    :divide_floats(on) => 5 + on.size / 4
    :dot_floats(_, _, _, size) => 3 + Int(size)
    :call(_) | :return => 5
    :count_time(_) => 0
    else => 1
  }
}

// Few loops have passes that take less.
pub const short_pass_time = 4

// The interpreter's time for one number, and a batch's for all its lanes.
table times_of(function: FloatFunction) -> (Int, Int) {
  :negate                     => (2, 7)
  :sqrt                       => (5, 18)
  :abs or :floor              => (2, 40)
  :sin or :cos or :exp or :ln => (15, 300)
}

// Each run of batches pays for `setup`. Each batch pays `flat`, and its lanes' share of `full`.
pub data Price { setup: Int = 0, flat: Int = 0, full: Int = 0 }

pub inline fn Price.for_batch(self, count: LaneCount) -> Int { @flat + @full * count / lanes }

const start_of_run = 15
const start_of_step = 2

// Storing a column, or adding it to a total, and storing a block of columns.
pub const store_time = 40
pub const block_store_time = 100

pub fn Price.of(program: Program) -> Price {
  var price = Price { setup: start_of_run + program.setup.sum(step => full_time(step.action)) }
  for step in program.steps {
    if fills_every_lane(step.action) {
      price.flat += full_time(step.action)
    } else {
      price.flat += start_of_step
      price.full += full_time(step.action)
    }
  }

  price
}

fn full_time(action: Action) -> Int {
  match action {
    :prefetch(_) => 3
    :fill(_) | :fill_from(_) | :add | :subtract | :multiply | :choose_float => 7
    :add_product | :subtract_product | :add_products => 9
    :as_float | :as_word | :to_float | :to_int | :divide | :int(:add | :subtract | :multiply) => 10
    :count(_) | :within(_, _, _) | :order(_) | :compare(_) => 15
    :gather_words(from) | :gather_floats(from) => if from.step == 1 { 12 } else { 30 }
    :delay_words(_, _) | :delay_floats(_, _) | :choose_word => 25
    :gather_block(_) => 90
    :int(:divide | :remainder) => 120
    :function(function) => times_of(function).1
  }
}

fn fills_every_lane(action: Action) -> Bool {
  match action {
    :add | :subtract | :multiply | :divide | :add_product | :subtract_product | :add_products =>
      true
    :function(:negate | :sqrt) | :choose_float | :prefetch(_) => true
    else => false
  }
}
