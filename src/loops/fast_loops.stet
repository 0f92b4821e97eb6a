// Faster ways to run the loops that turn out to be busy. Each runs as many whole passes as it
// safely can, and leaves the rest to the interpreter, including any pass that faults or is the
// last.

import hint
import ../instructions { Instance, Register }
import ./batch { Batch }
import ./batch_plan { plan_batch }
import ./columns { Bank }
import ./gate { Gate, Limit, passes_allowed }
import ./linear { Term }
import ./trace { Unsuitable, trace_loop }

// When the faster ways are worth trying. These never change a script's answers.
pub data Tuning {
  // Once in this many passes, the interpreter looks at the loop that it's in. It's a prime, so that
  // loops which take turns are all seen.
  look_every: Size = 251,
  // A plan can take as long to make as a few thousand passes do.
  looks_before_plan: Size = 16,
  min_passes: Size = 6,
}

pub data Plan { gate: Gate, batch: Batch }

pub fn Plan.new(instances: [Instance], instance: u32, number: u32) -> Plan fails Unsuitable {
  traced = trace_loop(instances, instance, instances[instance].loops[number])
  batch = plan_batch(traced.graph, traced.paths)
  sums = batch.anchors + batch.limits.map(limit => limit.range.terms)
  Plan { gate: Gate.new(traced.graph, traced.paths, traced.room, sums), batch }
}

// Two registers, such as a counter and its end, that are far apart if the plan has much to do.
pub fn Plan.span(self) -> (Register, Register)? { span_of(@batch.limits) }

fn span_of(limits: [Limit]) -> (Register, Register)? {
  for limit in limits {
    if limit.range.terms
        is [Term { register: first, factor: 1 }, Term { register: second, factor: -1 }] {
      if limit.step > 0 and limit.range.high <= 0 { return (first, second) }
      if limit.step < 0 and limit.range.low >= 0 { return (second, first) }
    }
  }

  none
}

pub type FastLoops {
  pub readonly tuning: Tuning,
  max_call_depth: Size,
  bank: Bank = Bank {},
  pub readonly pass_count: Int = 0,
}

pub fn FastLoops.new(tuning: Tuning, max_call_depth: Size) -> FastLoops {
  FastLoops { tuning, max_call_depth }
}

pub fn FastLoops.make_room(edit self, plan: Plan) { @bank.make_room(plan.batch.program) }

// The loop has to be at its top. Returns how many passes the interpreter should run before it looks
// at a loop again.
pub fn FastLoops.run(
  edit self,
  plan: Plan,
  depth: Size,
  edit registers: [Int],
  edit words: [Int],
) -> Size {
  hint.no_inline()
  if not plan.gate.is_open(registers, words.size, @max_call_depth - depth) {
    return @tuning.look_every
  }

  passes = passes_allowed(plan.batch.limits, registers)
  if passes < @tuning.min_passes { return @tuning.look_every }
  done = plan.batch.run(passes, edit registers, edit words, edit @bank)
  @pass_count += done

  // What ends a good run is often just one odd pass.
  if done >= 4 * @tuning.min_passes { 1 } else { @tuning.look_every }
}
