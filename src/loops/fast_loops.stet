// Faster ways to run the loops that turn out to be busy. Each runs as many whole passes as it
// safely can, and leaves the rest to the interpreter, including any pass that faults, resizes an
// array or is the last. watch.stet decides when a loop gets its plan.

import ../instructions { Instance, Register }
import ../stack { StackSpace }
import ../tuning { Tuning }
import ./batch { Batch }
import ./batch_plan { plan_batch }
import ./columns { Bank }
import ./countdown { Countdown }
import ./gate { Gate, Limit, passes_allowed, word_count }
import ./ledger { Ledger, LoopId }
import ./linear { Term }
import ./merge { Merge }
import ./merge_plan { plan_merge }
import ./merge_spread { spread_merge }
import ./motion { max_passes }
import ./prices { short_pass_time }
import ./spread { Part, Spread }
import ./trace { TooSoon, Trace, Unsuitable, trace_loop }
import ./transfer { lanes }

// It's only good while the `assumed` registers have those values.
pub data Plan { gate: Gate, method: Method, assumed: List<(Register, Int)>, account: Size = 0 }

pub type Method = batch(Batch, Spread?) | merge(Merge)

// A length that may change isn't a constant, which an inner loop needs in order to be unrolled. So
// a plan may assume that some `lengths` stay as they are. It takes no more than it has to, shortest
// first.
pub fn Plan.new(
  instances: [Instance],
  instance: u32,
  number: u32,
  lengths: [(Register, Int)],
  max_segments: Int,
) -> Plan fails Unsuitable | TooSoon {
  by_size = lengths.sorted_by(((_, length)) => length)
  for count in 0..=by_size.size {
    return Plan.assuming(
      instances,
      instance,
      number,
      by_size[..count],
      max_segments,
    ) catch Unsuitable(_) {
      continue
    }
  }

  fail Unsuitable {}
}

fn Plan.assuming(
  instances: [Instance],
  instance: u32,
  number: u32,
  assumed: [(Register, Int)],
  max_segments: Int,
) -> Plan fails Unsuitable | TooSoon {
  traced = instances[instance].loops[number]
  Trace { graph, paths, needed } = trace_loop(instances, instance, traced, assumed, max_segments)
  method = Method.merge(plan_merge(graph, paths)) catch _ {
    batch = plan_batch(graph, paths)
    Method.batch(batch, Spread.of(batch))
  }

  sums = method.limits().map(limit => limit.range.terms) + match method {
    :batch(batch, _) => batch.anchors
    :merge(merge) =>
      merge.anchors + [merge.first.from.terms, merge.second.from.terms, merge.to.terms]
  }

  Plan { gate: Gate.new(graph, paths, needed, sums), method, assumed }
}

pub inline fn Plan.suits(self, registers: [Int]) -> Bool {
  @assumed.all(((register, word)) => registers[register] == word)
}

fn Method.limits(self) -> List<Limit> {
  match self {
    :batch(batch, _) => batch.limits
    :merge(merge) => merge.limits + merge.first.limits + merge.second.limits
  }
}

// Two registers, such as a counter and its end, that are far apart if the plan has much to do.
pub fn Plan.span(self) -> (Register, Register)? {
  for limit in @method.limits() {
    if limit.range.terms
        is [Term { register: first, factor: 1 }, Term { register: second, factor: -1 }] {
      if first == word_count or second == word_count { continue }
      if limit.step > 0 and limit.range.high <= 0 { return (first, second) }
      if limit.step < 0 and limit.range.low >= 0 { return (second, first) }
    }
  }

  none
}

// How many passes have been run in each way.
pub data Tally { batched: Int = 0, spread: Int = 0, merged: Int = 0, merged_on_cores: Int = 0 }

pub type FastLoops {
  pub readonly tuning: Tuning,
  // A merge has one for each side.
  banks: (Bank, Bank) = (Bank {}, Bank {}),
  parts: List<Part> = [],
  merge_parts: List<(Bank, Bank)> = [],
  pub readonly ledger: Ledger,
  pub readonly tally: Tally = Tally {},
}

pub fn FastLoops.new(tuning: Tuning) -> FastLoops {
  FastLoops { tuning, ledger: Ledger.new(tuning) }
}

pub fn FastLoops.for_one_core(self) -> FastLoops {
  FastLoops.new(Tuning {
    ..@tuning,
    min_passes_for_cores: max_passes + 1,
    min_words_for_cores: 1 << 56,
  })
}

pub fn FastLoops.lane_steps(self) -> Int {
  ([@banks] + @merge_parts).sum(banks => banks.0.lane_steps + banks.1.lane_steps)
    + @parts.sum(part => part.bank.lane_steps)
    + @ledger.bank.lane_steps
}

// Lets it run every plan that another can.
pub fn FastLoops.grow_like(edit self, other: FastLoops) {
  @banks.0.grow_like(other.banks.0)
  @banks.1.grow_like(other.banks.1)
  @ledger.grow_like(other.ledger)
}

// Grows the banks to suit a loop's new plan, and gives that an account.
pub fn FastLoops.adopt(edit self, id: LoopId, edit plan: Plan) {
  var credit = 0
  match plan.method {
    :batch(batch, _) => {
      @banks.0.grow_for(batch.program)
      @ledger.grow_for(batch.worth)

      // A search mustn't be given up just because its first run happens to be short.
      if batch.goes_on is not none { credit = batch.price.for_batch(lanes) }
    }
    :merge(merge) => merge.grow_banks(edit @banks)
  }

  plan.account = @ledger.open(id, credit)
}

pub inline fn FastLoops.count_time(edit self, time: Int) { @ledger.pass_time(time) }

// The interpreter has stopped counting down.
pub inline fn FastLoops.count_passes(edit self, countdown: Countdown) {
  @ledger.pass_time(countdown.passes_counted() * short_pass_time)
}

pub inline fn FastLoops.usual_countdown(self) -> Countdown { Countdown.new(@tuning.look_every) }

// The loop has to be at its top. Returns the countdown to the interpreter's next look at a loop, or
// none if this one is so long that it should be given to `run_on_cores`.
pub inline fn FastLoops.run(
  edit self,
  plan: Plan,
  space_left: StackSpace,
  edit allowance: Int,
  edit registers: [Int],
  edit words: [Int],
) -> Countdown? {
  if @ledger.is_resting(plan.account) { return @usual_countdown() }
  registers[word_count] = words.size
  if not plan.gate.is_open(registers, space_left) { return @usual_countdown() }
  match plan.method {
    :batch(batch, spread) => {
      cost = 1 + batch.program.steps.size / 16
      passes = min(passes_allowed(batch.limits, registers), allowance / cost)
      if passes >= @tuning.min_passes_for_cores and spread is not none { return none }
      if passes >= @tuning.min_passes {
        @ledger.begin_run(plan.account)
        done = batch.run(passes, edit registers, edit words, edit @banks.0, edit @ledger)
        @ledger.end_run(plan.account)
        allowance -= done * cost
        return @after_batch(done)
      }
    }
    :merge(merge) => {
      done = @run_merge(
        merge,
        plan.account,
        @tuning.min_words_for_cores,
        edit registers,
        edit words,
      ) else return none
      @tally.merged += done
      allowance -= done * merge.item_size
    }
  }

  @usual_countdown()
}

pub fn FastLoops.run_on_cores(
  edit self,
  plan: Plan,
  edit registers: [Int],
  edit words: [Int],
) -> Countdown {
  match plan.method {
    :batch(batch, some(spread)) => {
      passes = passes_allowed(batch.limits, registers)
      @parts.grow_to(@tuning.parts, Part {})
      @ledger.begin_run(plan.account)
      done = spread.run(batch, passes, edit registers, edit words, edit @parts, edit @ledger)
      rest = batch.run(passes - done, edit registers, edit words, edit @banks.0, edit @ledger)
      @ledger.end_run(plan.account)
      @tally.spread += done
      @after_batch(rest)
    }
    :batch(_, none) => panic("`run` only asks for cores if the plan can use them")
    :merge(merge) => {
      @merge_parts.grow_to(@tuning.parts, (Bank {}, Bank {}))
      for edit banks in @merge_parts { merge.grow_banks(edit banks) }
      @tally.merged_on_cores += spread_merge(
        merge,
        @tuning.min_words_for_cores,
        edit registers,
        edit words,
        edit @merge_parts,
      )
      @tally.merged += @run_merge(merge, plan.account, Int.max_value(), edit registers, edit words)
        else panic("no run is that long")
      @usual_countdown()
    }
  }
}

inline fn FastLoops.run_merge(
  edit self,
  merge: Merge,
  account: Size,
  max_words: Int,
  edit registers: [Int],
  edit words: [Int],
) -> Int? {
  @ledger.begin_run(account)
  done = merge.run(max_words, edit registers, edit words, edit @banks, edit @ledger)
  @ledger.end_run(account)
  done
}

fn FastLoops.after_batch(edit self, done: Int) -> Countdown {
  @tally.batched += done

  // What ends a good run is often just one odd pass.
  if done >= 4 * @tuning.min_passes { Countdown.new(1) } else { @usual_countdown() }
}
