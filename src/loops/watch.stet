// A loop's way from watched to planned.
//
// 1. Each time that its countdown is over, the interpreter calls `look_at_loop` for the loop that
//    it's in. So the busier a loop is, the more often it's seen.
// 2. The interpreter can't allocate, so for a loop with no plan it pauses, and the runtime calls
//    `consider_plan`. That counts the looks, until the loop has been watched for long enough.
// 3. The loop then gets a plan, is found unsuitable, or turns out to need a longer watch.
// 4. From then on, `look_at_loop` runs the plan. If a length that the plan assumed has changed, the
//    loop goes back to `consider_plan`, and doesn't have to wait.

import ../instructions { Instance, Register, first_length, near_registers }
import ../pause { Pause }
import ../stack { Stack }
import ../tuning { Tuning }
import ./fast_loops { FastLoops, Plan }
import ./trace { TooSoon, Unsuitable }

// `plan_count` includes the plans that the loop had before this one.
pub type LoopState = watched(Watch) | planned(Plan, plan_count: Size) | unsuitable

// Its times are in nanoseconds, by the ledger's clock.
pub type Watch { looks: Size = 0, first_seen: Int? = none, min_time: Int = 0 }

pub fn Watch.new() -> Watch { Watch {} }

// Once the loop has been watched for long enough, returns how many segments its plan may have.
fn Watch.look(edit self, now: Int, tuning: Tuning) -> Int? {
  first_seen = @first_seen else now
  @first_seen = first_seen
  time = now - first_seen
  if @looks < tuning.looks_before_plan or time < @min_time {
    @looks += 1
    return none
  }

  if tuning.watch_per_segment == 0 { Int.max_value() } else { time / tuning.watch_per_segment }
}

// The loop has more segments than this. Waiting several times as long keeps the tries that fail
// from adding up to much.
fn Watch.back_off(edit self, segments: Int, tuning: Tuning) {
  @min_time = 4 * (segments + 1) * tuning.watch_per_segment
}

// The stack is at the loop's top. Runs its plan, or else says why the interpreter has to pause.
pub fn look_at_loop(
  instance: Instance,
  number: u32,
  edit words: [Int],
  edit stack: Stack,
  edit fast: FastLoops,
) -> Pause? {
  // The allowance is rough, and is charged for a short countdown as for a usual one.
  stack.allowance -= (fast.tuning.look_every - stack.countdown.left) * instance.weight
  if stack.allowance < 0 { return :allowance_spent }
  fast.count_passes(stack.countdown)
  match instance.loops[number].state {
    :planned(plan, _) if plan.suits(stack.registers[stack.position.window..]) => {
      space = stack.space_left()
      edit registers =
        stack.registers[stack.position.window..stack.position.window + near_registers]
      stack.countdown = fast.run(plan, space, edit stack.allowance, edit registers, edit words)
        else return :needs_cores(number)
    }
    :unsuitable => stack.countdown = fast.usual_countdown()
    :watched(_) | :planned(_, _) => {
      stack.position.next -= 1
      return :busy_loop(number)
    }
  }

  none
}

// Answers the pause `needs_cores`.
pub fn run_plan_on_cores(
  instance: Instance,
  number: u32,
  edit words: [Int],
  edit stack: Stack,
  edit fast: FastLoops,
) {
  :planned(plan, _) = instance.loops[number].state else panic("it has run its plan")
  stack.countdown =
    fast.run_on_cores(plan, edit stack.registers[stack.position.window..], edit words)
}

// Answers the pause `busy_loop`, so the stack is at the loop's `enter_loop`. `length_count` is how
// many lengths of the host's arrays its instance was given, which is 0 for a function.
pub fn consider_plan(
  edit instances: [Instance],
  number: u32,
  length_count: Size,
  edit stack: Stack,
  edit fast: FastLoops,
) {
  (instance, tuning) = (stack.position.instance, copy fast.tuning)
  edit busy = instances[instance].loops[number]
  (plan_count, max_segments) = match edit busy.state {
    :watched(watch) => {
      affordable = watch.look(fast.ledger.clock, tuning) else {
        stack.countdown = fast.usual_countdown()
        return
      }

      (0, affordable)
    }
    :planned(_, count) => (copy count, Int.max_value())
    :unsuitable => panic("the interpreter doesn't pause for such a loop")
  }

  if plan_count == tuning.max_plans {
    busy.state = :unsuitable
    return
  }

  lengths = near_lengths(stack, length_count)
  var plan = Plan.new(instances, instance, number, lengths, max_segments) catch failure {
    edit state = instances[instance].loops[number].state
    match failure {
      Unsuitable(_) => state = :unsuitable
      TooSoon(_) => {
        :watched(watch) = edit state else panic("only a watch limits the segments")
        watch.back_off(max_segments, tuning)
      }
    }

    return
  }

  // This has the plan tried as soon as a long run of the loop begins, whatever the countdown says.
  if plan.span() is some((counter, end)) {
    instances[instance].code[stack.position.next] = :enter_loop(number, counter, end)
  }

  fast.adopt((instance, number), edit plan)
  instances[instance].loops[number].state = :planned(plan, plan_count + 1)
}

// The lengths that a script would have had as constants, if it resized nothing.
fn near_lengths(stack: Stack, length_count: Size) -> List<(Register, Int)> {
  count = min(length_count, near_registers - first_length)
  List.filled_by(count, at => (u8(first_length + at), stack.registers[first_length + at]))
}
