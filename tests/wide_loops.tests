// Loops whose passes work on hundreds or thousands of numbers. Planning one mustn't cost far more
// than it could save. Each step of a plan allocates, so the bytes stand for its time as well.

import sim
import unboxed { Machine }
import unboxed/script {
  Function, Statement, array, assign, declare, float, for_range, int, perform, read_only, variable,
  vector, when, writable,
}
import ../src/tunings { Tuning, eager }
import ./fixtures { new_machine }

const planning_bytes = 64 << 20

// NOTES.md allows this much for the cores to run one loop in.
const kept_bytes = 8 << 20

const i = variable("i")
const k = variable("k")
const rows = variable("rows")
const weights = variable("weights")

type Job = add_to_total | add_to_each | keep_last | scale_each | convolve

fn Job.statement(self, width: u32) -> Statement {
  (first, second, weight) = (rows.at(int(0)), rows.at(int(1)), weights.at(i))
  match self {
    :add_to_total => assign(first, first.add(second.scale(weight)))
    :add_to_each =>
      for_range("k", int(0), int(width), [assign(first.at(k), first.at(k).add(weight))])
    :keep_last => assign(first, second.scale(weight))
    :scale_each => assign(rows.at(i), rows.at(i).scale(weight))
    :convolve => {
      total = first.at(int(0))
      for_range("k", int(0), int(width), [assign(total, total.add(weights.at(i.add(k))))])
    }
  }
}

// Each pass of `sweep` does the job, and then takes or skips each of some small branches.
fn with_sweep(tuning: Tuning, job: Job, width: u32, branch_count: Int, passes: Size) -> Machine {
  var machine = new_machine(tuning: tuning)
  (row, count) = (vector(:float, width), variable("count"))
  branches = List.filled_by(branch_count, at => {
    when(weights.at(i).less(float(F64(at))), [assign(count, count.add(int(1)))])
  })

  machine.define(Function {
    name: "sweep",
    parameters: [
      writable("rows", array(row)),
      read_only("weights", array(:float)),
      read_only("passes", :int),
    ],
    body: [
      declare("count", int(0)),
      for_range("i", int(0), variable("passes"), [job.statement(width)] + branches),
    ],
  })

  machine.add_array("rows", row, if job == :scale_each { passes } else { 2 })
  machine.add_array("weights", :float, passes + width)
  machine
}

fn bytes_for(edit machine: Machine, passes: Size) -> Int {
  sweep = perform("sweep", [rows.as_writable(), weights, int(passes)])
  sim.bytes_allocated(() => { machine.run([sweep]) })
}

test "a total of long vectors, in a loop with six branches, doesn't take seconds to plan" {
  var machine = with_sweep(Tuning {}, :add_to_total, 1000, 6, 5000)
  expect bytes_for(edit machine, 5000) <= planning_bytes
}

test "no loop is costly to plan, however wide it is and however often it branches" {
  set_time_limit(120s)
  width = u32(each(30, 100, 300, 1000, 3000, 9000, 27_000))
  var machine = with_sweep(eager, each(Job.all), width, each(0, 2, 6), 3)
  expect bytes_for(edit machine, 3) <= planning_bytes
}

test "a long total of long vectors only keeps a few MB for the cores" {
  var machine = with_sweep(Tuning {}, :add_to_total, 1000, 0, 40_000)
  _ = bytes_for(edit machine, 5000)  // This plans the loop.
  expect bytes_for(edit machine, 40_000) <= kept_bytes
}

test "no loop keeps more than a few MB for the cores, however wide it is" {
  set_time_limit(120s)
  (width, passes) = (u32(each(30, 60, 120, 240, 1000, 1600)), 1100)
  tuning = Tuning { ..eager, min_passes_for_cores: 1000 }
  var machine = with_sweep(tuning, each(Job.all), width, 0, passes)
  _ = bytes_for(edit machine, 3)
  expect bytes_for(edit machine, passes) <= kept_bytes
}
