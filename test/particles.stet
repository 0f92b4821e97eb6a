// Resizes an array of millions of particles, and prints how long each job took. If removing an item
// or reaching a range took longer in a longer array, the later jobs would take hours.

import unboxed { Machine }
import unboxed/script {
  Record, append, assign, declare, field, for_range, int, make, opposite, record, remove_item,
  set_length, variable, vector, when, zero,
}
import ../bench/stopwatch { Stopwatch }

const space = vector(:float, 3)
const particle = record("Particle")
const dust = variable("dust")
const kept = variable("kept")
const i = variable("i")

data Mismatch { job: Text }

fn main() {
  var machine = Machine.new(), watch = Stopwatch.new()
  machine.define_record(Record {
    name: "Particle",
    fields: [field("id", :int), field("position", space), field("velocity", space)],
  })

  machine.add_array("dust", particle, 2_000_000, room: 2_500_000)
  machine.write_ints("dust", ["id"], List.filled_by(2_000_000, id => id))
  words = machine.words_in_use()
  watch.lap("load")

  machine.run([
    declare("kept", int(0)),
    for_range("i", int(0), dust.length(), [
      when(opposite(dust.at(i).field("id").remainder(int(4)).equal(int(0))), [
        assign(dust.at(kept), dust.at(i)),
        assign(kept, kept.add(int(1))),
      ]),
    ]),
    set_length(dust, kept),
    for_range("i", int(2_000_000), int(3_000_000), [
      append(dust, make(particle, [i, zero(space), zero(space)])),
    ]),
  ])

  ids = machine.read_ints("dust", ["id"])
  finish(
    "filter and append",
    edit watch,
    (ids.size, ids[0], ids[1_499_999], ids.sum()) == (2_500_000, 1, 1_999_999, 3_999_999_500_000)
      and machine.words_in_use() == words,
  )

  machine.set_room("dust", 5_000_000)
  finish("more room", edit watch, machine.read_ints("dust", ["id"]) == ids)

  for at in 0..500_000 {
    machine.write_ints("dust", ["id"], [-ids[at]], start: at, end: at + 1)
  }

  finish(
    "ranges",
    edit watch,
    500_000.all_below(
      at => machine.read_ints("dust", ["id"], start: at, end: at + 1) == [-ids[at]]
    ),
  )

  machine.run([for_range("i", int(0), int(2_000_000), [remove_item(dust, int(0))])])
  machine.set_length("dust", 5_000_000)
  finish(
    "removals",
    edit watch,
    machine.read_ints("dust", ["id"])
      == [ids[500_000]] + ids[1..500_000].map(id => -id) + List.filled(4_500_000, 0),
  )

  watch.report()
}

fn finish(job: Str, edit watch: Stopwatch, is_right: Bool) {
  if not is_right { fail Mismatch { job } }
  watch.lap(job)
}
