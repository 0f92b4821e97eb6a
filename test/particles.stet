// Resizes arrays of millions of particles, and prints how long each job took. If removing an item,
// reaching a range or an insertion that moves little took longer in a longer array, those jobs
// would take hours.

import unboxed { Machine }
import unboxed/script {
  Record, append, assign, declare, field, for_range, insert, insert_run, int, make, opposite,
  record, remove_item, set_length, variable, vector, when, zero,
}
import ../bench/stopwatch { Stopwatch }

const space = vector(:float, 3)
const particle = record("Particle")
const dust = variable("dust")
const kept = variable("kept")
const i = variable("i")

data Mismatch { job: Text }

fn main() {
  var machine = Machine.new(), watch = Stopwatch.new()
  machine.define_record(Record {
    name: "Particle",
    fields: [field("id", :int), field("position", space), field("velocity", space)],
  })

  machine.add_array("dust", particle, 2_000_000, room: 2_500_000)
  machine.write_ints("dust", ["id"], List.filled_by(2_000_000, id => id))
  words = machine.words_in_use()
  watch.lap("load")

  machine.run([
    declare("kept", int(0)),
    for_range("i", int(0), dust.length(), [
      when(opposite(dust.at(i).field("id").remainder(int(4)).equal(int(0))), [
        assign(dust.at(kept), dust.at(i)),
        assign(kept, kept.add(int(1))),
      ]),
    ]),
    set_length(dust, kept),
    for_range("i", int(2_000_000), int(3_000_000), [
      append(dust, make(particle, [i, zero(space), zero(space)])),
    ]),
  ])

  ids = machine.read_ints("dust", ["id"])
  finish(
    "filter and append",
    edit watch,
    (ids.size, ids[0], ids[1_499_999], ids.sum()) == (2_500_000, 1, 1_999_999, 3_999_999_500_000)
      and machine.words_in_use() == words,
  )

  machine.set_room("dust", 5_000_000)
  finish("more room", edit watch, machine.read_ints("dust", ["id"]) == ids)

  for at in 0..500_000 {
    machine.write_ints("dust", ["id"], [-ids[at]], start: at, end: at + 1)
  }

  finish(
    "ranges",
    edit watch,
    500_000.all_below(
      at => machine.read_ints("dust", ["id"], start: at, end: at + 1) == [-ids[at]]
    ),
  )

  machine.run([for_range("i", int(0), int(2_000_000), [remove_item(dust, int(0))])])
  machine.set_length("dust", 5_000_000)
  finish(
    "removals",
    edit watch,
    machine.read_ints("dust", ["id"])
      == [ids[500_000]] + ids[1..500_000].map(id => -id) + List.filled(4_500_000, 0),
  )

  insert_particles(edit machine, edit watch)
  watch.report()
}

fn insert_particles(edit machine: Machine, edit watch: Stopwatch) {
  (chain, beads) = (variable("chain"), variable("beads"))
  machine.add_array("chain", particle, 2_000_000, room: 2_500_000)
  machine.write_ints("chain", ["id"], ids_between(0, 2_000_000))
  machine.add_array("beads", particle, 500_000)
  machine.write_ints("beads", ["id"], ids_between(2_000_000, 2_500_000))
  words = machine.words_in_use()
  watch.lap("load a chain")

  machine.run([insert_run(chain, int(1_000_000), beads)])
  ids = ids_between(0, 1_000_000)
    + ids_between(2_000_000, 2_500_000)
    + ids_between(1_000_000, 2_000_000)
  finish(
    "insert a run",
    edit watch,
    machine.read_ints("chain", ["id"]) == ids and machine.words_in_use() == words,
  )

  machine.set_room("chain", 6_000_000)
  machine.run([insert_run(chain, int(1_000_000), chain)])
  doubled = ids[..1_000_000] + ids + ids[1_000_000..]
  finish("insert it in itself", edit watch, machine.read_ints("chain", ["id"]) == doubled)

  machine.run([
    for_range("i", int(0), int(1_000_000), [
      insert(chain, chain.length().subtract(int(1)), make(particle, [i, zero(space), zero(space)])),
      insert_run(chain, int(0), beads.slice(int(0), int(0))),
    ]),
  ])

  finish(
    "short insertions",
    edit watch,
    machine.read_ints("chain", ["id"]) == doubled[..4_999_999] + ids[..1_000_000] + [1_999_999],
  )
}

fn ids_between(start: Int, end: Int) -> List<Int> { List.filled_by(end - start, at => start + at) }

fn finish(job: Str, edit watch: Stopwatch, is_right: Bool) {
  if not is_right { fail Mismatch { job } }
  watch.lap(job)
}
