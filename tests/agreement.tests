import unboxed { Value }
import unboxed/errors { Cause, Fault }
import unboxed/script { Statement, declare, int, return_value, set_length, variable }
import ../src/tunings { on_cores }
import ./fixtures { new_machine }
import ./plain { PlainMachine }
import ./random_code { Writer, host_arrays }

const length = 3
const room = 6

// These use up the registers that an instruction can name.
const ballast = List.filled(250, declare("ballast", int(0)))

// Values are compared as text, so that a NaN matches itself.
fn shown(value: Value?) -> Text { "{value else panic("every script returns a value")}" }

// Runs random scripts on both machines, and returns how each one ended.
fn compare(seed: u32, resizes: Bool = false) -> List<Cause?> {
  var writer = Writer.new(seed, resizes)
  var machine = if seed % 2 == 0 { new_machine() } else { new_machine(tuning: on_cores) }
  for _ in 0..3 { writer.add_function() }
  var plain = PlainMachine.new(writer.functions)
  machine.define_all(writer.functions)
  for (name, item) in host_arrays {
    machine.add_array(name, item, length, room)
    plain.add_array(name, item, length, room)
  }

  var endings = List<Cause?>()
  for number in 0..8 {
    script = if number == 7 { ballast + writer.script() } else { writer.script() }
    var cause: Cause? = none
    wanted = shown(plain.run(script)) catch stopped {
      cause = stopped
      "{stopped}"
    }

    expect (shown(machine.run(script)) catch Fault(fault) { "{fault.cause}" }) == wanted
    endings.push(cause)
    for (name, _) in host_arrays {
      count = machine.length(name)
      expect plain.run([return_value(variable(name).length())]) == :int(count)
      for index in 0..count {
        look: List<Statement> = [return_value(variable(name).at(int(index)))]
        expect shown(machine.run(look)) == shown(plain.run(look))
      }

      // Otherwise most later scripts would fault at once.
      if not 2 <= count < room {
        machine.set_length(name, length)
        _ = plain.run([set_length(variable(name), int(length))])
      }
    }
  }

  endings
}

test "random scripts do what the plain version does" (seed: u32) {
  set_time_limit(120s)
  expect compare(seed).size == 8
}

test "random scripts mostly finish, and some are refused for an overlap" {
  set_time_limit(120s)
  endings = List.filled_by(400, seed => compare(u32(seed))).flatten()
  expect endings.count(ending => ending is none) > endings.size / 2
  expect endings.count(ending => ending is some(:overlapping_arguments(_, _))) > 100
}

test "random scripts that resize arrays do what the plain version does" (seed: u32) {
  set_time_limit(120s)
  expect compare(seed, resizes: true).size == 8
}

test "many scripts that resize finish, and some run out of room or of items" {
  set_time_limit(120s)
  endings = List.filled_by(400, seed => compare(u32(seed), resizes: true)).flatten()
  expect endings.count(ending => ending is none) > endings.size / 3
  expect endings.count(ending => ending is some(:exceeds_room(_, _))) > 50
  expect endings.count(ending => ending is some(:index_out_of_range(_, _))) > 50
  expect endings.count(ending => ending is some(:overlapping_arguments(_, _))) > 50
}
