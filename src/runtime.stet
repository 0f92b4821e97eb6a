// Runs the host's scripts.

import ../errors { Cause, Fault }
import ../script { Type }
import ./bytecode { Bytecode }
import ./catalog { Catalog }
import ./descriptors { Descriptors }
import ./instructions { first_reference, frame_base }
import ./interpreter { run_frame }
import ./layout { lay_out }
import ./memory { Memory }
import ./values { Value, decode }

// What a failure calls the code that the host gave to be run.
pub const script_name = "script"

// The script's result goes at the bottom of the stack, and its frame above that.
pub fn run(
  catalog: Catalog,
  edit descriptors: Descriptors,
  edit memory: Memory,
  script: Bytecode,
  result: Type?,
) -> Value? fails Fault {
  too_large = Fault { function: script_name, cause: :too_large }
  id = result.map(type => descriptors.describe(catalog, type, Map())) catch _ { fail too_large }
  instance = lay_out(catalog, edit descriptors, script, []) catch _ { fail too_large }
  var bases = List.filled(instance.base_count, Size(0))
  bases[first_reference] = memory.stack_start
  bases[frame_base] = memory.stack_start + (id.map(found => descriptors.get(found).size) else 0)
  {
    memory.grow_to(bases[frame_base] + instance.frame_size)
    run_frame(instance.code, edit memory.words, edit bases)
  } catch cause {
    fail Fault { function: script_name, cause }
  }

  decode(descriptors, try id, memory.words[memory.stack_start..])
}
