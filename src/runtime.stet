// Runs the host's scripts. The interpreter pauses for anything that needs the heap or the other
// cores. This lays out a frame at a function's first call, grows the stack and makes long copies.
// It hands a busy loop to loops/watch.stet, and a large call to lookahead.stet.

import ../errors { Cause, Fault }
import ../script { Type }
import ./access { OutOfReach }
import ./bulk
import ./bytecode { Bytecode }
import ./catalog { Catalog }
import ./compiler/compiler { compile_function }
import ./derive { derived_function }
import ./descriptors { DescriptorId, Descriptors, TooLarge }
import ./instructions { Instance, first_length }
import ./interpreter { resume }
import ./layout { Callee, Routine, lay_out }
import ./lookahead { Lookahead, large_calls }
import ./loops/fast_loops { FastLoops }
import ./loops/watch { consider_plan, run_plan_on_cores }
import ./memory { Memory }
import ./stack { Bounds, Stack }
import ./tuning { Tuning }
import ./values { Value, decode }

// What a failure calls the code that the host gave to be run.
pub const script_name = "script"

// Each script replaces the one before it, so running many takes no more memory than running one.
const script_instance: u32 = 0

// The calls in progress may have 32 MB of registers, however low the memory limit is.
const min_register_limit = 1 << 22

pub type Runtime {
  pub readonly descriptors: Descriptors = Descriptors.new(),
  pub memory: Memory,
  pub readonly fast_loops: FastLoops,
  pub readonly lookahead: Lookahead = Lookahead.new(),
  max_call_depth: Size,
  max_call_registers: Size,
  functions: Map<Routine, Bytecode> = Map(),
  // An instance's number is its position in these two lists.
  instances: List<Instance> = [Instance {}],
  callees: List<Callee> = [Callee { routine: :function(script_name), type_arguments: [] }],
  instance_numbers: Map<Callee, u32> = Map(),
}
  claim every method { @descriptors.extends(old @descriptors) }

pub fn Runtime.new(max_words: Size, max_call_depth: Size, tuning: Tuning) -> Runtime {
  Runtime {
    memory: Memory.new(max_words),
    fast_loops: FastLoops.new(tuning),
    max_call_depth,
    max_call_registers: max(max_words, min_register_limit),
  }
}

pub fn Runtime.add_function(edit self, name: Text, take bytecode: Bytecode) {
  @functions[:function(name)] = bytecode
}

pub fn Runtime.describe(edit self, catalog: Catalog, type: Type) -> DescriptorId fails TooLarge {
  @descriptors.describe(catalog, type, Map())
}

pub fn Runtime.update_operations(edit self, catalog: Catalog) {
  @descriptors.update_operations(catalog)
}

// The frames that have been laid out for functions.
pub fn Runtime.layout_count(self) -> Size {
  @instances[1..].count(instance => instance.is_laid_out())
}

pub fn Runtime.run(edit self, catalog: Catalog, script: Bytecode, result: Type?) -> Value?
    fails Fault {
  var (stack, result_id) = @start(catalog, script, result) catch cause {
    fail Fault { function: script_name, cause }
  }

  @finish(catalog, script, edit stack) catch cause {
    stack.unwind_lengths(@instances)
    @end_script(script, stack)
    fail Fault { function: "{@callees[stack.position.instance].routine}", cause }
  }

  @end_script(script, stack)
  decode(@descriptors, try result_id, @memory.words[@memory.stack_start..])
}

// Lays out a script. Its result goes at the bottom of the stack, and its frame above that.
fn Runtime.start(
  edit self,
  catalog: Catalog,
  script: Bytecode,
  result: Type?,
) -> (Stack, DescriptorId?) fails Cause {
  result_id = result.map(type => @descriptors.describe(catalog, type, Map())) catch TooLarge(_) {
    fail :too_large
  }

  (instance, callees) = lay_out(catalog, edit @descriptors, script, []) catch TooLarge(_) {
    fail :too_large
  }

  frame = @memory.stack_start + (result_id.map(id => @descriptors.get(id).size) else 0)
  @memory.grow_to(frame + instance.frame_size)
  bounds = Bounds {
    max_depth: @max_call_depth,
    max_registers: @max_call_registers + instance.register_count,
    frames_end: @memory.words.size,
    bulk_words: @fast_loops.tuning.min_words_for_cores,
    large_calls: large_calls(@fast_loops.tuning),
  }

  @install(script_instance, instance, callees)
  lengths = script.resized_arrays.map(name => Int(@memory.arrays[name].length))
  arguments = [@memory.stack_start] + lengths
  countdown = @fast_loops.usual_countdown()
  (Stack.new(@instances, script_instance, frame, arguments, bounds, countdown), result_id)
}

fn Runtime.end_script(edit self, script: Bytecode, stack: Stack) {
  for at, name in script.resized_arrays {
    @memory.record_length(name, stack.registers[first_length + at])
  }

  @fast_loops.count_passes(stack.countdown)
  @lookahead.end_script()
}

fn Runtime.finish(edit self, catalog: Catalog, script: Bytecode, edit stack: Stack) fails Cause {
  loop {
    stack.bounds.frames_end = @memory.words.size
    pause = resume(
      @instances,
      edit @memory.words,
      edit stack,
      edit @fast_loops,
    ) catch OutOfReach(_) {
      panic("every address is inside an array or a frame")
    }

    match pause {
      :finished => return
      :needs_layout(number) => @prepare(catalog, number) catch TooLarge(_) { fail :too_large }
      :needs_words(end) => @memory.grow_to(end)
      :writes_past_end(_) => panic("every address is inside an array or a frame")
      :allowance_spent => stack.allowance = Int.max_value()
      :large_call => {
        callee = stack.position.instance
        limit = @memory.limit()
        @lookahead.offer(@instances, @fast_loops, edit @memory.words, limit, edit stack)
        if @lookahead.is_hopeless(callee) { @instances[callee].arrays.clear() }
      }
      :long_copy(from, to) => bulk.copy_within(edit @memory.words, from.start, to, from.size())
      :long_clear(span) => bulk.clear(edit @memory.words[span.start..span.end])
      :busy_loop(number) => {
        is_script = stack.position.instance == script_instance
        length_count = if is_script { script.resized_arrays.size } else { 0 }
        consider_plan(edit @instances, number, length_count, edit stack, edit @fast_loops)
      }
      :needs_cores(number) => {
        instance = @instances[stack.position.instance]
        run_plan_on_cores(instance, number, edit @memory.words, edit stack, edit @fast_loops)
      }
      :needs_frame(words, registers) => {
        if stack.depth >= @max_call_depth { fail Cause.too_deep }
        if registers > stack.bounds.max_registers { fail Cause.out_of_memory }
        @memory.grow_to(words)
        stack.grow_for_call(registers)
      }
    }
  }
}

fn Runtime.prepare(edit self, catalog: Catalog, number: u32) fails TooLarge {
  Callee { routine, type_arguments } = copy @callees[number]
  if routine is :derived(builtin, owner) and not @functions.has(routine) {
    @functions[routine] = compile_function(
      catalog,
      derived_function(catalog, builtin, owner),
    ) catch _ {
      panic("the catalog has checked that every part has the operation")
    }
  }

  (instance, callees) = lay_out(catalog, edit @descriptors, @functions[routine], type_arguments)
  @install(number, instance, callees)
}

// A callee only gets its number here, and isn't laid out until it's called. So a function may call
// itself with ever larger types, as long as it stops.
fn Runtime.install(edit self, number: u32, take instance: Instance, callees: [Callee]) {
  numbers = callees.map(callee => @instance_number(callee))
  for edit instruction in instance.code {
    if edit instruction is :call(call) { call.callee = numbers[call.callee] }
  }

  @instances[number] = instance
}

fn Runtime.instance_number(edit self, callee: Callee) -> u32 {
  if @instance_numbers.get(callee) is some(number) { return number }
  number = u32(@instances.size)
  @instances.push(Instance {})
  @callees.push(callee)
  @instance_numbers[callee] = number
  number
}
