part of compiler

fn Compiler.body(edit self, statements: [Statement]) fails Mistake {
  check_nesting(statements)
  @block(statements)
  if @result is not none and not always_returns(statements) { fail :missing_return }
}

fn always_returns(statements: [Statement]) -> Bool {
  statements.any(statement => match statement {
    :return(_) => true
    :if(_, then, otherwise) => always_returns(then) and always_returns(otherwise)
    else => false
  })
}

// allow(may-not-terminate): each step goes to a block that's inside this one.
fn Compiler.block(edit self, statements: [Statement]) fails Mistake {
  (live_count, variable_count, item_count) = (@live.size, @variables.size, @found_items.size)
  array_count = @array_tops.size
  for statement in statements { @statement(statement) }
  @drop_arrays_after(array_count)

  @array_tops.truncate(array_count)
  @drop_variables_after(variable_count)
  @release_after(live_count)
  @forget_items_after(item_count)
}

fn Compiler.statement(edit self, statement: Statement) fails Mistake {
  live_count = @live.size
  match statement {
    :declare(name, value) => return @declare(name, value)
    :declare_array(name, item, length, room) => return @declare_array(name, item, length, room)
    :assign(to, from) => @assign(to, from)
    :swap(left, right) => {
      (first, second) = (@writable(left).0, @writable(right).0)
      check_is_value(first.type)
      check_same(first.type, second.type)
      @emit(:swap(first.place, second.place))
    }
    :append(owner, value) => @append(@resizable(owner), value)
    :insert(owner, index, value) => @insert(@resizable(owner), index, value)
    :insert_run(owner, index, run) => @insert_run(@resizable(owner), index, run)
    :remove_item(owner, index) => {
      items = @resizable(owner).items
      @emit_resize(:remove_item(items, @value_of_type(index, :int)))
    }
    :set_length(owner, length) => {
      Resizable { items, room, .. } = @resizable(owner)
      @emit_resize(:set_length(items, room, @value_of_type(length, :int)))
    }
    :perform(name, types, arguments) => @perform(name, types, arguments)
    :if(condition, then, otherwise) => @choose(condition, then, otherwise)
    :while(condition, body) => @while_loop(condition, body)
    :for(counter, start, end, body) => @for_loop(counter, start, end, body)
    :break | :continue => {
      innermost = copy @open_loops.last() else fail :outside_loop
      @drop_arrays_after(innermost.array_count)
      @emit(:jump(if statement is :break { innermost.exit } else { innermost.next }))
    }
    :return(value) => @return_value(value)
  }

  @release_after(live_count)
}

fn Compiler.declare(edit self, name: Text, value: Expr) fails Mistake {
  live_count = @live.size
  found = @whole_value(value)

  // A temporary that was just made can become the variable. Anything else has to be copied.
  is_new = @live[live_count..].has(found.place)
  place = if is_new { found.place } else { @copy_of(found).place }
  @live.remove(@live.find_last(place) else panic("a temporary is live until it's released"))
  @release_after(live_count)
  @live.push(place)
  @add_variable(Variable { name, holds: Typed { place, type: found.type }, access: :private })
}

fn Compiler.declare_array(edit self, name: Text, item: Type, length: Expr, given_room: Expr?)
    fails Mistake {
  @check_type(item)
  items = Items { first: @add_slot(item, :reference), length: @kept_int(length) }
  room = match given_room {
    some(expr) => @kept_int(expr)
    none if @resized.has(name) => @copy_of(Typed { place: items.length, type: :int }).place
    none => items.length
  }

  top = @add_slot(item, :reference)
  @code.extend([:push_array(items, room), :save_top(top)])
  @array_tops.push(top)
  holds = Typed { place: items.first, type: :array(item), length: items.length }
  @add_variable(Variable { name, holds, access: :private, room })
}

// Evaluates an Int into a slot of its own, which lasts until the end of the block.
fn Compiler.kept_int(edit self, expr: Expr) -> Place fails Mistake {
  place = @temporary(:int)
  live_count = @live.size
  @store(expr, :int, Target { place, is_unseen: true })
  @release_after(live_count)
  place
}

// Lowers the top of the stack to where it was with just this many of the arrays in scope.
fn Compiler.drop_arrays_after(edit self, array_count: Size) {
  if @array_tops.size == array_count { return }
  top = @array_tops[..array_count].last() else @entry_top else {
    reference = @add_slot(:int, :reference)
    @prologue.push(:save_top(reference))
    @entry_top = reference
    reference
  }

  @emit(:restore_top(top))
}

fn Compiler.assign(edit self, to: Expr, from: Expr) fails Mistake {
  (found, root) = @writable(to)
  if found.type is :array(_) {
    source = @lower(from)
    (to_items, to_type) = @items(found)
    (from_items, from_type) = @items(source)
    check_same(to_type, from_type)
    return @emit(:copy_items(to_items, from_items))
  }

  @store(from, found.type, Target { place: found.place, is_unseen: is_unseen_by(from, root) })
}

fn is_unseen_by(source: Expr, root: Variable) -> Bool {
  // A value is never built in a variable that its source reads, or that a fault would leave in
  // view.
  claim result == (root.access == :private and not is_anywhere_in(source, :mention(root.name)))

  root.access == :private and not contains(source, :mention(root.name))
}

fn Compiler.choose(edit self, condition: Expr, then: [Statement], otherwise: [Statement])
    fails Mistake {
  (is_false, done) = (@new_label(), @new_label())
  @branch(condition, false, is_false)
  @block(then)
  if not otherwise.is_empty() { @emit(:jump(done)) }
  @emit(:label(is_false))
  @block(otherwise)
  @emit(:label(done))
}

// The test comes after the body, though each pass begins with it.
fn Compiler.while_loop(edit self, condition: Expr, body: [Statement]) fails Mistake {
  (start, top) = (@new_label(), @new_label())
  labels = @new_loop()
  (number, entry) = (@loops.size, @new_label())
  outer_changes = @begin_loop(Loop { start, top, end: labels.exit, kept: [] })
  @emit(:jump(entry))
  @loop_body(start, labels, body)
  @code.extend([:repeat(top), :label(entry), :enter_loop(number), :label(top)])
  @branch(condition, true, start)

  // A `break` may have followed a resize, with no test after it.
  @begin_era_if_resized(body)
  @end_loop(number, outer_changes)
}

fn Compiler.for_loop(edit self, name: Text, start: Expr, end: Expr, body: [Statement])
    fails Mistake {
  (counter, limit) = (@temporary(:int), @temporary(:int))
  @store(start, :int, Target { place: counter, is_unseen: true })
  @store(end, :int, Target { place: limit, is_unseen: true })

  (top, labels) = (@new_label(), @new_loop())
  @emit(:branch(:less, counter, limit, false, labels.exit))
  @add_variable(Variable { name, holds: Typed { place: counter, type: :int }, access: :read_only })

  number = @loops.size
  outer_changes = @begin_loop(Loop { start: top, top, end: labels.exit, kept: [counter.slot] })
  @emit(:enter_loop(number))
  @loop_body(top, labels, body)
  @drop_variables_after(@variables.size - 1)
  @emit(:count_up(counter, limit, top))
  @end_loop(number, outer_changes)
}

fn Compiler.new_loop(edit self) -> OpenLoop {
  OpenLoop { next: @new_label(), exit: @new_label(), array_count: @array_tops.size }
}

// Returns the changes that came before the loop, to be given to `end_loop`.
fn Compiler.begin_loop(edit self, take begun: Loop) -> Set<Size> {
  @loops.push(begun)
  replace(edit @changed, Set())
}

fn Compiler.end_loop(edit self, number: Size, take outer_changes: Set<Size>) {
  for at in replace(edit @changed, outer_changes) {
    if at >= @variables.size { continue }
    @changed.add(at)
    slot = @variables[at].holds.place.slot
    if @slots[slot].kind == :local { @loops[number].kept.push(slot) }
  }

  @emit(:label(@loops[number].end))
}

fn Compiler.loop_body(edit self, top: Label, labels: OpenLoop, body: [Statement]) fails Mistake {
  // A pass may follow one that has resized an array.
  @begin_era_if_resized(body)
  @emit(:label(top))
  @open_loops.push(labels)
  @block(body)
  @open_loops.pop()
  @emit(:label(labels.next))
}

fn Compiler.return_value(edit self, value: Expr) fails Mistake {
  if @function is some(function) and function.result is none { fail :no_result(function.name) }
  found = @whole_value(value, Target { place: result_place, is_unseen: true })

  // A script doesn't declare its result's type, so its first `return` decides that.
  expected = @result else found.type
  check_same(expected, found.type)
  @result = expected
  @slots[result_place.slot].type = expected
  if found.place != result_place { @emit(:copy(result_place, found.place)) }
  @emit(:return)
}
