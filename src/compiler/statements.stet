part of compiler

fn Compiler.block(edit self, statements: [Statement]) fails Mistake {
  (live_count, variable_count) = (@live.size, @variables.size)
  for statement in statements { @statement(statement) }
  @variables.truncate(variable_count)
  @release_after(live_count)
}

fn Compiler.statement(edit self, statement: Statement) fails Mistake {
  live_count = @live.size
  match statement {
    :declare(name, value) => return @declare(name, value)
    :assign(to, from) => @assign(to, from)
    :swap(left, right) => {
      (first, second) = (@writable(left).0, @writable(right).0)
      check_is_value(first.type)
      check_same(first.type, second.type)
      @emit(:swap(first.place, second.place))
    }
    :return(value) => @return_value(value)
  }

  @release_after(live_count)
}

fn Compiler.declare(edit self, name: Text, value: Expr) fails Mistake {
  live_count = @live.size
  found = @value(value)

  // A temporary that was just made can become the variable. Anything else has to be copied.
  is_new = @live[live_count..].has(found.place)
  place = if is_new { found.place } else { @copy_of(found).place }
  @live.remove(@live.find_last(place) else panic("a temporary is live until it's released"))
  @release_after(live_count)
  @live.push(place)
  @variables.push(Variable { name, holds: Typed { place, type: found.type }, access: :private })
}

fn Compiler.assign(edit self, to: Expr, from: Expr) fails Mistake {
  (found, root) = @writable(to)
  is_unseen = root.access == :private and not contains(from, inner => inner == :variable(root.name))
  @store(from, found.type, Target { place: found.place, is_unseen })
}

fn Compiler.return_value(edit self, value: Expr) fails Mistake {
  found = @value(value, Target { place: result_place, is_unseen: true })

  // A script doesn't declare its result's type, so its first `return` decides that.
  expected = @result else found.type
  check_same(expected, found.type)
  @result = expected
  @slots[result_place.slot].type = expected
  if found.place != result_place { @emit(:copy(result_place, found.place)) }
  @emit(:return)
}
