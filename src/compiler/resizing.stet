part of compiler

// A whole array, whose length may go up to `room`.
data Resizable { items: Items, item: Type, room: Place }

fn Compiler.resizable(edit self, expr: Expr) -> Resizable fails Mistake {
  :variable(name) = expr else fail :not_resizable
  found = @variable(name)

  // A constant takes a word of the frame, so a host's array only gets one for its room when it's
  // used.
  room = if @position_of(name) is none {
    @constant(:int, @host_arrays[name].room).place
  } else {
    found.room else fail :not_resizable
  }

  (items, item) = @items(found.holds)
  Resizable { items, item, room }
}

fn Compiler.append(edit self, owner: Resizable, value: Expr) fails Mistake {
  found = @value(value)
  check_same(owner.item, found.type)

  // The length will have changed by the time that the value is stored.
  source = if found.place == owner.items.length { @copy_of(found) } else { found }
  added = @add_slot(owner.item, :reference)
  @emit_resize(:add_item(added, owner.items, owner.room))
  @emit(:copy(added, source.place))
}

fn Compiler.insert(edit self, owner: Resizable, index: Expr, value: Expr) fails Mistake {
  position = @int_before(index, value)
  found = @value(value)
  check_same(owner.item, found.type)
  @emit_resize(:insert(owner.items, owner.room, position, @extent(found)))
}

fn Compiler.insert_run(edit self, owner: Resizable, index: Expr, run: Expr) fails Mistake {
  position = @int_before(index, run)
  (source, item) = @items(@lower(run))
  check_same(owner.item, item)
  @emit_resize(:insert(owner.items, owner.room, position, source))
}

fn Compiler.emit_resize(edit self, take op: Op) {
  @emit(op)
  @era += 1
}

fn Compiler.begin_era_if_resized(edit self, body: [Statement]) {
  if not @resized.is_empty() and has_resize(body) { @era += 1 }
}

fn may_resize(arguments: [Expr]) -> Bool { arguments.any(each => each is :resizable(_)) }

fn has_resize(body: [Statement]) -> Bool {
  all_statements(body).any(statement => not resized_by(statement).is_empty())
}

fn resized_in(body: [Statement]) -> Set<Text> {
  var names = Set<Text>()
  for statement in all_statements(body) { names.extend(resized_by(statement)) }
  names
}

// Some statements, and then all that are inside them. It doesn't call itself, since it also meets
// code that will be refused as too deep.
fn all_statements(body: [Statement]) -> Walk { Walk { block: body } }

type Walk { block: [Statement], pending: List<[Statement]> = [] }

Walk is Iterator {
  fn next(edit self) -> read Statement? {
    while @block.is_empty() { @block = try @pending.pop() }
    block = @block
    @block = block[1..]
    match block[0] {
      :if(_, then, otherwise) => {
        @pending.push(then)
        @pending.push(otherwise)
      }
      :while(_, inner) | :for(_, _, _, inner) => @pending.push(inner)
      else => {}
    }

    block[0]
  }
}

// A resize anywhere else in a statement is refused.
fn resized_by(statement: Statement) -> List<Text> {
  match statement {
    :append(:variable(name), _)
      | :insert(:variable(name), _, _)
      | :insert_run(:variable(name), _, _)
      | :remove_item(:variable(name), _)
      | :set_length(:variable(name), _) => [name]
    :perform(_, _, arguments)
      | :declare(_, :call(_, _, arguments))
      | :return(:call(_, _, arguments)) => arguments.filter_map(
        each => if each is :resizable(:variable(name)) { some(name) } else { none }
      )
    else => []
  }
}
