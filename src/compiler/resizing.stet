part of compiler

// A whole array, whose length may go up to `room`.
data Resizable { items: Items, item: Type, room: Place }

fn Compiler.resizable(edit self, expr: Expr) -> Resizable fails Mistake {
  :variable(name) = expr else fail :not_resizable
  found = @variable(name)

  // A constant takes a word of the frame, so a host's array only gets one for its room when it's
  // used.
  room = if @position_of(name) is none {
    @constant(:int, @host_arrays[name].room).place
  } else {
    found.room else fail :not_resizable
  }

  (items, item) = @items(found.holds)
  Resizable { items, item, room }
}
