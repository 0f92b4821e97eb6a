// The compiler calls itself for each level of a script's syntax, and running out of stack would
// stop the host. So code is measured first. The catalog checks the depth of types.

import ../errors { Mistake }
import ../script { Expr, Statement, max_nesting }

// `level` counts the things that something is inside.
pub fn check_level(level: Int) fails Mistake {
  if level > max_nesting { fail :too_deep }
}

// Blocks and expressions count together, since they share the stack.
pub fn check_nesting(body: [Statement], level: Int = 0) fails Mistake {
  inner = level + 1
  for statement in body {
    check_level(level)
    match statement {
      :break | :continue => {}
      :declare(_, value) | :return(value) => check_expr(value, inner)
      :declare_array(_, _, length, room) => {
        check_expr(length, inner)
        if room is some(expr) { check_expr(expr, inner) }
      }
      :assign(first, second)
        | :swap(first, second)
        | :append(first, second)
        | :remove_item(first, second)
        | :set_length(first, second) => check_both(first, second, inner)
      :insert(owner, index, added) | :insert_run(owner, index, added) => {
        check_expr(owner, inner)
        check_both(index, added, inner)
      }
      :perform(_, _, arguments) => for argument in arguments { check_expr(argument, inner) }
      :if(condition, then, otherwise) => {
        check_expr(condition, inner)
        check_nesting(then, inner)
        check_nesting(otherwise, inner)
      }
      :while(condition, block) => {
        check_expr(condition, inner)
        check_nesting(block, inner)
      }
      :for(_, start, end, block) => {
        check_both(start, end, inner)
        check_nesting(block, inner)
      }
    }
  }
}

// allow(may-not-terminate): each step goes one level down, and `check_level` limits that.
fn check_expr(expr: Expr, level: Int) fails Mistake {
  check_level(level)
  inner = level + 1
  match expr {
    :int(_) | :float(_) | :bool(_) | :variable(_) | :zero(_) => {}
    :field_of(part, _)
      | :length_of(part)
      | :room_of(part)
      | :writable(part)
      | :resizable(part)
      | :opposite(part) => check_expr(part, inner)
    :item_of(left, right) | :both(left, right) | :either(left, right) =>
      check_both(left, right, inner)
    :slice_of(owner, start, end) => {
      check_expr(owner, inner)
      check_both(start, end, inner)
    }
    :make(_, parts) | :call(_, _, parts) => for part in parts { check_expr(part, inner) }
  }
}

fn check_both(first: Expr, second: Expr, level: Int) fails Mistake {
  check_expr(first, level)
  check_expr(second, level)
}
