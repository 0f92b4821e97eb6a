// Saves the interpreter some steps. An instruction may be replaced by one that also does the work
// of those after it, and then skips them. They stay where they are, so a jump can still reach them.

import ./instructions { Address, Instruction }

pub fn fuse(edit code: [Instruction]) {
  for at in 0..code.size {
    if fused(code, at) is some(instruction) { code[at] = instruction }
  }
}

fn fused(code: [Instruction], at: Size) -> Instruction? {
  match code[at..] {
    [:jump(target), ..] if code[target] is :return | :repeat(_) => code[target]
    [:item(to), :item(from), :copy(on), ..]
      if on.to == (Address { base: to.to })
        and on.from == (Address { base: from.to })
        and on.size == to.run.stride => :copy_item(to, from)
    [:item(first), :item(second), ..] => :two_items(first, second)
    [:item(item), :load(to, from), ..] if from.base == item.to => :load_item(item, to, from.offset)
    [:load(first, from_first), :load(second, from_second), ..] =>
      :two_loads(first, from_first, second, from_second)
    [:move(first), :move(second), ..] => :two_moves(first, second)
    else => none
  }
}
