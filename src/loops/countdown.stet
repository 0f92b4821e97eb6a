// Counts the interpreter's passes, of whichever loops, down to its next look at one.

// It keeps its first length, so it can say how many passes there have been.
pub type Countdown { length: Size, pub readonly left: Int }

pub inline fn Countdown.new(length: Size) -> Countdown { Countdown { length, left: length } }

pub inline fn Countdown.count_pass(edit self) { @left -= 1 }

pub inline fn Countdown.is_over(self) -> Bool { @left <= 0 }

pub inline fn Countdown.passes_counted(self) -> Int { @length - @left }
