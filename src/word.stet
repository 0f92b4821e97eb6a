// Memory is made of Ints. A Float is stored as its bits, and a Bool as 0 or 1. A word that's zero
// is a valid value of all three.

pub inline fn to_float(word: Int) -> F64 { F64.from_bits(u64.wrap(word)) }

pub inline fn from_float(number: F64) -> Int { Int.wrap(number.bits()) }
