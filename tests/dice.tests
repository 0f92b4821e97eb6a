// The choices that the random writers make. The same seed always gives the same ones.

import random

pub type Dice { rng: random.Rng }

pub fn Dice.new(seed: u32) -> Dice { Dice { rng: random.new(seed) } }

pub fn Dice.below(edit self, end: Int) -> Int { @rng.below(end) }

pub fn Dice.pick<T: Copy>(edit self, choices: [T]) -> T { choices[@below(choices.size)] }

pub fn Dice.chance(edit self, one_in: Int) -> Bool { @below(one_in) == 0 }
