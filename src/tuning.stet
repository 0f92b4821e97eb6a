// When the faster ways to run a script are worth trying. These never change its answers.

pub data Tuning {
  // Once in this many passes, the interpreter looks at the loop that it's in. It's a prime, so that
  // loops which take turns are all seen.
  look_every: Size = 251,
  // A plan can take as long to make as a few thousand passes do.
  looks_before_plan: Size = 16,
  // It takes longer for each segment: a pass of an inner loop that it unrolls, or a long stretch of
  // code. A loop is watched for this many nanoseconds for each of those, which it may seldom reach.
  watch_per_segment: Size = 1000,
  // A loop is planned again when a length that its plan assumed has changed, which allocates.
  max_plans: Size = 16,
  min_passes: Size = 6,
  // The nanoseconds that a new plan may lose, and those that a plan keeps in hand if it can.
  first_credit: Size = 20_000,
  reserve: Size = 500_000,
  min_passes_for_cores: Size = 1 << 15,
  // A part is one core's share of a long loop. There are more than most machines have cores, so
  // that none of those waits long.
  parts: Size = 16,
  min_words_for_cores: Size = 1 << 15,
  // The calls that are made ahead of their turn at once, and the sizes that their arrays may have.
  helpers: Size = 4,
  min_call_words: Size = 1 << 14,
  max_call_words: Size = 1 << 17,
  // A call that does less than this isn't worth the copying.
  min_work_per_word: Size = 16,
}

// Leaves everything to the interpreter, on one core. Tests compare the faster ways with this.
pub const interpreted = Tuning {
  look_every: 1 << 56,
  min_words_for_cores: 1 << 56,
  min_call_words: 1 << 56,
}
