// Adds up the time that each named job takes.

pub type Stopwatch { last: MonotonicTime, totals: Map<Text, Duration> = Map() }

pub fn Stopwatch.new() -> Stopwatch { Stopwatch { last: Clock.monotonic() } }

// Charges a job with the time since the last lap.
pub fn Stopwatch.lap(edit self, job: Str) {
  now = Clock.monotonic()
  @totals.get_or_insert(job, 0s) += now - @last
  @last = now
}

pub fn Stopwatch.report(self) {
  for job, time in @totals { Log.line("{time.ms()} ms: {job}") }
}
