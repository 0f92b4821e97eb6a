import system { FakeLog, FakeStdout }

// A circular orbit of radius r turns through t / r^1.5 radians, so these are the sines and cosines
// of 2 and of 0.25.
test "the orbits end where the closed form puts them" {
  var stdout = FakeStdout.new()
  code = with Console = edit stdout, Log = FakeLog.new() { main() }
  expect code == 0
  expect stdout.out.utf8_lossy() == """
    Orbiter<[Float; 2]> takes 4 words, with position at 0 and velocity at 2.
    The planets after 2000 steps, nearest first:
      (-0.416, 0.909)
      (3.876, 0.990)
    Orbiter<[Float; 3]> takes 6 words, with position at 0 and velocity at 3.
    The comets after 2000 steps, nearest first:
      (-0.250, -0.333, 0.909)
      (0.594, 0.792, 3.876)
    script: a call was refused, since its arguments 0 and 1 overlap

    """
}
