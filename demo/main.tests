import system { FakeLog, FakeStdout }

test "the demo prints its answers" {
  var stdout = FakeStdout.new()
  code = with Console = edit stdout, Log = FakeLog.new() { main() }
  expect code == 0
  expect stdout.out.utf8_lossy().lines() == [
    "Each player gets an ace with chance 2197/20825",
    "1000000!/999998! is 999999000000",
    "1000000! ends in 249998 zeros",
    "1000000! leaves 641102369 when divided by 1000000007",
    "Half of a million tosses are heads with chance 0.000798",
    "1000000! is about 8.2639e5565708, and has 5565709 digits",
    "A hand's suits split [4, 4, 3, 2] with chance 0.2155",
    "A hand's suits split [5, 3, 3, 2] with chance 0.1552",
    "A hand's suits split [5, 4, 3, 1] with chance 0.1293",
    "A hand's suits split [4, 3, 3, 3] with chance 0.1054",
    "The square root of 10! is 2^4 * 3^2 * 5 * 7^(1/2)",
    "Times the square root of 7, it's 5040",
    "2000000 choose 1000000 is less than 2^1999990",
  ]
}
