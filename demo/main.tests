import system { FakeLog, FakeStdout }

test "looseness ranks second, but the mixture has the bearing in its place" {
  var stdout = FakeStdout.new()
  code = with Console = edit stdout, Log = FakeLog.new() { main() }
  expect code == 0
  expect stdout.out.utf8_lossy() == """
    Best matches
      misalignment: score 0.93, shift 2.0%
      looseness: score 0.57, shift 2.0%
      worn bearing: score 0.36, shift 2.0%
    As a mixture
      4.00 x misalignment, 69.0% of the total
      1.50 x worn bearing, 26.7% of the total
      unexplained: 0.50 at 120 Hz

    """
}
