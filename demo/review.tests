import system { FakeLog, FakeStdout }

test "a confirmed paper reveals its venue, and nothing is asked twice" {
  var stdout = FakeStdout.new()
  code = with Console = edit stdout, Log = FakeLog.new() { main() }
  expect code == 0
  expect stdout.out.utf8_lossy() == """
    near miss: p1 = p2, scoring 0.7 from a start of 0.7
    near miss: p1 = p3, scoring 0.65 from a start of 0.65
    #0 p1 = p2, confirmed
    #1 V1 = V2, scoring 0.8 from a start of 0.55
      +0.25 p1 appeared in V1, and p2 appeared in V2 (see #0)
    0 left to review

    """
}
