import system { FakeLog, FakeStdout }

test "the demo finds the tank's corners" {
  var stdout = FakeStdout.new()
  code = with Console = edit stdout, Log = FakeLog.new() { main() }
  expect code == 0
  expect stdout.out.utf8_lossy().ends_with("""
    At level -1, the slope of net doesn't exist, since net is undefined.
    At level 0, the slope of net may not exist, since it needs level > 0.
    At level 1, the slope of net is -1.107.
    At level 2, the slope of net may not exist, since it needs level != weir.
    At level 3, the slope of net is -3.189.

    """)
}
