import system { FakeLog, FakeStdout }

test "the long stop and the loose plug are reported, and the short stops aren't" {
  var stdout = FakeStdout.new()
  code = with Console = edit stdout, Log = FakeLog.new() { main() }
  expect code == 0
  expect stdout.out.utf8_lossy() == """
    08:00:00  194 more minutes are guaranteed
    10:00:00  182 more minutes are guaranteed
    12:00:00  175 more minutes are guaranteed
    14:00:00  157 more minutes are guaranteed
    Delivered with 2880 readings in 857 bytes.
    13:03:20 to 13:13:50  too warm, reaching 11.8 °C
    14:40:00 to 14:43:00  readings missed

    """
}
