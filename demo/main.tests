import system { FakeLog, FakeStdout }

test "the demo finds the three photos" {
  set_time_limit(120s)
  var stdout = FakeStdout.new()
  code = with Console = edit stdout, Log = FakeLog.new() { main() }
  expect code == 0
  expect stdout.out.utf8_lossy() == """
    9 messages, 6155 bytes
    only on the phone: photo/100000
    only on the laptop: photo/000042
    different: photo/031415
    equal after copying those: true

    """
}
