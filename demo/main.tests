import system { FakeLog, FakeStdout }

test "the demo mends the three photos" {
  set_time_limit(120s)
  var stdout = FakeStdout.new()
  code = with Console = edit stdout, Log = FakeLog.new() { main() }
  expect code == 0
  expect stdout.out.utf8_lossy() == """
    10 messages, 6183 bytes
    put photo/000042: original
    put photo/031415: cropped
    remove photo/100000
    equal after those changes: true

    """
}
