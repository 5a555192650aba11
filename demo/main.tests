import system { FakeLog, FakeStdout }

test "the demo's refusals and sweeps are the ones that its headings promise" {
  var stdout = FakeStdout.new()
  code = with Console = edit stdout, Log = FakeLog.new() { main() }
  expect code == 0

  printed = stdout.out.utf8_lossy()
  lines = printed.lines()
  expect lines[2].ends_with("udp 192.0.2.9:53 > 100.64.0.1:5001")
  expect lines[3].ends_with("refused: no live connection expects this packet")
  expect lines[6].ends_with("refused: the subscriber is at the port limit")
  expect lines[13].ends_with("refused: no live connection expects this packet")
  expect printed.count("refused") == 3
  expect lines[14].ends_with("swept 2") and lines[15].ends_with("swept 1")
}
