import system { FakeLog, FakeStdout }

test "the crooked line takes a few reads, and shows the dome" {
  set_time_limit(120s)
  var stdout = FakeStdout.new()
  code = with Console = edit stdout, Log = FakeLog.new() { main() }
  expect code == 0

  printed = stdout.out.utf8_lossy()
  expect printed.lines()[4].starts_with(":=====###@@@@@##==:..  ..:==#####==:..  ..:==##@@@@@###==")
  expect printed.lines()[20..]
    == ["Separately: 4000 reads, 8003 ms", "Merged: 35 reads, 96 ms, 772960 bytes of scratch"]
}
