import system { FakeLog, FakeStdout }

test "the demo of a declaration prints what README.md shows" {
  var stdout = FakeStdout.new()
  code = with Console = edit stdout, Log = FakeLog.new() { main() }
  expect code == 0
  expect stdout.out.utf8_lossy().lines() == [
    "%2$lld files in %1$s",
    "de: Eine Datei in %1$s",
    "left out translation fr, at byte 22: argument dossier isn't declared",
  ]
}
