import system { FakeLog, FakeStdout }

test "the demo of snake case names prints what README.md shows" {
  var stdout = FakeStdout.new()
  code = with Console = edit stdout, Log = FakeLog.new() { main() }
  expect code == 0
  expect stdout.out.utf8_lossy().lines() == [
    `{user_name} sent {file_count:d} files`,
    `de: {file_count} Dateien von {user_name}`,
    "userName is now user_name",
    "file-count is now file_count",
  ]
}
