import system { FakeLog, FakeStdout }

test "the demo prints what README.md shows" {
  var stdout = FakeStdout.new()
  code = with Console = edit stdout, Log = FakeLog.new() { main() }
  expect code == 0
  expect stdout.out.utf8_lossy().lines() == [
    `{user} paid {amount:.2f} ({discount:d}% off)`,
    `de: {discount:d}% Rabatt: {amount:.2f} von {user}`,
    "argument 0 is user, text",
    "argument 1 is amount, a float",
    "argument 2 is discount, an integer",
    "refused: translation de, at byte 0: the sequential style can't reorder arguments",
  ]
}
