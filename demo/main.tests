import system { FakeLog, FakeStdout }

test "the demo converts, multiplies and is refused" {
  var stdout = FakeStdout.new()
  code = with Console = edit stdout, Log = FakeLog.new() { main() }
  expect code == 0
  expect stdout.out.utf8_lossy().lines().last_items(4) == [
    "Recommended: symmetric_banded(lower, 1, by_columns), which holds [2, -1, 3, -2, 5, -3, 7, -4, 4, 0]",
    "By diagonals: [0, -1, -2, -3, -4, 2, 3, 5, 7, 4, -1, -2, -3, -4, 0]",
    "Forces: [0, -1, -1, -1, 4]",
    "Not triangular: that layout would discard the -1 at row 1, column 0",
  ]
}
