import system { FakeLog, FakeStdout }

test "the third gem fits, once it's moved off center" {
  var stdout = FakeStdout.new()
  code = with Console = edit stdout, Log = FakeLog.new() { main() }
  expect code == 0
  expect stdout.out.utf8_lossy().lines() == [
    "The crystal is 11314 wide on its diagonal.",
    "A gem of 8200 wasn't placed. At the origin it's 475 beyond the face toward (-10, 0, 1).",
    "A gem of 8000 wasn't placed. At the origin it's 366 beyond the face toward (-10, 0, 1).",
    "A gem of 7800 fits with its tip at (300, -100, 0).",
    "Its levels have [137, 74, 53, 33, 24, 17, 12] corners.",
  ]
}
