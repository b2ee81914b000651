import system { FakeLog, FakeStdout }

test "the gem is planned with and without room for the saw" {
  var stdout = FakeStdout.new()
  code = with Console = edit stdout, Log = FakeLog.new() { main() }
  expect code == 0
  expect stdout.out.utf8_lossy().lines() == [
    "The crystal is 11314 wide on its diagonal.",
    "The gem's levels have [137, 74, 54, 38, 28, 20, 13] corners.",
    "With 0 for the saw, a gem of 7975 fits with its tip at (368, 12, 135).",
    "  It's 35.2% of the crystal, and 0.0 from the face toward (-10, 0, 1).",
    "With 50 for the saw, a gem of 7875 fits with its tip at (365, 12, 146).",
    "  It's 33.9% of the crystal, and 50.0 from the face toward (0, 0, 1).",
  ]
}

test "each plan is within one unit's worth of the best" {
  (allowance, low, high) = each((0, 996_758_477, 997_008_973), (50, 984_233_707, 984_484_202))
  expect low <= Plan.new(grown_crystal(), round_gem(8000), allowance).size <= high
}
