import system { FakeLog, FakeStdout }

test "the demo prints a plan, and says why others are impossible" {
  var stdout = FakeStdout.new()
  _ = with Console = edit stdout, Log = FakeLog.new() { main() }
  expect stdout.out.utf8_lossy().lines() == [
    "Day 1: Harbor, Crew (21 pages)",
    "Day 2: Fog (21 pages)",
    "Day 3: Storm, Wreck (31 pages)",
    "Day 4: Island, Fire, Cave (25 pages)",
    "Day 5: Raft, Home (23 pages)",
    "There's no plan for 30 days: can't cut the list into 30 pieces: the most possible is 9",
    "At 50 pages a day, it takes 3 days.",
    "30 pages a day won't do: items[3..5] can't be cut apart, and their weight of 31 is over the limit",
  ]
}
