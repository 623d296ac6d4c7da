import system { FakeLog, FakeStdout }

test "the demo prints the fixtures, Ben's diary and a shared ground's" {
  var stdout = FakeStdout.new()
  code = with Console = edit stdout, Log = FakeLog.new() { main() }
  expect code == 0
  expect stdout.out.utf8_lossy().lines() == [
    "Round 1: Leeds v Bath, York v Hull",
    "Round 2: Bath v York, Hull v Leeds",
    "Round 3: Hull v Bath, Leeds v York",
    "Round 4: Bath v Hull, York v Leeds",
    "Round 5: York v Bath, Leeds v Hull",
    "Round 6: Bath v Leeds, Hull v York",
    "",
    "Ben's diary",
    "Week 1: speak first with Cleo from Support",
    "Week 2: free",
    "Week 3: listen first to Ada from Design",
    "",
    "The ground of York and Bath",
    "Round 1: York v Bath",
    "Round 2: Bath v Leeds",
    "Round 3: York v Leeds",
    "Round 4: Bath v Hull",
    "Round 5: York v Hull",
    "Round 6: Bath v York",
    "No fixtures: ground 0 is refused, because position 4 is not in the list",
  ]
}
