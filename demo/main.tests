import system { FakeLog, FakeStdout }

test "the demo prints how its species relate" {
  var stdout = FakeStdout.new()
  code = with Console = edit stdout, Log = FakeLog.new() { main() }
  expect code == 0
  expect stdout.out.utf8_lossy().lines() == [
    "lion and wolf are both carnivorans",
    "lion and oak are unrelated",
    "Felis leo is now called lion",
    "unicorn is unknown",
    "(amniotes)",
    "  (carnivorans): 2 steps, 265 million years",
    "    lion: 2 steps, 55 million years",
    "    wolf: 2 steps, 55 million years",
    "  raven: 3 steps, 320 million years",
    "oak",
  ]
}
