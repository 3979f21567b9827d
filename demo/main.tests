import system { FakeLog, FakeStdout }

test "the demo pages, ranks and divides its results" {
  var stdout = FakeStdout.new()
  with Console = edit stdout, Log = FakeLog.new() { main() }
  expect stdout.out.utf8_lossy().lines() == [
    "from 0: heron, otter, gull",
    "from 3: seal, pike, wren",
    "from 6: vole",
    "from 9: past the end",
    "pike has rank 4",
    "ranks 0..4 score 310 in all",
    "ranks 4..7 score 100 in all",
  ]
}
