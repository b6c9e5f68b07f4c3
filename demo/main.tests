import system { FakeLog, FakeStdout }

test "the demo prints its plan" {
  var stdout = FakeStdout.new()
  with Console = edit stdout, Log = FakeLog.new() { main() }
  expect stdout.out.utf8_lossy().lines() == [
    "1002000 edges, written with 2001 entries",
    "build 7 precedes check 9: true",
    "without that edge: 1001999 edges, 3668 entries",
    "in outline: build * check * ship",
    "with shipping in two steps: build * check * sign * upload",
    "wash * cook + chop * cook + wash * eat + chop * eat + cook * eat",
    "  is (wash + chop) * cook * eat",
    "they're equal: true",
  ]
}
