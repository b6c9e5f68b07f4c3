import system { FakeLog, FakeStdout }

test "the demo prints its plan" {
  var stdout = FakeStdout.new()
  with Console = edit stdout, Log = FakeLog.new() { expect main() == 0 }
  expect stdout.out.utf8_lossy().lines() == [
    "1002000 edges, written with 2001 entries",
    "build 7 precedes check 9: true",
    "build 7 holds up 1001 tasks",
    "tasks in each stage: [1000, 1000, 1]",
    "it takes 40 minutes, beginning with build 7",
    "build 8 can start as late as minute 25",
    "without that edge: 1001999 edges, 3668 entries",
    "in outline: build * check * ship",
    "with shipping in two steps: build * check * sign * upload",
    "wash * cook + chop * cook + wash * eat + chop * eat + cook * eat",
    "  is (wash + chop) * cook * eat",
    "they're equal: true",
  ]
}
