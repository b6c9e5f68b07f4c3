// What the scripts about exceptions have in common.
import tasks

pub fn numbers(from: Int, count: Size) -> List<Int> { List.filled_by(count, i => from + i) }

// A script isn't optimized, so a run that takes a minute here takes a user under 20 seconds.
pub fn check(what: Str, holds: concurrent fn() -> Bool) {
  check_within(tasks.Limits { cpu: :total(60s) }, what, holds)
}

pub fn check_within(limits: tasks.Limits, what: Str, holds: concurrent fn() -> Bool) {
  is_right = tasks.isolated(limits: limits, holds) catch tasks.StopReport(report) {
    panic("stopped: {what}: {report}")
  }

  if not is_right { panic("wrong: {what}") }
}
