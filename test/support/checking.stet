// Runs a script's checks.
import tasks

// For a long run of edits. A script isn't optimized, so a run that takes a minute here takes a user
// under 20 seconds.
pub const one_minute = tasks.Limits { cpu: :total(60s) }

// Each check has the limits to itself, so one that expands a graph is stopped and named.
pub fn check(limits: tasks.Limits, what: Str, holds: concurrent fn() -> Bool) {
  is_right = tasks.isolated(limits: limits, holds) catch tasks.StopReport(report) {
    panic("stopped: {what}: {report}")
  }

  if not is_right { panic("wrong: {what}") }
}
