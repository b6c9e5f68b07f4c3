// What a schedule is, and why one can be refused. `schedule` is the case with no bookings, so it's
// bookings.stet that works one out.

part of sumgraph

pub data Schedule<V: Key + Copy + Owned> {
  // The earliest time that every task can have finished.
  length: Int,
  starts: Map<V, Start>,
  // Tasks that each have an edge to the next. It begins at 0 or with a booked task, and their
  // durations add up to the time from then to the plan's end.
  critical_chain: List<V>,
}

// A task can start at any time from one to the other, without making the plan longer or delaying a
// booked task.
pub data Start { earliest: Int, latest: Int }

pub data NegativeDuration<V> { task: V }

pub NegativeDuration<V: Shown> is Shown {
  fn text(self) -> Text { "{@task} has a negative duration" }
}

// The plan's length would be more than the largest Int.
pub data TooLong {}

pub TooLong is Shown {
  fn text(self) -> Text { "the plan's length is beyond the largest whole number" }
}

// Every task is there, fits between 0 and the length, and doesn't start before its predecessors are
// done, whether they all start at their earliest or at their latest.
pub spec fn Graph.is_workable(
  self,
  starts: Map<V, Start>,
  length: Int,
  duration_of: pure fn(V) -> Int,
) -> Bool {
  (every x: V { starts.has(x) == @is_vertex(x) }) and every x, start in starts {
    0 <= start.earliest <= start.latest
      and start.latest + duration_of(x) <= length
      and every y, later in starts {
        if @is_edge(x, y) {
          start.earliest + duration_of(x) <= later.earliest
            and start.latest + duration_of(x) <= later.latest
        }
      }
  }
}

// No task could start any earlier, or any later.
pub spec fn Graph.is_tight(
  self,
  starts: Map<V, Start>,
  length: Int,
  duration_of: pure fn(V) -> Int,
) -> Bool {
  @is_tight_around(starts, length, duration_of, Map())
}

// The same, of the tasks that aren't booked.
pub spec fn Graph.is_tight_around(
  self,
  starts: Map<V, Start>,
  length: Int,
  duration_of: pure fn(V) -> Int,
  bookings: Map<V, Int>,
) -> Bool {
  every task, start in starts {
    (bookings.has(task) or start.earliest == 0 or any x, earlier in starts {
      @is_edge(x, task) and earlier.earliest + duration_of(x) == start.earliest
    })
      and (bookings.has(task)
        or start.latest + duration_of(task) == length
        or any y, later in starts {
          @is_edge(task, y) and start.latest + duration_of(task) == later.latest
        })
  }
}

// Time begins at 0, any number of tasks can run at once, and a task can start when all its
// predecessors have finished.
pub fn Graph.schedule(self, duration_of: pure fn(V) -> Int) -> Schedule<V>
    fails Cycle<V> | NegativeDuration<V> | TooLong {
  // A refusal's reason is true, and a plan that has one isn't scheduled.
  claim if fails Cycle { vertices: cycle } { @is_shortest_cycle(cycle) }
  claim if fails NegativeDuration { task } { @is_vertex(task) and duration_of(task) < 0 }
  claim if fails TooLong {} {
    any chain: Sequence<V> {
      @is_chain(chain.vertices) and chain.vertices.sum(duration_of) > Int.max_value()
    }
  }

  claim if succeeds {
    not @has_cycle() and every task, _ in result.starts { duration_of(task) >= 0 }
  }

  claim if succeeds {
    @is_workable(result.starts, result.length, duration_of)
      and @is_tight(result.starts, result.length, duration_of)
  }

  // The chain shows that the plan can't be shorter.
  claim if succeeds {
    @is_chain(result.critical_chain)
      and result.critical_chain.sum(duration_of) == result.length
      and result.critical_chain.is_empty() == result.starts.is_empty()
  }

  // So asking with no bookings changes nothing.
  claim if succeeds {
    identical(result, @schedule_with_bookings(duration_of, Map()))
  }

  @schedule_with_bookings(duration_of, Map()) catch BadBooking(_) {
    panic("there are no bookings to refuse")
  }
}
