// Sets of numbers, as lists of runs in increasing order. A long run costs no more than a short one.

// The numbers from `from` up to `to`, without `to`.
pub data Run { from: Int, to: Int } where from <= to

pub spec fn covers(runs: [Run], x: Int) -> Bool {
  any run in runs { run.from <= x < run.to }
}

pub fn count_numbers(runs: [Run]) -> Int { runs.sum(run => run.to - run.from) }

pub fn list_numbers(runs: [Run]) -> List<Int> {
  claim every x: Int { result.has(x) == covers(runs, x) }

  var numbers = List<Int>()
  for at, run in runs {
    for number in run.from..run.to {
      invariant every x: Int {
        numbers.has(x) == (covers(runs[..at], x) or run.from <= x < number)
      }

      numbers.push(number)
    }
  }

  numbers
}

// How many numbers `overlap` would find in both, without building anything.
pub fn count_shared(first: [Run], second: [Run]) -> Int {
  var shared = 0, i = 0, j = 0
  while i < first.size and j < second.size {
    (a, b) = (first[i], second[j])
    shared += max(0, min(a.to, b.to) - max(a.from, b.from))
    if a.to <= b.to { i += 1 } else { j += 1 }
  }

  shared
}

pub data Overlap { first_only: List<Run>, both: List<Run>, second_only: List<Run> }

pub fn overlap(take first: List<Run>, take second: List<Run>) -> Overlap {
  claim every x: Int {
    covers(first, x) == (covers(result.first_only, x) or covers(result.both, x))
  }

  claim every x: Int {
    covers(second, x) == (covers(result.second_only, x) or covers(result.both, x))
  }

  spec all_first = first
  spec all_second = second
  var first_only = List<Run>(), both = List<Run>(), second_only = List<Run>()
  first.reverse()
  second.reverse()
  while first.last() is some(a) and second.last() is some(b) {
    // Each pass only moves numbers out of the two lists, and loses none.
    invariant every x: Int {
      covers(all_first, x) == (covers(first, x) or covers(first_only, x) or covers(both, x))
    }

    invariant every x: Int {
      covers(all_second, x) == (covers(second, x) or covers(second_only, x) or covers(both, x))
    }

    if a.from < b.from {
      first_only.push(take_lowest(edit first, below: b.from))
    } else if b.from < a.from {
      second_only.push(take_lowest(edit second, below: a.from))
    } else {
      end = min(a.to, b.to)
      both.push(take_lowest(edit first, below: end))
      _ = take_lowest(edit second, below: end)
    }
  }

  Overlap {
    first_only: first_only + first.reversed(),
    both,
    second_only: second_only + second.reversed(),
  }
}

// These runs have their lowest last. Removes the part of it that's below a limit.
fn take_lowest(edit runs: List<Run>, below: Int) -> Run {
  require not runs.is_empty()

  spec lowest = (old runs)[(old runs).size - 1]

  claim result == Run { from: lowest.from, to: min(lowest.to, below) }
  claim if lowest.from <= result.to or lowest.to <= below {
    every x: Int {
      covers(old runs, x) == (covers(runs, x) or result.from <= x < result.to)
    }
  }

  run = runs.pop() else panic("there's a run")
  if below < run.to { runs.push(Run { from: below, to: run.to }) }
  Run { from: run.from, to: min(run.to, below) }
}
