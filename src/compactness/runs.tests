fn runs_of(flags: [Bool]) -> List<Run> {
  var runs = List<Run>(), from = 0
  for stretch in flags.chunks_by(flag => flag) {
    if stretch[0] { runs.push(Run { from, to: from + stretch.size }) }
    from += stretch.size
  }

  runs
}

fn numbers_where(passes: fn(Int) -> Bool) -> List<Int> { List.filled_by(16, i => i).filter(passes) }

test "two sets are split into what's in one and what's in both" (a: [Bool; 16], b: [Bool; 16]) {
  Overlap { first_only, both, second_only } = overlap(runs_of(a), runs_of(b))
  expect list_numbers(first_only) == numbers_where(x => a[x] and not b[x])
  expect list_numbers(both) == numbers_where(x => a[x] and b[x])
  expect list_numbers(second_only) == numbers_where(x => b[x] and not a[x])
  expect count_shared(runs_of(a), runs_of(b)) == list_numbers(both).size
  expect count_numbers(both) == list_numbers(both).size
}
