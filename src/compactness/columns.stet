// Finds each target's sources. A sweep only reports the targets that change from one source to the
// next, and those are where runs of sources begin and end.
import ./blocks { Block, add_block, any_has_edge }
import ./runs { Run, covers }
import ../network/sweep { Sweep }

// The sources that a sweep has found for one target. If the current source is one, its run is open.
data Column { runs: List<Run> = [], open_since: Int? = none }

spec fn Column.has(self, place: Int, now: Int) -> Bool {
  covers(@runs, place) or (@open_since is some(from) and from <= place < now)
}

spec fn Column.is_ready(self, now: Int) -> Bool { not (@open_since is some(from) and from > now) }

// Notes whether the sources from this place on have an edge to the target.
fn Column.note(edit self, now: Int, has_edge: Bool) {
  claim (@open_since is not none) == has_edge
  claim if (old self).is_ready(now) { @is_ready(now) }
  claim every place: Int { @has(place, now) == (old self).has(place, now) }

  if @open_since is some(from) {
    if not has_edge {
      @runs.push(Run { from, to: now })
      @open_since = none
    }
  } else if has_edge {
    @open_since = now
  }
}

// A block for each target. Returns none as soon as the sweep has taken too many steps.
pub fn block_per_target(take cursor: Sweep, order: [Int], max_steps: Int) -> List<Block>? {
  spec network = (old cursor).network
  spec count = (old cursor).vertex_count
  spec is_new = (old cursor).is_settled() and (old cursor).targets.is_empty()

  claim if is_new and result is some(blocks) {
    every place: Int {
      every y: Int {
        any_has_edge(blocks, place, y)
          == (0 <= place < order.size and 0 <= y < count and network.has_path(order[place], y))
      }
    }
  }

  var columns = List.filled(cursor.vertex_count, Column {})
  for now, source in order {
    invariant columns.size == count and identical(cursor.network, network)
    invariant if is_new {
      cursor.is_settled() and every y, column in columns {
        column.is_ready(now) and (column.open_since is not none) == cursor.targets.has(y)
      }
    }

    invariant if is_new {
      every y, column in columns {
        every place: Int {
          column.has(place, now) == (0 <= place < now and network.has_path(order[place], y))
        }
      }
    }

    cursor.move_to(source)
    if cursor.steps > max_steps { return none }
    note_changes(edit columns, now, cursor.changed, cursor.targets)
  }

  close_columns(columns, order.size)
}

fn note_changes(edit columns: [Column], now: Int, changed: [Int], targets: Set<Int>) {
  claim every y, column in columns {
    (column.open_since is not none)
      == if changed.has(y) { targets.has(y) } else { (old columns)[y].open_since is not none }
  }

  claim every y, column in columns { column.is_ready(now) or not (old columns)[y].is_ready(now) }
  claim every y, column in columns {
    every place: Int { column.has(place, now) == (old columns)[y].has(place, now) }
  }

  for target in changed { columns[target].note(now, targets.has(target)) }
}

fn close_columns(take columns: List<Column>, end: Int) -> List<Block> {
  claim every place: Int {
    every y: Int {
      any_has_edge(result, place, y) == (0 <= y < columns.size and columns[y].has(place, end))
    }
  }

  var blocks = List<Block>()
  for target, each in take columns {
    var column = each
    column.note(end, has_edge: false)
    add_block(edit blocks, Block { sources: column.runs, targets: [target] })
  }

  blocks
}
