// Builds large graphs for the scripts and tests.
import sumgraph { Graph }

pub fn numbers(from: Int, count: Size) -> List<Int> { List.filled_by(count, i => from + i) }

pub fn thousand_before_thousand() -> Graph<Int> {
  Graph.biclique(numbers(0, 1000), numbers(1000, 1000))
}

// Makes a run of edits, each of which is told its number. Returns none as soon as the size is over
// the limit, even before the first edit, or an edit returns none.
pub fn edited_within(
  limit: Int,
  take graph: Graph<Int>,
  count: Int,
  change: fn(Graph<Int>, Int) -> Graph<Int>?,
) -> Graph<Int>? {
  if graph.size() > limit { return none }
  for i in 0..count {
    graph = try change(graph, i)
    if graph.size() > limit { return none }
  }

  graph
}

// Connects one phase of tasks at a time. After each, it edits the edges to the first few of its
// tasks from their counterparts in the phase before. `change` is given each edge's ends.
pub fn grown_within(
  limit: Int,
  phases: Int,
  change: fn(Graph<Int>, Int, Int) -> Graph<Int>,
  width: Size = 1,
  edits_per_phase: Int = 1,
) -> Graph<Int>? {
  edited_within(limit, Graph.empty(), phases, (plan, phase) => {
    added = numbers(width * phase, width)
    grown = plan.connect(Graph.of_vertices(added))
    count = if phase == 0 { 0 } else { edits_per_phase }
    edited_within(limit, grown, count, (graph, i) => change(graph, added[i] - width, added[i]))
  })
}
