// The proofs are for graphs of Int. Other vertices should behave just as the numbers do.
import sumgraph { Graph }
import ./model { Recipe, Vertex }

fn check_like_numbers<V: Key + Copy + Owned>(
  numbered: Graph<Int>,
  from: Int,
  to: Int,
  name: pure fn(Int) -> V,
) {
  graph = numbered.map(name)
  (a, b) = (name(from), name(to))
  expect graph.has_edge(a, b) == numbered.has_edge(from, to)
  expect graph.edge_count() == numbered.edge_count()
  expect Set.of(graph.edges()) == Set.of(numbered.edges().map(((x, y)) => (name(x), name(y))))
  expect graph.successors(a) == Set.of(numbered.successors(from).map(name))
  expect graph.simplified() == graph
  expect (graph.remove_edge(a, b) == graph) == not numbered.has_edge(from, to)
  expect graph.contract_edge(a, b) == numbered.contract_edge(from, to).map(name)
  expect graph.filter_edges((x, y) => x != a or y != b) == graph.remove_edge(a, b)
  expect graph.descendants(a) == Set.of(numbered.descendants(from).map(name))
  expect graph.ancestors(a) == Set.of(numbered.ancestors(from).map(name))
  expect graph.shortest_route(a, b)
    == numbered.shortest_route(from, to).map(route => route.map(name))

  stages = numbered.stages() catch cycle {
    expected = cycle.vertices.map(name)
    _ = graph.stages() catch named {
      expect named.vertices == expected
      return
    }

    panic("a cycle wasn't refused")
  }

  expect graph.stages() == stages.map(stage => stage.map(name))
  starts = graph.schedule(vertex => Int(vertex != a)).starts
  expect starts == Map.of_pairs(
    numbered.schedule(n => Int(n != from)).starts.map((n, start) => (name(n), start))
  )

  if numbered.has_vertex(to) {
    booked = graph.schedule_with_bookings(_ => 1, Map.of_pairs([(b, 10)])).starts
    expect booked == Map.of_pairs(
      numbered
        .schedule_with_bookings(_ => 1, Map.of_pairs([(to, 10)])).starts
        .map((n, start) => (name(n), start))
    )
  }
}

data Task { name: Text, day: Int }

fn task(n: Int) -> Task { Task { name: "task {n / 2}", day: n % 2 } }

test "records, lists and optionals work as vertices" (recipe: Recipe, from: Vertex, to: Vertex) {
  graph = recipe.graph()
  check_like_numbers<Task>(graph, from, to, task)
  check_like_numbers<List<Int>>(graph, from, to, n => List.filled(n, 0))
  check_like_numbers<Int?>(graph, from, to, n => if n == 0 { none } else { n })
}

test "a plan of records is compacted just as one of numbers is" {
  var numbered = Graph<Int>.empty(), named = Graph<Task>.empty()
  for i in 0..100 {
    numbered = numbered.connect(Graph.vertex(i)).remove_edge(i - 1, i)
    named = named.connect(Graph.vertex(task(i))).remove_edge(task(i - 1), task(i))
  }

  expect named == numbered.map(task)
  expect named.size() == numbered.size() and named.size() <= 1500
}
