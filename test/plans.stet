// Asks for routes, stages and schedules of plans that are far too dense to list, or far too deep to
// recurse over.
import sumgraph { Graph, Start }
import tasks
import ./support/building { numbers }
import ./support/checking { check }

// These are at least ten times what a check needs.
const limits = tasks.Limits { cpu: :total(10s), memory: 4 << 30 }

// Empty if the graph is refused.
fn stages_of(graph: Graph<Int>) -> List<List<Int>> {
  graph.stages() catch _ { [] }
}

// Empty if the graph isn't refused.
fn cycle_in(graph: Graph<Int>) -> List<Int> {
  _ = graph.stages() catch cycle { return cycle.vertices }
  []
}

// The plan's length and how many tasks its critical chain has, if each task takes 2.
fn measure(graph: Graph<Int>) -> (Int, Int)? {
  schedule = graph.schedule(_ => 2) catch _ { return none }
  (schedule.length, schedule.critical_chain.size)
}

fn fifty_layers() {
  layers = List.filled_by(50, layer => numbers(layer * 10_000, 10_000))
  var graph = Graph<Int>.empty()
  for at in 1..50 {
    graph = graph.overlay(Graph.biclique(layers[at - 1], layers[at]))
  }

  check(limits, "stages of layers", () => stages_of(graph) == layers)
  check(limits, "descendants in layers", () => graph.descendants(0).size == 490_000)
  check(limits, "ancestors in layers", () => graph.ancestors(499_999).size == 490_000)
  check(limits, "route through layers", () => {
    route = graph.shortest_route(0, 499_999) else return false
    route.map(vertex => vertex / 10_000) == numbers(0, 50)
      and route[0] == 0
      and route[49] == 499_999
  })

  check(limits, "schedule of layers", () => {
    schedule = graph.schedule(vertex => vertex % 7) catch _ { return false }
    schedule.length == 300
      and schedule.starts.size == 500_000
      and schedule.starts[0].latest == 6
      and schedule.starts[499_999] == Start { earliest: 294, latest: 297 }
      and schedule.critical_chain.map(vertex => vertex / 10_000) == numbers(0, 50)
      and schedule.critical_chain.all(vertex => vertex % 7 == 6)
  })

  check(limits, "a booking in layers", () => {
    schedule = graph.schedule_with_bookings(vertex => vertex % 7, Map.of_pairs([
      (0, 1000),
    ])) catch _ {
      return false
    }

    schedule.length == 1294
      and schedule.critical_chain.size == 50
      and schedule.critical_chain[0] == 0
      and schedule.starts[0] == Start { earliest: 1000, latest: 1000 }
      and schedule.starts[1] == Start { earliest: 0, latest: 999 }
      and schedule.starts[499_999] == Start { earliest: 1288, latest: 1291 }
  })

  check(limits, "every task booked in layers", () => {
    bookings = Map.of(numbers(0, 500_000), vertex => (vertex, vertex / 10_000 * 10))
    schedule = graph.schedule_with_bookings(vertex => vertex % 7, bookings) catch _ { return false }
    schedule.length == 496
      and schedule.critical_chain.size == 1
      and bookings.all(
        (task, time) => schedule.starts[task] == Start { earliest: time, latest: time }
      )
  })

  looped = graph.overlay(Graph<Int>.edge(499_999, 0))
  check(limits, "cycle through layers", () => cycle_in(looped).size == 50)
}

fn a_clique() {
  n = 200_000
  clique = Graph.clique(numbers(0, n))
  check(
    limits,
    "stages of a clique",
    () => stages_of(clique) == List.filled_by(n, i => numbers(i, 1)),
  )
  check(limits, "route through a clique", () => clique.shortest_route(0, n - 1) == [0, n - 1])
  check(limits, "schedule of a clique", () => measure(clique) == (2 * n, n))

  turned = clique.reverse_edge(0, n - 1)
  check(limits, "cycle in a clique", () => {
    cycle = cycle_in(turned)
    cycle.size == 3 and cycle.has(0) and cycle.has(n - 1)
  })
}

fn a_long_path() {
  n = 200_000
  path = Graph.path(numbers(0, n))
  check(limits, "route along a path", () => path.shortest_route(0, n - 1) == numbers(0, n))
  check(limits, "schedule of a path", () => measure(path) == (2 * n, n))

  ring = path.overlay(Graph<Int>.edge(n - 1, 0))
  check(limits, "a long cycle", () => cycle_in(ring).sorted() == numbers(0, n))
}

// Sums and products alternate, so no regrouping could make this shallow.
fn deep_nesting() {
  n = 100_000
  var graph = Graph<Int>.empty()
  for i in 0..n {
    graph = graph.overlay(Graph.vertex(2 * i)).connect(Graph.vertex(2 * i + 1))
  }

  check(limits, "deep descendants", () => graph.descendants(0).size == n)
  check(limits, "deep ancestors", () => graph.ancestors(2 * n - 1).size == 2 * n - 1)
  check(limits, "deep stages", () => stages_of(graph).size == n + 1)
  check(limits, "deep schedule", () => measure(graph) == (2 * (n + 1), n + 1))
  check(limits, "deep booking", () => {
    schedule = graph.schedule_with_bookings(_ => 2, Map.of_pairs([(1, 10)])) catch _ {
      return false
    }

    schedule.length == 10 + 2 * n and schedule.starts[0] == Start { earliest: 0, latest: 8 }
  })
}

// Each step of a long path leads to the same large product, which a search should pass just once.
fn a_path_before_a_stage() {
  n = 100_000
  graph = Graph.path(numbers(0, n)).connect(Graph.of_vertices(numbers(n, n)))
  check(limits, "descendants of a path", () => graph.descendants(0).size == 2 * n - 1)
  check(limits, "stages after a path", () => stages_of(graph).last() == numbers(n, n))
}

fn main() {
  fifty_layers()
  a_clique()
  a_long_path()
  deep_nesting()
  a_path_before_a_stage()
}
