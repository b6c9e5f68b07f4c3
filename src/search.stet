// Finds the shortest routes from one vertex, breadth first. Each node of the circuit is passed
// once, so only the first of a product's sources pays for its targets.

import ./circuit { Circuit }

// The last edge of a shortest route to a vertex, and how many edges that route has.
pub data Arrival { previous: Int, distance: Int }

pub type Search {
  // For each vertex, or none if there's no route to it. The source only has one if it's on a cycle.
  pub readonly arrivals: List<Arrival?>,
  // For each node of the circuit.
  is_passed: List<Bool>,
}

pub fn Search.new(circuit: Circuit, source: Int) -> Search {
  var search = Search {
    arrivals: List<Arrival?>.filled(circuit.vertex_count, none),
    is_passed: List.filled(circuit.links.node_count, false),
  }

  var frontier: List<Int> = [source], distance = 0
  while not frontier.is_empty() {
    distance += 1
    frontier = search.advance(circuit, frontier, distance)
  }

  search
}

// Follows the frontier's edges, and returns the vertices that are reached for the first time.
fn Search.advance(edit self, circuit: Circuit, frontier: [Int], distance: Int) -> List<Int> {
  var reached = List<Int>()
  for previous in frontier {
    for vertex in new_successors(circuit, previous, edit @is_passed) {
      @arrivals[vertex] = Arrival { previous, distance }
      reached.push(vertex)
    }
  }

  reached
}

// The successors of a vertex whose ends haven't been passed yet.
fn new_successors(circuit: Circuit, vertex: Int, edit is_passed: List<Bool>) -> List<Int> {
  var successors = List<Int>(), pending: List<Int> = [vertex]
  while pending.pop() is some(node) {
    if is_passed[node] { continue }

    is_passed[node] = true
    if circuit.is_end(node) {
      successors.push(node - circuit.vertex_count)
    } else {
      for next in circuit.links.successors(node) { pending.push(next) }
    }
  }

  successors
}

// A shortest route from the source, with both of its ends.
pub fn Search.route_to(self, target: Int) -> List<Int>? {
  last = try @arrivals[target]
  var route = List.filled(last.distance + 1, target)
  for at in reverse 0..last.distance {
    arrival = @arrivals[route[at + 1]] else panic("each vertex of a route was reached")
    route[at] = arrival.previous
  }

  route
}
