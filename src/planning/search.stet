// Finds the shortest routes from one vertex, breadth first. Each node of the circuit is passed
// once, so only the first of a product's sources pays for its targets.

import ./circuit { Circuit, ends_are_inside, links_lead_on }

// The last edge of a shortest route to a vertex, and how many edges that route has.
pub data Arrival { previous: Int, distance: Int }

pub type Search {
  // For each vertex, or none if there's no route to it. The source only has one if it's on a cycle.
  pub readonly arrivals: List<Arrival?>,
  // For each node of the circuit.
  is_passed: List<Bool>,
  pub readonly source: ProofOnly<Int>,
}

pub fn Search.new(circuit: Circuit, source: Int) -> Search {
  require 0 <= source < circuit.vertex_count

  claim result.source == source and result.is_sound(circuit) and result.is_complete(circuit)

  var search = Search {
    arrivals: List<Arrival?>.filled(circuit.vertex_count, none),
    is_passed: List.filled(circuit.links.node_count, false),
    source: proof_only(source),
  }

  var frontier: List<Int> = [source], distance = 0
  while not frontier.is_empty() {
    // The frontier is the vertices at this distance, and all nearer ones have been followed.
    invariant search.source == source and search.has_got_to(circuit, distance)
    invariant every x: Int { frontier.has(x) == search.is_at(x, distance) }
    invariant distance == 0 or search.covers(circuit, source, 0)
    invariant every x, arrival in search.arrivals {
      if arrival is some(last) and last.distance < distance {
        search.covers(circuit, x, last.distance)
      }
    }

    distance += 1
    frontier = search.advance(circuit, frontier, distance)
  }

  search
}

// Follows the frontier's edges, and returns the vertices that are reached for the first time.
fn Search.advance(edit self, circuit: Circuit, frontier: [Int], distance: Int) -> List<Int> {
  proved require @has_got_to(circuit, distance - 1), every x in frontier { @is_at(x, distance - 1) }

  claim @has_got_to(circuit, distance) and @extends(old self, distance)
  claim every x: Int { result.has(x) == @is_at(x, distance) }
  claim every x in frontier { @covers(circuit, x, distance - 1) }

  var reached = List<Int>()
  for previous in frontier {
    invariant @has_got_to(circuit, distance) and @extends(old self, distance)

    spec before = self
    spec reached_before = reached
    successors = new_successors(circuit, previous, edit @is_passed)
    for done, vertex in successors {
      invariant reached == reached_before + successors[..done]
      invariant @arrivals.size == before.arrivals.size and every y, arrival in @arrivals {
        if successors[..done].has(y) {
          arrival == Arrival { previous, distance }
        } else {
          arrival == before.arrivals[y]
        }
      }

      @arrivals[vertex] = Arrival { previous, distance }
      reached.push(vertex)
    }
  }

  reached
}

// The successors of a vertex whose ends haven't been passed yet.
fn new_successors(circuit: Circuit, vertex: Int, edit is_passed: List<Bool>) -> List<Int> {
  spec count = circuit.vertex_count

  proved require circuit.is_closed(is_passed), 0 <= vertex < count

  claim circuit.is_closed(is_passed)
  claim every y in result {
    0 <= y < count and circuit.leads_to(vertex, y) and not (old is_passed)[count + y]
  }

  claim every y in 0..count {
    is_passed[count + y] == ((old is_passed)[count + y] or result.has(y))
  }

  claim every y in 0..count {
    if circuit.leads_to(vertex, y) { is_passed[count + y] }
  } by {
    ends_are_inside(circuit, is_passed, vertex, y)
  }

  var successors = List<Int>(), pending: List<Int> = [vertex]
  while pending.pop() is some(node) {
    invariant is_passed.size == circuit.links.node_count
    invariant is_passed[vertex] or pending.has(vertex)
    invariant every each in pending {
      0 <= each < is_passed.size and every y in 0..count {
        if circuit.leads_to(each, y) { circuit.leads_to(vertex, y) }
      }
    }

    invariant every each in 0..is_passed.size {
      if is_passed[each] and not circuit.is_end(each) {
        every next in circuit.links.successors(each) {
          is_passed.get(next) == true or pending.has(next)
        }
      }
    }

    invariant every y in 0..count {
      is_passed[count + y] == ((old is_passed)[count + y] or successors.has(y))
    }

    if is_passed[node] { continue }

    proof links_lead_on(circuit, node)
    is_passed[node] = true
    if circuit.is_end(node) {
      successors.push(node - circuit.vertex_count)
    } else {
      spec waiting = pending
      for at, next in circuit.links.successors(node) {
        invariant every each: Int {
          pending.has(each)
            == (waiting.has(each)
              or any other in circuit.links.successors(node)[..at] { other == each })
        }

        pending.push(next)
      }
    }
  }

  successors
}

// A shortest route from the source, with both of its ends.
pub fn Search.route_to(self, target: Int) -> List<Int>? {
  require 0 <= target < @arrivals.size

  claim (result is none) == (@arrivals[target] is none)
  claim if @is_traceable() and result is some(route) {
    route.size >= 2 and route[route.size - 1] == target and @traces(route, 0)
  }

  last = try @arrivals[target]
  var route = List.filled(last.distance + 1, target)
  for at in reverse 0..last.distance {
    arrival = @arrivals[route[at + 1]] else panic("each vertex of a route was reached")
    route[at] = arrival.previous
  }

  route
}

// The rest of this file is only for proofs.

// Whether the search got to this vertex by so many edges. It began at the source, by none.
pub spec fn Search.is_at(self, x: Int, distance: Int) -> Bool {
  0 <= x < @arrivals.size
    and if distance == 0 {
      x == @source
    } else {
      @arrivals[x] is some(arrival) and arrival.distance == distance
    }
}

// Each arrival is from a vertex that's one edge nearer.
pub spec fn Search.is_traceable(self) -> Bool {
  every arrival in @arrivals {
    if arrival is some(last) {
      last.distance >= 1 and @is_at(last.previous, last.distance - 1)
    }
  }
}

// From this position on, the route is the way that the search went.
pub spec fn Search.traces(self, route: [Int], from: Int) -> Bool {
  require from >= 0

  (every at in from..route.size { @is_at(route[at], at) }) and every at in from + 1..route.size {
    @arrivals.get(route[at]) is some(some(arrival)) and arrival.previous == route[at - 1]
  }
}

// The search only followed the graph's edges.
pub spec fn Search.is_sound(self, circuit: Circuit) -> Bool {
  @arrivals.size == circuit.vertex_count and @is_traceable() and every y, arrival in @arrivals {
    if arrival is some(last) { circuit.leads_to(last.previous, y) }
  }
}

// The search followed every edge from the source, and from each vertex that it got to.
pub spec fn Search.is_complete(self, circuit: Circuit) -> Bool {
  @covers(circuit, @source, 0) and every x, arrival in @arrivals {
    if arrival is some(last) { @covers(circuit, x, last.distance) }
  }
}

// Each successor of x was reached by at most one more edge than this distance.
spec fn Search.covers(self, circuit: Circuit, x: Int, distance: Int) -> Bool {
  every y, arrival in @arrivals {
    if circuit.leads_to(x, y) { arrival is some(last) and last.distance <= distance + 1 }
  }
}

// What's true between one vertex of a frontier and the next.
spec fn Search.has_got_to(self, circuit: Circuit, distance: Int) -> Bool {
  distance >= 0
    and @is_sound(circuit)
    and circuit.is_closed(@is_passed)
    and every y, arrival in @arrivals {
      @is_passed[circuit.vertex_count + y] == (arrival is not none)
        and if arrival is some(last) { last.distance <= distance }
    }
}

// The only changes are new arrivals at this distance.
spec fn Search.extends(self, earlier: Search, distance: Int) -> Bool {
  @source == earlier.source
    and @arrivals.size == earlier.arrivals.size
    and every y, arrival in earlier.arrivals {
      @arrivals[y] == arrival or (arrival is none and @is_at(y, distance))
    }
}
