// Routes, which follow one or more edges forward. The graph may have cycles.

part of sumgraph

// Whether these are vertices of the graph, and each has an edge to the next.
pub spec fn Graph.is_chain(self, chain: [V]) -> Bool {
  (every x in chain { @is_vertex(x) })
    and every at in 1..chain.size { @is_edge(chain[at - 1], chain[at]) }
}

pub spec fn Graph.is_route(self, route: [V], from: V, to: V) -> Bool {
  route.size >= 2 and route[0] == from and route[route.size - 1] == to and @is_chain(route)
}

// Unlike a List's, its size has no limit.
pub spec data Sequence<V> { vertices: List<V> }

pub spec fn Graph.has_route(self, from: V, to: V) -> Bool {
  any route: Sequence<V> { @is_route(route.vertices, from, to) }
}

// The vertices that this one has a route to. It's among them only if it's on a cycle, and there are
// none if it isn't in the graph.
pub fn Graph.descendants(self, vertex: V) -> Set<V> {
  claim every x: V { result.has(x) == @has_route(vertex, x) }

  vertices = @vertices()
  source = vertices.position(vertex) else return Set()
  search = @search(vertices, source)
  var descendants = Set<V>()
  for number, arrival in search.arrivals {
    invariant every x: V {
      descendants.has(x)
        == (vertices.position(x) is some(y) and y < number and search.arrivals[y] is not none)
    }

    if arrival is not none { descendants.add(vertices.key_at(number)) }
  }

  descendants
}

// The vertices that have a route to this one. It's among them only if it's on a cycle, and there
// are none if it isn't in the graph.
pub fn Graph.ancestors(self, vertex: V) -> Set<V> {
  claim every x: V { result.has(x) == @has_route(x, vertex) }

  reversed = @reversed()
  prove every x: V { reversed.has_route(vertex, x) == @has_route(x, vertex) } by {
    route_is_reversed(self, reversed, x, vertex)
    route_is_reversed(reversed, self, vertex, x)
  }

  reversed.descendants(vertex)
}

// A route with the fewest edges, as its vertices with both ends, or none if there's no route. From
// a vertex to itself, that's a shortest cycle through it.
pub fn Graph.shortest_route(self, from: V, to: V) -> List<V>? {
  claim (result is not none) == @has_route(from, to)
  claim if result is some(route) {
    @is_route(route, from, to) and route[1..].all_distinct(x => x)
  }

  claim if result is some(route) {
    every other: Sequence<V> {
      if @is_route(other.vertices, from, to) { route.size <= other.vertices.size }
    }
  }

  vertices = @vertices()
  source = try vertices.position(from)
  target = try vertices.position(to)
  route = try @search(vertices, source).route_to(target)
  route.map(vertex => copy vertices.key_at(vertex))
}

// A vertex's number is its position in `vertices`.
fn Graph.search(self, vertices: Set<V>, source: Int) -> Search {
  require 0 <= source < vertices.size

  claim result.source == source and @is_searched_by(result, vertices)
  claim every y, arrival in result.arrivals {
    if arrival is not none { @has_route(vertices.key_at(source), vertices.key_at(y)) }
  } by {
    arrival_has_route(self, vertices, result, y)
  }

  claim every y, arrival in result.arrivals {
    every route: Sequence<V> {
      if @is_numbered_by(vertices)
          and @is_route(route.vertices, vertices.key_at(source), vertices.key_at(y)) {
        arrival is some(last) and last.distance < route.vertices.size
      }
    }
  } by {
    route_has_arrival(self, vertices, result, route.vertices, y)
  }

  Search.new(@circuit(vertices), source)
}

// A vertex's number is its position in `vertices`, which has to have all of this graph's.
fn Graph.circuit(self, vertices: Set<V>) -> Circuit {
  claim result.vertex_count == vertices.size
  claim every x in 0..vertices.size {
    every y in 0..vertices.size {
      result.leads_to(x, y) == @is_edge(vertices.key_at(x), vertices.key_at(y))
    }
  }

  Circuit.new(Network.new(@tokens, @tree, vertices))
}
