// Routes, which follow one or more edges forward. The graph may have cycles.

part of sumgraph

// The vertices that this one has a route to. It's among them only if it's on a cycle, and there are
// none if it isn't in the graph.
pub fn Graph.descendants(self, vertex: V) -> Set<V> {
  vertices = @vertices()
  source = vertices.position(vertex) else return Set()
  search = Search.new(@circuit(vertices), source)
  var descendants = Set<V>()
  for number, arrival in search.arrivals {
    if arrival is not none { descendants.add(vertices.key_at(number)) }
  }

  descendants
}

// The vertices that have a route to this one. It's among them only if it's on a cycle, and there
// are none if it isn't in the graph.
pub fn Graph.ancestors(self, vertex: V) -> Set<V> { @reversed().descendants(vertex) }

// A route with the fewest edges, as its vertices with both ends, or none if there's no route. From
// a vertex to itself, that's a shortest cycle through it.
pub fn Graph.shortest_route(self, from: V, to: V) -> List<V>? {
  vertices = @vertices()
  source = try vertices.position(from)
  target = try vertices.position(to)
  route = try Search.new(@circuit(vertices), source).route_to(target)
  route.map(vertex => copy vertices.key_at(vertex))
}

// A vertex's number is its position in `vertices`, which has to have all of this graph's.
fn Graph.circuit(self, vertices: Set<V>) -> Circuit {
  Circuit.new(Network.new(@tokens, @tree, vertices))
}
