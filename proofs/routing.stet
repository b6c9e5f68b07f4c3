// Why a search's arrivals are exactly the routes from its source.

part of sumgraph

// What a finished search says of a circuit, said of the graph.
spec fn Graph.is_searched_by(self, search: Search, vertices: Set<V>) -> Bool {
  count = vertices.size
  search.arrivals.size == count
    and 0 <= search.source < count
    and search.is_traceable()
    and every y, arrival in search.arrivals {
      to = vertices.key_at(y)
      (if arrival is some(last) { @is_edge(vertices.key_at(last.previous), to) })
        and (if @is_edge(vertices.key_at(search.source), to) { search.is_at(y, 1) })
        and every x, earlier in search.arrivals {
          if earlier is some(before) and @is_edge(vertices.key_at(x), to) {
            arrival is some(last) and last.distance <= before.distance + 1
          }
        }
    }
}

proof fn route_is_found<V: Key + Copy + Owned>(
  graph: Graph<V>,
  route: Sequence<V>,
  from: V,
  to: V,
) {
  require graph.is_route(route.vertices, from, to)

  claim graph.has_route(from, to)
}

proof fn arrival_has_route<V: Key + Copy + Owned>(
  graph: Graph<V>,
  vertices: Set<V>,
  search: Search,
  y: Int,
) {
  require graph.is_searched_by(search, vertices), 0 <= y < vertices.size
  decreases if search.arrivals[y] is some(last) { last.distance } else { 0 }

  spec from = vertices.key_at(search.source)
  spec to = vertices.key_at(y)

  claim if search.arrivals[y] is not none { graph.has_route(from, to) }

  if search.arrivals[y] is some(last) {
    if last.distance == 1 {
      route_is_found(graph, Sequence<V> { vertices: [from, to] }, from, to)
    } else {
      arrival_has_route(graph, vertices, search, last.previous)
      prove every route: Sequence<V> {
        if graph.is_route(route.vertices, from, vertices.key_at(last.previous)) {
          graph.has_route(from, to)
        }
      } by {
        route_is_found(graph, Sequence { vertices: route.vertices + [to] }, from, to)
      }
    }
  }
}

proof fn route_has_arrival<V: Key + Copy + Owned>(
  graph: Graph<V>,
  vertices: Set<V>,
  search: Search,
  route: [V],
  y: Int,
) {
  require graph.is_numbered_by(vertices),
    graph.is_searched_by(search, vertices),
    0 <= y < vertices.size

  claim if graph.is_route(route, vertices.key_at(search.source), vertices.key_at(y)) {
    search.arrivals[y] is some(last) and last.distance < route.size
  }

  if route.size > 2 and vertices.position(route[route.size - 2]) is some(x) {
    route_has_arrival(graph, vertices, search, route[..route.size - 1], x)
  }
}

proof fn route_is_reversed<V: Key + Copy + Owned>(
  graph: Graph<V>,
  reversed: Graph<V>,
  from: V,
  to: V,
) {
  require every x: V { reversed.is_vertex(x) == graph.is_vertex(x) }
  require every x: V {
    every y: V { reversed.is_edge(x, y) == graph.is_edge(y, x) }
  }

  claim if graph.has_route(from, to) { reversed.has_route(to, from) }

  prove every route: Sequence<V> {
    if graph.is_route(route.vertices, from, to) { reversed.has_route(to, from) }
  } by {
    route_is_found(reversed, Sequence { vertices: route.vertices.reversed() }, to, from)
  }
}
