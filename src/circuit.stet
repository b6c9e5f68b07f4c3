// An expression's network, with each vertex's end linked back to its start. A path through it
// follows a route through the graph, so searching it costs what the expression does.

import graph
import ./network { Network }

pub type Circuit { pub readonly vertex_count: Size, pub readonly links: graph.Graph }

pub fn Circuit.new(take network: Network) -> Circuit {
  count = network.vertex_count
  returns = List.filled_by(count, vertex => (count + vertex, vertex))
  links = graph.Graph.from_edges(network.gates.size, network.links + returns)
    else panic("the network has fewer than 2^30 nodes and links")

  Circuit { vertex_count: count, links }
}

pub fn Circuit.is_end(self, node: Int) -> Bool { @vertex_count <= node < 2 * @vertex_count }
