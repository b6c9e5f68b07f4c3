// An expression's network, with each vertex's end linked back to its start. A path through it
// follows a route through the graph, so searching it costs what the expression does.

import graph
import ../../proofs/paths
import ../network/network { Network }

pub type Circuit {
  pub readonly vertex_count: Size,
  pub readonly links: graph.Graph,
  network: ProofOnly<Network>,
}
  claim @vertex_count == @network.vertex_count and @links.node_count == @network.gates.size
  claim @network.is_ordered() and closes(@links, @network)

pub fn Circuit.new(network: Network) -> Circuit {
  proved require network.is_ordered()

  claim result.vertex_count == network.vertex_count
  claim every x in 0..network.vertex_count {
    every y in 0..network.vertex_count { result.leads_to(x, y) == network.has_path(x, y) }
  }

  count = network.vertex_count
  returns = List.filled_by(count, vertex => (count + vertex, vertex))
  links = graph.Graph.from_edges(network.gates.size, network.links + returns)
    else panic("the network has at most 2^30 nodes and links")

  Circuit { vertex_count: count, links, network: proof_only(network) }
}

pub fn Circuit.is_end(self, node: Int) -> Bool { @vertex_count <= node < 2 * @vertex_count }

// The rest of this file is only for proofs.

// Whether a path leads from a node to y's end, without passing another end. From x's start, which
// has x's number, that's whether the graph has an edge from x to y.
pub spec fn Circuit.leads_to(self, node: Int, y: Int) -> Bool {
  opaque

  @network.has_path(node, y)
}

pub spec fn Circuit.has_link(self, from: Int, to: Int) -> Bool { is_link(@links, from, to) }

spec fn is_link(links: graph.Graph, from: Int, to: Int) -> Bool {
  0 <= from < links.node_count and any next in links.successors(from) { next == to }
}

spec fn closes(links: graph.Graph, network: Network) -> Bool {
  opaque

  count = network.vertex_count
  every from: Int {
    every to: Int {
      is_link(links, from, to)
        == (network.links.has((from, to)) or (0 <= to < count and from == count + to))
    }
  }
}

// An end leads only to itself, and any other node to all that its links do.
pub proof fn links_lead_on(circuit: Circuit, node: Int) {
  require 0 <= node < circuit.links.node_count

  spec count = circuit.vertex_count

  claim every next in circuit.links.successors(node) { next < circuit.links.node_count }
  claim if circuit.is_end(node) { circuit.has_link(node, node - count) }
  claim every y in 0..count {
    circuit.leads_to(node, y)
      == if circuit.is_end(node) {
        node == count + y
      } else {
        any next in circuit.links.successors(node) { circuit.leads_to(next, y) }
      }
  } by {
    paths.takes_first_link(circuit.network.links, node, count + y)
  }

  prove every link in circuit.network.links { circuit.has_link(link.0, link.1) }
  prove every next in circuit.links.successors(node) { circuit.has_link(node, next) }
  prove every next in circuit.links.successors(node) {
    if circuit.is_end(node) {
      next == node - count
    } else {
      circuit.network.links.has((node, next))
    }
  }
}

// Whether the only links that leave these nodes are from ends.
pub spec fn Circuit.is_closed(self, inside: [Bool]) -> Bool {
  inside.size == @links.node_count and every node in 0..inside.size {
    if inside[node] and not @is_end(node) {
      every next in @links.successors(node) { inside.get(next) == true }
    }
  }
}

pub proof fn ends_are_inside(circuit: Circuit, inside: [Bool], node: Int, y: Int) {
  require circuit.is_closed(inside), inside.get(node) == true, 0 <= y < circuit.vertex_count

  claim if circuit.leads_to(node, y) { inside[circuit.vertex_count + y] }

  prove every link in circuit.network.links { circuit.has_link(link.0, link.1) }

  paths.stays_inside(circuit.network.links, inside, node, circuit.vertex_count + y)
}
