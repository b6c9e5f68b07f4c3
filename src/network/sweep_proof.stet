// Why counting references lights exactly the nodes that the source leads to.

part of sweep

spec fn link_count(links: graph.Graph, from: Int, to: Int) -> Int {
  claim result >= 0

  if 0 <= from < links.node_count { links.successors(from).count(next => next == to) } else { 0 }
}

spec fn has_links(links: graph.Graph, network: Network) -> Bool {
  links.node_count == network.gates.size and every from: Int {
    every to: Int {
      (link_count(links, from, to) > 0) == network.links.has((from, to))
    }
  }
}

// How many links lead to this node from the lit ones below the limit.
spec fn inflow(links: graph.Graph, counts: [Int], node: Int, limit: Int) -> Int {
  require limit <= counts.size

  claim result >= 0
  claim (result > 0)
    == any from in 0..limit { counts[from] > 0 and link_count(links, from, node) > 0 }

  if limit <= 0 { return 0 }
  inflow(links, counts, node, limit - 1)
    + if counts[limit - 1] > 0 { link_count(links, limit - 1, node) } else { 0 }
}

// The part of a node's count that its links don't account for.
spec fn surplus(links: graph.Graph, counts: [Int], node: Int) -> Int {
  require 0 <= node < counts.size

  counts[node] - inflow(links, counts, node, counts.size)
}

proof fn one_count_changes(
  links: graph.Graph,
  counts: [Int],
  at: Int,
  count: Int,
  node: Int,
  limit: Int,
) {
  require 0 <= at < counts.size, limit <= counts.size

  claim inflow(links, counts.with_item_at(at, count), node, limit)
    == inflow(links, counts, node, limit)
      + if at >= limit or (count > 0) == (counts[at] > 0) {
        0
      } else if count > 0 {
        link_count(links, at, node)
      } else {
        -link_count(links, at, node)
      }

  if limit > 0 { one_count_changes(links, counts, at, count, node, limit - 1) }
}

proof fn lit_nodes_are_reached(
  links: graph.Graph,
  network: Network,
  counts: [Int],
  source: Int,
  node: Int,
) {
  require network.is_ordered(), has_links(links, network), counts.size == network.gates.size
  require 0 <= source < counts.size, 0 <= node < counts.size
  require every each in 0..counts.size { surplus(links, counts, each) == Int(each == source) }

  claim (counts[node] > 0) == leads(network.links, source, node)

  lit = counts.map(count => count > 0)
  prove every each in 0..counts.size {
    lit[each]
      == (each == source
        or any link in network.links { link.1 == each and lit.get(link.0) == true })
  } by {
    prove surplus(links, counts, each) == Int(each == source)
  }

  settled_is_reached(network, lit, source, node)
}

proof fn targets_are_counted(network: Network, source: Int, targets: Set<Int>) {
  require every y: Int {
    targets.has(y) == (0 <= y < network.vertex_count and network.has_path(source, y))
  }

  claim targets.size == network.paths_from(source)

  members = targets.keys()
  size_is_count(members, network.vertex_count)
  prove every y in 0..network.vertex_count { members.has(y) == network.has_path(source, y) }
}

proof fn size_is_count(members: [Int], limit: Int) {
  require members.all_distinct(x => x), every x in members { 0 <= x < limit }

  claim members.size == range_list(0, limit).count(x => members.has(x))

  if members.last() is some(last) {
    rest = members[..members.size - 1]
    size_is_count(rest, limit)
    count_differs_at(range_list(0, limit), last, x => members.has(x), x => rest.has(x))
  }
}
