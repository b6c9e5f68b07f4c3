// Finds each vertex's successors in turn, in memory that's proportional to the expression.
//
// A node of the expression's network is lit while the current source has a path to it, which is
// tracked as a reference count. Moving to another source lights its paths before it puts out the
// old ones, so the work is only in where the two differ. All the sources of a biclique cost as much
// as one.

part sweep_proof

import graph
import ../../proofs/paths { leads }
import ./network { Network, settled_is_reached }

pub type Sweep {
  pub readonly vertex_count: Size,
  links: graph.Graph,
  // For each node, how many lit nodes link to it.
  counts: List<Int>,
  source: Int? = none,
  // The current source's successors.
  pub readonly targets: Set<Int> = Set(),
  // The vertices that the last move added to the targets, or took out of them.
  pub readonly changed: List<Int> = [],
  // How many times a count has changed, which is what the moves so far have cost.
  pub readonly steps: Int = 0,
  pending: List<Int> = [],
  pub readonly network: ProofOnly<Network>,
}
  claim @vertex_count == @network.vertex_count and 2 * @vertex_count <= @counts.size
  claim @counts.size == @network.gates.size and has_links(@links, @network)
  claim @pending.is_empty()
  claim every y: Int {
    @targets.has(y) == (0 <= y < @vertex_count and @counts[@vertex_count + y] > 0)
  }
  claim every y in @changed { 0 <= y < @vertex_count }

// Each node's count is right for the current source. That's true between moves. The claims below
// have it as a condition, since every importer would have to prove a `proved require` again.
pub spec fn Sweep.is_settled(self) -> Bool {
  @network.is_ordered()
    and (if @source is some(source) { 0 <= source < @vertex_count } else { @targets.is_empty() })
    and every node in 0..@counts.size { surplus(@links, @counts, node) == Int(@source == node) }
}

pub fn Sweep.new(network: Network) -> Sweep {
  require 2 * network.vertex_count <= network.gates.size

  claim identical(result.network, network) and result.targets.is_empty()
  claim if network.is_ordered() { result.is_settled() }

  links = graph.Graph.from_edges(network.gates.size, network.links)
    else panic("the network has at most 2^30 nodes and links")

  Sweep {
    vertex_count: network.vertex_count,
    links,
    counts: List.filled(network.gates.size, 0),
    network: proof_only(network),
  }
}

pub fn Sweep.move_to(edit self, source: Int) {
  require 0 <= source < @vertex_count

  spec was_settled = (old self).is_settled()

  claim identical(@network, old @network)
  claim if was_settled {
    @is_settled() and every y: Int {
      @targets.has(y) == (0 <= y < @network.vertex_count and @network.has_path(source, y))
    }
  }

  claim every y: Int { @changed.has(y) or @targets.has(y) == (old @targets).has(y) }

  @changed.clear()
  @spread(source, 1)
  if replace(edit @source, source) is some(previous) { @spread(previous, -1) }
  prove every y in 0..@vertex_count {
    not was_settled or (@counts[@vertex_count + y] > 0) == @network.has_path(source, y)
  } by {
    if was_settled {
      lit_nodes_are_reached(@links, @network, @counts, source, @vertex_count + y)
    }
  }
}

// Adds 1 or -1 to a node's count, and passes that on from each node that it lights or puts out.
fn Sweep.spread(edit self, start: Int, change: Int) {
  proved require change == 1 or change == -1

  claim every node in 0..@counts.size {
    surplus(@links, @counts, node)
      == surplus(@links, old @counts, node) + if node == start { change } else { 0 }
  }

  claim every y: Int {
    @changed.has(y) or (not (old @changed).has(y) and @targets.has(y) == (old @targets).has(y))
  }

  @pending.push(start)
  while @pending.pop() is some(node) {
    invariant every each in 0..@counts.size {
      surplus(@links, @counts, each) + change * @pending.count_of(each)
        == surplus(@links, old @counts, each) + if each == start { change } else { 0 }
    }

    invariant every y: Int {
      @targets.has(y) == (0 <= y < @vertex_count and @counts[@vertex_count + y] > 0)
    }

    invariant every y: Int {
      @changed.has(y) or (not (old @changed).has(y) and @targets.has(y) == (old @targets).has(y))
    }

    @steps += 1
    spec before = @counts
    was_lit = @counts[node] > 0
    @counts[node] += change
    prove every each in 0..@counts.size {
      surplus(@links, @counts, each)
        == surplus(@links, before, each)
          + (if each == node { change } else { 0 })
          - if was_lit == (@counts[node] > 0) { 0 } else { change * link_count(@links, node, each) }
    } by {
      one_count_changes(@links, before, node, @counts[node], each, @counts.size)
    }

    if was_lit == (@counts[node] > 0) { continue }

    spec waiting = @pending
    for at, next in @links.successors(node) {
      invariant every each: Int {
        @pending.count_of(each)
          == waiting.count_of(each) + @links.successors(node)[..at].count(other => other == each)
      }

      @pending.push(next)
    }

    if @vertex_count <= node < 2 * @vertex_count {
      target = node - @vertex_count
      if was_lit { @targets.swap_remove(target) } else { @targets.add(target) }
      @changed.push(target)
    }
  }
}

// How many pairs of vertices have a path between them. `order` has each vertex once.
pub fn Sweep.path_count(take self, order: [Int]) -> Int {
  claim if @is_settled() and is_permutation(order, range_list(0, @network.vertex_count)) {
    result == range_list(0, @network.vertex_count).sum(x => @network.paths_from(x))
  }

  spec network = @network
  spec was_settled = @is_settled()
  var count = 0
  for at, source in order {
    invariant if was_settled {
      @is_settled() and count == order[..at].sum(x => network.paths_from(x))
    }

    @move_to(source)
    proof if was_settled { targets_are_counted(network, source, @targets) }
    count += @targets.size
  }

  count
}
