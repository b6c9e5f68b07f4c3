// Finds each vertex's successors in turn, in memory that's proportional to the expression.
//
// A node of the expression's network is lit while the current source has a path to it, which is
// tracked as a reference count. Moving to another source lights its paths before it puts out the
// old ones, so the work is only in where the two differ. All the sources of a biclique cost as much
// as one.
import graph
import ./network { Network }

pub type Sweep {
  vertex_count: Size,
  links: graph.Graph,
  // For a gate, how many mentions of vertices it leads to. It's 0 for other nodes.
  weights: List<Int>,
  // For each node, how many lit nodes link to it.
  counts: List<Int>,
  source: Int? = none,
  // The current source's successors.
  pub readonly targets: Set<Int> = Set(),
  // The vertices that the last move added to the targets, or took out of them.
  pub readonly changed: List<Int> = [],
  pending: List<Int> = [],
}

pub fn Sweep.new(take network: Network) -> Sweep {
  var weights = take network.weights
  links = graph.Graph.from_edges(weights.size, network.links)
    else panic("the network has fewer than 2^32 nodes and links")

  // A gate is made before the one that it leads to.
  for node in reverse 0..weights.size {
    if weights[node] > 0 {
      weights[node] += links.successors(node).sum(next => weights[next])
    }
  }

  Sweep { vertex_count: network.vertex_count, links, counts: List.filled(weights.size, 0), weights }
}

pub fn Sweep.move_to(edit self, source: Int) {
  @changed.clear()
  @spread(source, 1)
  if replace(edit @source, source) is some(previous) { @spread(previous, -1) }
}

// Adds 1 or -1 to a node's count, and passes that on from each node that it lights or puts out.
fn Sweep.spread(edit self, start: Int, change: Int) {
  @pending.push(start)
  while @pending.pop() is some(node) {
    was_lit = @counts[node] > 0
    @counts[node] += change
    if was_lit == (@counts[node] > 0) { continue }

    for next in @links.successors(node) { @pending.push(next) }
    if @vertex_count <= node < 2 * @vertex_count {
      target = node - @vertex_count
      if was_lit { @targets.swap_remove(target) } else { @targets.add(target) }
      @changed.push(target)
    }
  }
}

// An order of the vertices that keeps these sweeps' moves small, by putting those that share their
// heaviest gates together. Any order would give the same answers.
pub fn visiting_order(sweeps: [read Sweep], vertex_count: Size) -> List<Int> {
  keys = List.filled_by(vertex_count, vertex => {
    var gates = List<(Int, Int)>()
    for which, sweep in sweeps {
      for gate in sweep.links.successors(vertex) { gates.push((which, Int(gate))) }
    }

    gates.sort_by(((which, gate)) => -sweeps[which].weights[gate])
    gates
  })

  var order = List.filled_by(vertex_count, vertex => vertex)
  order.sort_with((a, b) => keys[a] < keys[b])
  order
}
