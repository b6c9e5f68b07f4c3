// Finds each vertex's successors in turn, in memory that's proportional to the expression.
//
// The expression is turned into a network with no cycles, in which a path leads from x's start to
// y's end exactly when the graph has an edge from x to y:
// - Each subexpression has a *fan*, which leads to the ends of all its vertices.
// - Each product has a *gate*, which leads to the fan of its right operand. The vertices of its
//   left operand lead to the gate, directly or through the gates of the products inside it.
//
// A node is lit while the current source has a path to it, which is tracked as a reference count.
// Moving to another source lights its paths before it puts out the old ones, so the work is only
// in where the two differ. All the sources of a biclique cost as much as one.
import graph
import ../sumgraph { Graph }

// Vertices are numbered from 0 to n - 1. The nodes are their n starts, their n ends, and then the
// fans and gates.
pub type Sweep {
  vertex_count: Size,
  links: graph.Graph,
  // For a gate, how many mentions of vertices it leads to. It's 0 for other nodes.
  weights: List<Int>,
  // For each node, how many lit nodes link to it.
  counts: List<Int>,
  source: Int? = none,
  // The current source's successors.
  pub readonly targets: Set<Int> = Set(),
  // The vertices that the last move added to the targets, or took out of them.
  pub readonly changed: List<Int> = [],
  pending: List<Int> = [],
}

// A network that's being built. `exits` are the starts and gates that don't yet lead to the gate of
// an enclosing product.
data Network { links: List<(Int, Int)> = [], weights: List<Int>, exits: List<Int> = [] }

// A subexpression. Its exits run from `first_exit` up to the next operand's.
data Operand { fan: Int, first_exit: Size, size: Int }

// A vertex's number is its position in `vertices`, which has to have all of the expression's.
pub fn Sweep.new<V: Key + Copy + Owned>(expression: Graph<V>, vertices: Set<V>) -> Sweep {
  var network = Network { weights: List.filled(2 * vertices.size, 0) }
  _ = expression.fold<Operand>((take node) => match node {
    :vertex(vertex) => {
      number = vertices.position(vertex) else panic("every vertex has a number")
      network.exits.push(number)
      Operand { fan: vertices.size + number, first_exit: network.exits.size - 1, size: 1 }
    }
    :overlay(left, right) => network.add_fan(left, right)
    :connect(left, right) => {
      network.add_gate(left, right)
      network.add_fan(left, right)
    }
  })

  var weights = take network.weights
  links = graph.Graph.from_edges(weights.size, network.links)
    else panic("the network has fewer than 2^32 nodes and links")

  // A gate is made before the one that it leads to.
  for node in reverse 0..weights.size {
    if weights[node] > 0 {
      weights[node] += links.successors(node).sum(next => weights[next])
    }
  }

  Sweep { vertex_count: vertices.size, links, counts: List.filled(weights.size, 0), weights }
}

fn Network.add_fan(edit self, left: Operand, right: Operand) -> Operand {
  fan = @weights.size
  @weights.push(0)
  @links.push((fan, left.fan))
  @links.push((fan, right.fan))
  Operand { fan, first_exit: left.first_exit, size: left.size + right.size }
}

fn Network.add_gate(edit self, left: Operand, right: Operand) {
  gate = @weights.size
  @weights.push(right.size)
  @links.push((gate, right.fan))

  // The gate takes the place of the left operand's exits. The right one's move down into the gap.
  for exit in @exits[left.first_exit..right.first_exit] { @links.push((exit, gate)) }
  for at in reverse left.first_exit..right.first_exit { _ = @exits.swap_remove(at) }
  @exits.push(gate)
}

pub fn Sweep.move_to(edit self, source: Int) {
  @changed.clear()
  @spread(source, 1)
  if replace(edit @source, source) is some(previous) { @spread(previous, -1) }
}

// Adds 1 or -1 to a node's count, and passes that on from each node that it lights or puts out.
fn Sweep.spread(edit self, start: Int, change: Int) {
  @pending.push(start)
  while @pending.pop() is some(node) {
    was_lit = @counts[node] > 0
    @counts[node] += change
    if was_lit == (@counts[node] > 0) { continue }

    for next in @links.successors(node) { @pending.push(next) }
    if @vertex_count <= node < 2 * @vertex_count {
      target = node - @vertex_count
      if was_lit { @targets.swap_remove(target) } else { @targets.add(target) }
      @changed.push(target)
    }
  }
}

// An order of the vertices that keeps these sweeps' moves small, by putting those that share their
// heaviest gates together. Any order would give the same answers.
pub fn visiting_order(sweeps: [read Sweep], vertex_count: Size) -> List<Int> {
  keys = List.filled_by(vertex_count, vertex => {
    var gates = List<(Int, Int)>()
    for which, sweep in sweeps {
      for gate in sweep.links.successors(vertex) { gates.push((which, Int(gate))) }
    }

    gates.sort_by(((which, gate)) => -sweeps[which].weights[gate])
    gates
  })

  var order = List.filled_by(vertex_count, vertex => vertex)
  order.sort_with((a, b) => keys[a] < keys[b])
  order
}
