// Turns an expression into a network with no cycles, in which a path leads from x's start to y's
// end exactly when the graph has an edge from x to y:
// - Each subexpression has a *fan*, which leads to the ends of all its vertices.
// - Each product has a *gate*, which leads to the fan of its right operand. The vertices of its
//   left operand lead to the gate, directly or through the gates of the products inside it.

part network_proof

import ../../proofs/paths { Link, leads, leads_to_any }
import ../expression/postfix { Operator, Token, Tree, operands_after, pop_operands }

// Vertices are numbered from 0 to n - 1. The nodes are their n starts, their n ends, and then the
// fans and gates.
pub data Network {
  vertex_count: Size,
  links: List<Link> = [],
  // For each node, whether it's a product's gate.
  gates: List<Bool>,
}

// A subexpression. Its exits run from `first_exit` up to the next operand's.
data Operand { fan: Int, first_exit: Size, tree: ProofOnly<Tree<Int>> }

// A network that's being built. `exits` are the starts and gates that don't yet lead to the gate of
// an enclosing product.
data Builder { network: Network, operands: List<Operand> = [], exits: List<Int> = [] }

// A vertex's number is its position in `vertices`, which has to have all of the expression's.
pub fn Network.new<V: Key + Copy + Owned>(
  tokens: Deque<Token<V>>,
  tree: ProofOnly<Tree<V>>,
  vertices: Set<V>,
) -> Network {
  spec is_written =
    identical(tokens.items(), tree.tokens()) and (tree is :empty or tree.has_no_gaps())

  claim result.vertex_count == vertices.size and result.is_ordered()
  claim if is_written {
    every x in 0..vertices.size {
      every y in 0..vertices.size {
        result.has_path(x, y) == tree.is_edge(vertices.key_at(x), vertices.key_at(y))
      }
    }
  }

  proof if tree.has_no_gaps() { postfix.reads_back([], tree) }

  var builder = Builder {
    network: Network { vertex_count: vertices.size, gates: List.filled(2 * vertices.size, false) },
  }

  for at, token in tokens {
    spec trees = operands_after(tokens.items()[..at])

    invariant builder.is_valid() and builder.network.vertex_count == vertices.size
    invariant builder.operands.size == trees.size
    invariant every i, part in trees { is_numbered(builder.operands[i].tree, part, vertices) }

    match token {
      :vertex(vertex) =>
        builder.add_vertex(vertices.position(vertex) else panic("every vertex has a number"))
      :join(operator) => builder.join(operator)
    }
  }

  builder.network
}

fn Builder.add_vertex(edit self, number: Int) {
  proved require @is_valid(), 0 <= number < @network.vertex_count

  claim @is_valid() and identical(@network, old @network)
  claim @operands.size == old @operands.size + 1
  claim every i, operand in old @operands { identical(@operands[i].tree, operand.tree) }
  claim identical(@operands[@operands.size - 1].tree, :vertex(number))

  proof paths_go_forward(@network)
  @operands.push(Operand {
    fan: @network.vertex_count + number,
    first_exit: @exits.size,
    tree: proof_only(:vertex(number)),
  })

  @exits.push(number)
}

fn Builder.join(edit self, operator: Operator) {
  require @operands.size >= 2
  proved require @is_valid()

  spec rest = old @operands.size - 2

  claim @is_valid() and @network.vertex_count == old @network.vertex_count
  claim @operands.size == rest + 1
  claim every i in 0..rest { identical(@operands[i].tree, (old @operands)[i].tree) }
  claim identical(
    @operands[rest].tree,
    :join(operator, (old @operands)[rest].tree, (old @operands)[rest + 1].tree),
  )

  spec before = self
  (left, right) = pop_operands(edit @operands)
  @operands.push(@network.join(edit @exits, operator, left, right))
  proof others_are_kept(before, self)
}

// Joins two operands, which have the last of the exits.
fn Network.join(
  edit self,
  edit exits: List<Int>,
  operator: Operator,
  left: Operand,
  right: Operand,
) -> Operand {
  proved require @is_ordered(), left.first_exit <= right.first_exit <= exits.size
  proved require @describes(left, exits[left.first_exit..right.first_exit])
  proved require @describes(right, exits[right.first_exit..])

  claim @extends(old self)
  claim result.first_exit == left.first_exit
    and identical(result.tree, :join(operator, left.tree, right.tree))
  claim (old exits)[..left.first_exit].is_prefix_of(exits)
  claim @describes(result, exits[left.first_exit..])
  claim @adds_paths(old self, operator, left.tree, right.tree)

  spec tree = Tree<Int>.join(operator, left.tree, right.tree)
  spec right_exits = exits[right.first_exit..]
  if operator == :connect {
    // The gate takes the place of the left operand's exits.
    gate = @add_gate(exits[left.first_exit..right.first_exit], left, right)
    remove_unordered(edit exits, left.first_exit, right.first_exit)
    spec moved = exits[left.first_exit..]
    exits.push(gate)
    proof exits_are_reordered(self, right.tree, right_exits, moved)
  }

  fan = @add_fan(left.fan, right.fan)
  Operand { fan, first_exit: left.first_exit, tree: proof_only(tree) }
}

fn Network.add_fan(edit self, left: Int, right: Int) -> Int {
  proved require @is_ordered(), @is_fan(left), @is_fan(right)

  claim @extends(old self) and @is_fan(result)
  claim every x in 0..@vertex_count {
    @has_path(result, x) == ((old self).has_path(left, x) or (old self).has_path(right, x))
  }

  claim every x in 0..@vertex_count {
    every y in 0..@vertex_count { @has_path(x, y) == (old self).has_path(x, y) }
  }

  proof paths_go_forward(self)
  fan = @gates.size
  @gates.push(false)
  @links.push((fan, left))
  @links.push((fan, right))
  fan
}

fn Network.add_gate(edit self, exits: [Int], left: Operand, right: Operand) -> Int {
  proved require @is_ordered(), @has_exits(left.tree, exits), @has_fan(right)

  claim @extends(old self) and @has_exits(left.tree, [result])
  claim @adds_paths(old self, :connect, left.tree, right.tree)

  proof paths_go_forward(self)
  gate = @gates.size
  @gates.push(true)
  @links.push((gate, right.fan))
  for at, exit in exits {
    invariant is_gated(@links, old @links, exits[..at], gate, right.fan)

    @links.push((exit, gate))
  }

  gate
}

// Removes a range of items. Those after it move into the gap, in any order.
fn remove_unordered(edit items: List<Int>, from: Size, to: Size) {
  require from <= to <= items.size

  claim items.size == old items.size - (to - from) and items[..from] == (old items)[..from]
  claim every item: Int { items[from..].has(item) == (old items)[to..].has(item) }

  for at in reverse from..to { _ = items.swap_remove(at) }
}

// The rest of this file is only for proofs.

// Whether a path leads from a node to y's end. A vertex's start has that vertex's number.
pub spec fn Network.has_path(self, node: Int, y: Int) -> Bool {
  leads(@links, node, @vertex_count + y)
}

pub spec fn Network.paths_from(self, x: Int) -> Int {
  range_list(0, @vertex_count).count(y => @has_path(x, y))
}

// A start counts as a gate, and an end as a fan.
spec fn Network.is_gate(self, node: Int) -> Bool {
  0 <= node < @vertex_count or (2 * @vertex_count <= node < @gates.size and @gates[node])
}

spec fn Network.is_fan(self, node: Int) -> Bool {
  @vertex_count <= node < @gates.size and not @is_gate(node)
}

// A path goes through newer and newer gates, and then through older and older fans.
spec fn Network.precedes(self, a: Int, b: Int) -> Bool {
  (@is_gate(a) and @is_gate(b) and a < b and b >= 2 * @vertex_count)
    or (@is_gate(a) and @is_fan(b))
    or (@is_fan(a) and @is_fan(b) and b < a and a >= 2 * @vertex_count)
}

pub spec fn Network.is_ordered(self) -> Bool {
  @gates.size >= 2 * @vertex_count and every link in @links { @precedes(link.0, link.1) }
}
