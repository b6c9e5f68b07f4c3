// What's true of a network while it's being built, and why each step keeps it true.

part of network

proof fn paths_go_forward(network: Network) {
  require network.is_ordered()

  claim every a: Int {
    every b: Int {
      if leads(network.links, a, b) { a == b or network.precedes(a, b) }
    }
  } by {
    path_goes_forward(network, network.links, a, b)
  }
}

proof fn path_goes_forward(network: Network, links: [Link], a: Int, b: Int) {
  require network.gates.size >= 2 * network.vertex_count
  require every link in links { network.precedes(link.0, link.1) }

  claim if leads(links, a, b) { a == b or network.precedes(a, b) }

  if links.last() is some((from, to)) {
    rest = links[..links.size - 1]
    path_goes_forward(network, rest, a, b)
    path_goes_forward(network, rest, a, from)
    path_goes_forward(network, rest, to, b)
  }
}

// The only new paths are those through the gate, which the exits lead to, and which leads to the
// fan.
spec fn is_gated(links: [Link], before: [Link], exits: [Int], gate: Int, fan: Int) -> Bool {
  every a: Int {
    every b: Int {
      leads(links, a, b)
        == (leads(before, a, b)
          or ((a == gate or leads_to_any(before, a, exits))
            and (b == gate or leads(before, fan, b))))
    }
  }
}

spec fn is_numbered<V: Key + Copy + Owned>(
  numbered: Tree<Int>,
  tree: Tree<V>,
  vertices: Set<V>,
) -> Bool {
  every x in 0..vertices.size {
    numbered.is_vertex(x) == tree.is_vertex(vertices.key_at(x)) and every y in 0..vertices.size {
      numbered.is_edge(x, y) == tree.is_edge(vertices.key_at(x), vertices.key_at(y))
    }
  }
}

// An operand's fan leads to the ends of its vertices, and their starts lead to its exits.
spec fn Network.describes(self, operand: Operand, exits: [Int]) -> Bool {
  @has_fan(operand) and @has_exits(operand.tree, exits)
}

spec fn Network.has_fan(self, operand: Operand) -> Bool {
  @is_fan(operand.fan)
    and every x in 0..@vertex_count { @has_path(operand.fan, x) == operand.tree.is_vertex(x) }
}

spec fn Network.has_exits(self, tree: Tree<Int>, exits: [Int]) -> Bool {
  (every exit in exits { @is_gate(exit) })
    and every x in 0..@vertex_count { leads_to_any(@links, x, exits) == tree.is_vertex(x) }
}

spec fn Builder.exits_of(self, i: Int) -> [Int] {
  require 0 <= i < @operands.size

  from = @operands[i].first_exit
  to = if i + 1 < @operands.size { @operands[i + 1].first_exit } else { @exits.size }
  if from <= to <= @exits.size { @exits[from..to] } else { [] }
}

spec fn Builder.has_ordered_exits(self) -> Bool {
  every j, later in @operands {
    later.first_exit <= @exits.size
      and every i in 0..j { @operands[i].first_exit <= later.first_exit }
  }
}

spec fn Builder.has_its_edges(self) -> Bool {
  every x in 0..@network.vertex_count {
    every y in 0..@network.vertex_count {
      @network.has_path(x, y) == any operand in @operands { operand.tree.is_edge(x, y) }
    }
  }
}

spec fn Builder.is_valid(self) -> Bool {
  @network.is_ordered()
    and @has_ordered_exits()
    and @has_its_edges()
    and every i, operand in @operands { @network.describes(operand, @exits_of(i)) }
}

// New nodes don't change what leads to the earlier gates, or what the earlier fans lead to.
spec fn Network.extends(self, earlier: Network) -> Bool {
  @is_ordered()
    and @vertex_count == earlier.vertex_count
    and earlier.gates.is_prefix_of(@gates)
    and every a: Int {
      every b: Int {
        if earlier.is_fan(a) or earlier.is_gate(b) {
          leads(@links, a, b) == leads(earlier.links, a, b)
        }
      }
    }
}

// The paths between vertices are the earlier ones, and those that this operator makes.
spec fn Network.adds_paths(
  self,
  earlier: Network,
  operator: Operator,
  left: Tree<Int>,
  right: Tree<Int>,
) -> Bool {
  every x in 0..@vertex_count {
    every y in 0..@vertex_count {
      @has_path(x, y)
        == (earlier.has_path(x, y)
          or (operator == :connect and left.is_vertex(x) and right.is_vertex(y)))
    }
  }
}

proof fn exits_are_reordered(network: Network, tree: Tree<Int>, exits: [Int], moved: [Int]) {
  require network.has_exits(tree, exits)
  require every exit in moved { exits.has(exit) }, every exit in exits { moved.has(exit) }

  claim network.has_exits(tree, moved)
}

// The last two operands have become one, and what's below them is as it was.
spec fn Builder.follows(self, before: Builder) -> Bool {
  rest = @operands.size - 1
  rest >= 0
    and before.operands.size == rest + 2
    and (every i in 0..rest { identical(@operands[i], before.operands[i]) })
    and @operands[rest].first_exit == before.operands[rest].first_exit
    and @operands[rest].first_exit <= min(@exits.size, before.exits.size)
    and before.exits[..@operands[rest].first_exit].is_prefix_of(@exits)
}

proof fn others_are_kept(before: Builder, after: Builder) {
  require before.is_valid(), after.follows(before), after.network.extends(before.network)

  claim after.has_ordered_exits()
  claim every i in 0..after.operands.size - 1 {
    after.network.describes(after.operands[i], after.exits_of(i))
  }
}

// A node is lit if it's the source, or a lit node links to it.
pub spec fn Network.is_lit_from(self, source: Int, lit: [Bool]) -> Bool {
  lit.size == @gates.size and 0 <= source < lit.size and every node in 0..lit.size {
    lit[node]
      == (node == source or any link in @links { link.1 == node and lit.get(link.0) == true })
  }
}

// There's only one way to light the nodes, since no cycle can keep itself lit.
pub proof fn settled_is_reached(network: Network, lit: [Bool], source: Int, node: Int) {
  require network.is_ordered(), network.is_lit_from(source, lit), 0 <= node < lit.size
  decreases if network.is_gate(node) { node } else { 2 * lit.size - node }

  claim lit[node] == leads(network.links, source, node)

  paths.stays_inside(network.links, lit, source, node)
  if lit[node] and node != source {
    if network.links.first_where(link => link.1 == node and lit.get(link.0) == true) is some(link) {
      settled_is_reached(network, lit, source, link.0)
      paths.follows_link(network.links, source, link)
    }
  }
}
