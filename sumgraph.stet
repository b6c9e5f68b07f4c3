// Directed graphs, written as expressions of two operations. `overlay` is the sum, which puts two
// graphs together, and `connect` is the product, which also links everything in the first to
// everything in the second. A graph takes as much memory as its expression, however many edges
// that stands for.

pub module

part src/shapes

// Reading an expression, and taking it apart.
part src/expression/folding, src/expression/summands, src/expression/components
part src/expression/absorbing

// Questions about vertices and edges. Those about all the edges sweep a network, in src/network/.
part src/queries/neighbors, src/queries/all_edges, src/queries/comparing

// Edits, and what keeps their results compact. src/compactness/README.md says which runs when.
part src/edits/vertex_edits, src/edits/edge_edits, src/edits/edge_filter, src/edits/linking
part src/compactness/splitting, src/compactness/regrouping, src/compactness/compacting
part src/compactness/rebuilding, src/compactness/hubs, src/compactness/rewriting

// Shortening an expression, which only happens when the user asks for it.
part src/simplifier/simplifying

// Routes, stages and schedules.
part src/planning/routes, src/planning/cycles, src/planning/longest_chains
part src/planning/stages, src/planning/schedules, src/planning/bookings

// Lemmas, which are never compiled.
part proofs/substitution, proofs/routing, proofs/timing

import graph { UnionFind }
import ./src/compactness/blocks { Block, any_has_edge, merge_blocks }
import ./src/compactness/budget { Budget }
import ./src/compactness/columns { block_per_target }
import ./src/compactness/runs { covers, list_numbers }
import ./src/expression/postfix {
  Operator, Token, Tree, concatenate, operands_after, pop_operand, pop_operands,
}
import ./src/network/network { Network }
import ./src/network/sweep { Sweep }
import ./src/network/sweep_order { visiting_order }
import ./src/planning/chains { Chains, Wait, are_durations, chain_adds_up }
import ./src/planning/circuit { Circuit }
import ./src/planning/search { Search }
import ./src/simplifier/containment
import ./src/simplifier/factoring
import ./src/simplifier/terms { Terms }

pub type Graph<V: Key + Copy + Owned> { tokens: Deque<Token<V>>, tree: ProofOnly<Tree<V>> }
  claim identical(@tokens.items(), @tree.tokens())
  claim @tree is :empty or @tree.has_no_gaps()

// Claims say what a graph holds in terms of these two. Code asks `has_vertex` and `has_edge`.
pub spec fn Graph.is_vertex(self, x: V) -> Bool { @tree.is_vertex(x) }
pub spec fn Graph.is_edge(self, x: V, y: V) -> Bool { @tree.is_edge(x, y) }

// How many times the expression mentions this vertex.
pub spec fn Graph.mentions_of(self, x: V) -> Int { @tree.mentions_of(x) }

pub fn Graph.empty() -> Graph<V> {
  claim result.size() == 0
  claim every x: V { not result.is_vertex(x) }
  claim every x: V {
    every y: V { not result.is_edge(x, y) }
  }

  Graph { tokens: Deque(), tree: proof_only(:empty) }
}

pub fn Graph.vertex(take vertex: V) -> Graph<V> {
  claim result.size() == 1
  claim every x: V { result.is_vertex(x) == (x == vertex) }
  claim every x: V {
    every y: V { not result.is_edge(x, y) }
  }

  Graph { tree: proof_only(:vertex(vertex)), tokens: Deque.of([Token<V>.vertex(vertex)]) }
}

// The sum, which has the vertices and edges of both graphs.
pub fn Graph.overlay(take self, take other: Graph<V>) -> Graph<V> {
  claim result.size() == @size() + other.size()
  claim every x: V { result.is_vertex(x) == (@is_vertex(x) or other.is_vertex(x)) }
  claim every x: V {
    every y: V {
      result.is_edge(x, y) == (@is_edge(x, y) or other.is_edge(x, y))
    }
  }

  @join(:overlay, other)
}

// The product, which is the sum with an edge from each vertex of this graph to each of the other.
pub fn Graph.connect(take self, take other: Graph<V>) -> Graph<V> {
  claim result.size() == @size() + other.size()
  claim every x: V { result.is_vertex(x) == (@is_vertex(x) or other.is_vertex(x)) }
  claim every x: V {
    every y: V {
      result.is_edge(x, y)
        == (@is_edge(x, y) or other.is_edge(x, y) or (@is_vertex(x) and other.is_vertex(y)))
    }
  }

  @join(:connect, other)
}

fn Graph.join(take self, operator: Operator, take other: Graph<V>) -> Graph<V> {
  claim identical(result.tree, @tree.joined(operator, other.tree))
  claim result.size() == @size() + other.size()

  if @is_empty() { return other }
  if other.is_empty() { return self }

  tree: ProofOnly<Tree<V>> = proof_only(:join(operator, @tree, other.tree))
  var tokens = concatenate(@tokens, other.tokens)
  tokens.push_back(:join(operator))
  Graph { tokens, tree }
}

// How many times the expression mentions a vertex. Equal graphs can have different sizes.
pub fn Graph.size(self) -> Size {
  claim result == @tree.size()

  (@tokens.size + 1) / 2
}

pub fn Graph.is_empty(self) -> Bool { @tokens.is_empty() }

pub fn Graph.has_vertex(self, vertex: V) -> Bool {
  claim result == @is_vertex(vertex)

  proof postfix.mentions_its_vertices(@tree, vertex)
  @tokens.any(token => token is :vertex(each) and each == vertex)
}

fn Graph.count_mentions(self, vertex: V) -> Int {
  claim result == @mentions_of(vertex)

  proof postfix.mentions_are_counted(@tree, vertex)
  @tokens.count(token => token is :vertex(each) and each == vertex)
}

// Which ends of an edge a subexpression has.
data Ends { has_from: Bool, has_to: Bool }

// Reads the expression once, so the time depends on its size and not on the number of edges.
pub fn Graph.has_edge(self, from: V, to: V) -> Bool {
  claim result == @is_edge(from, to)
  claim never panics
  claim terminates
  claim never uses Graph.edges
  claim never uses Graph.each_edge

  if @is_empty() { return false }
  proof postfix.reads_back([], @tree)

  var stack = List<Ends>(), is_found = false
  for at, token in @tokens {
    spec trees = operands_after(@tokens.items()[..at])

    invariant stack.size == trees.size
    invariant every i, tree in trees {
      stack[i] == Ends { has_from: tree.is_vertex(from), has_to: tree.is_vertex(to) }
    }

    invariant is_found == any tree in trees { tree.is_edge(from, to) }

    proof postfix.operands_are_ready([], @tree, at)
    match token {
      :vertex(vertex) => stack.push(Ends { has_from: vertex == from, has_to: vertex == to })
      :join(operator) => {
        (left, right) = pop_operands(edit stack)
        if operator == :connect and left.has_from and right.has_to { is_found = true }
        stack.push(Ends {
          has_from: left.has_from or right.has_from,
          has_to: left.has_to or right.has_to,
        })
      }
    }
  }

  is_found
}
