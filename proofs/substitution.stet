// What substituting does to a tree, and so to its vertices and edges.

part of sumgraph

spec fn substituted<V, W: Key + Copy + Owned>(
  tree: Tree<V>,
  graph_for: pure fn(V) -> Graph<W>,
) -> Tree<W> {
  match tree {
    :empty => :empty
    :vertex(vertex) => graph_for(vertex).tree
    :join(operator, left, right) =>
      substituted(left, graph_for).joined(operator, substituted(right, graph_for))
  }
}

proof fn substituted_vertices<V: Equal, W: Key + Copy + Owned>(
  tree: Tree<V>,
  graph_for: pure fn(V) -> Graph<W>,
  x: W,
) {
  claim substituted(tree, graph_for).is_vertex(x)
    == any a: V { tree.is_vertex(a) and graph_for(a).is_vertex(x) }

  if tree is :vertex(vertex) { prove tree.is_vertex(vertex) }
  if tree is :join(_, left, right) {
    substituted_vertices(left, graph_for, x)
    substituted_vertices(right, graph_for, x)
  }
}

proof fn substituted_edges<V: Equal, W: Key + Copy + Owned>(
  tree: Tree<V>,
  graph_for: pure fn(V) -> Graph<W>,
  x: W,
  y: W,
) {
  claim substituted(tree, graph_for).is_edge(x, y) == is_substituted_edge(tree, graph_for, x, y)

  if tree is :join(_, left, right) {
    substituted_edges(left, graph_for, x, y)
    substituted_edges(right, graph_for, x, y)
    substituted_vertices(left, graph_for, x)
    substituted_vertices(right, graph_for, y)
  }
}

// The prover applies these two by itself, to each edit that's made by substituting.
proof fn size_after_small_parts<V: Equal, W: Key + Copy + Owned>(
  tree: Tree<V>,
  graph_for: pure fn(V) -> Graph<W>,
) {
  about substituted_size(tree, graph_for)

  claim if every a: V { not tree.is_vertex(a) or graph_for(a).tree.size() == 1 } {
    substituted_size(tree, graph_for) == tree.size()
  }

  claim if every a: V { graph_for(a).tree.size() <= 1 } {
    substituted_size(tree, graph_for) <= tree.size()
  }

  if tree is :vertex(vertex) { prove tree.is_vertex(vertex) }
  if tree is :join(_, left, right) {
    size_after_small_parts(left, graph_for)
    size_after_small_parts(right, graph_for)
  }
}

proof fn size_after_replacing<V: Equal, W: Key + Copy + Owned>(
  tree: Tree<V>,
  graph_for: pure fn(V) -> Graph<W>,
  x: V,
) {
  about substituted_size(tree, graph_for), tree.mentions_of(x)

  claim if every a: V { a == x or graph_for(a).tree.size() == 1 } {
    substituted_size(tree, graph_for)
      == tree.size() + tree.mentions_of(x) * (graph_for(x).tree.size() - 1)
  }

  claim if graph_for(x).tree.size() == 0 and every a: V { graph_for(a).size() <= 1 } {
    substituted_size(tree, graph_for) <= tree.size() - tree.mentions_of(x)
  }

  if tree is :join(_, left, right) {
    size_after_replacing(left, graph_for, x)
    size_after_replacing(right, graph_for, x)
  }
}
