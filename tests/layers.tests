// Builds deep expressions a layer at a time.
import sumgraph { Graph }

// A layer puts a part on one side of the expression so far.
pub data Layer { is_product: Bool, is_on_left: Bool }

pub fn Layer.add(self, take part: Graph<Int>, take graph: Graph<Int>) -> Graph<Int> {
  (left, right) = if @is_on_left { (part, graph) } else { (graph, part) }
  if @is_product { left.connect(right) } else { left.overlay(right) }
}
