// A graph's components are the smallest groups of its summands that share no vertex with each
// other.

part of sumgraph

// In the order of first mention. Each has its summands in the order that they were written.
fn Graph.components(self) -> List<Graph<V>> {
  claim @is_sum_of(result)

  var components = List<Graph<V>>()
  summands = @summands().into_list()
  numbers = number_components(summands)
  spec all = summands
  for at, summand in take summands {
    invariant components.sum(each => each.tree.size()) == all[..at].sum(each => each.tree.size())
    invariant every x: V {
      (any each in components { each.is_vertex(x) }) == any each in all[..at] { each.is_vertex(x) }
    }

    invariant every x: V {
      every y: V {
        (any each in components { each.is_edge(x, y) })
          == any each in all[..at] { each.is_edge(x, y) }
      }
    }

    number = numbers[at]
    if number == components.size {
      components.push(summand)
    } else {
      components[number] = replace(edit components[number], Graph.empty()).overlay(summand)
    }
  }

  components
}

// Gives graphs the same number if shared vertices link them. Each new number is the next from 0 up.
fn number_components<V: Key + Copy + Owned>(graphs: [Graph<V>]) -> List<Int> {
  var first_with = Map<V, Size>(), linked = UnionFind.new()
  for at, each in graphs {
    for token in each.tokens {
      if token is :vertex(vertex) { _ = linked.union(first_with.get_or_insert(vertex, at), at) }
    }
  }

  var numbers = Map<Int, Int>()
  linked.labels(graphs.size).map(root => numbers.get_or_insert(root, numbers.size))
}
