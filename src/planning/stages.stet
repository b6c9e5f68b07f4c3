// Putting a graph's vertices in order, as tasks that each wait for their predecessors.

part of sumgraph

// The first stage has the vertices with no predecessors, and each other vertex is in the stage just
// after its latest predecessor's. A stage is in the order of first mention.
pub fn Graph.stages(self) -> List<List<V>> fails Cycle<V> {
  claim fails == @has_cycle()
  claim if fails Cycle { vertices: cycle } { @is_shortest_cycle(cycle) }

  // Each vertex is there once.
  claim if succeeds {
    every x: V {
      @is_vertex(x) == any stage in result { stage.has(x) }
    }
  }

  claim if succeeds {
    every i, stage in result {
      stage.all_distinct(x => x) and every j in 0..i {
        every x in stage { not result[j].has(x) }
      }
    }
  }

  // It's after all its predecessors, and just after one of them.
  claim if succeeds {
    every i, stage in result {
      every j, other in result {
        every x in stage {
          every y in other {
            if @is_edge(x, y) { i < j }
          }
        }
      }
    }
  }

  claim if succeeds {
    every i in 1..result.size {
      every y in result[i] {
        any x in result[i - 1] { @is_edge(x, y) }
      }
    }
  }

  // With the claim above, this says that no stage is empty.
  claim if succeeds and result.last() is some(stage) { not stage.is_empty() }

  vertices = @vertices()

  // A vertex has a stage before it for each other vertex of the longest chain that ends at it.
  chains = @longest_chains(vertices, List.filled(vertices.size, 1), Map(), :incoming)
  depths = chains.lengths.map(length => Int(length))
  var stages = List.filled(depths.max() else 0, List<V>())
  for number, depth in depths {
    invariant stages.size == (depths.max() else 0)
    invariant every i, stage in stages {
      stage.all_distinct(x => x) and every x: V {
        stage.has(x) == (vertices.position(x) is some(at) and at < number and depths[at] == i + 1)
      }
    }

    stages[depth - 1].push(vertices.key_at(number))
  }

  prove every number, depth in depths { stages[depth - 1].has(vertices.key_at(number)) }
  prove every number, depth in depths {
    if depth > 1 {
      chains.next[number] is some(previous)
        and depths[previous] == depth - 1
        and stages[depth - 2].has(vertices.key_at(previous))
        and @is_edge(vertices.key_at(previous), vertices.key_at(number))
    }
  }

  stages
}
