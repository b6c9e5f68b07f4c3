// Chooses the order in which a sweep visits its sources. Any order gives the same answers, but a
// move costs as much as the two sources' targets differ, so a poor one costs as much as the edges.
//
// The mentions of vertices are laid out along a line, so that the distance between two of them is
// at least what it costs to move from one to the other. A vertex can be at many places on that
// line. Vertices are sorted by which stretches of it they're in, from long stretches to short ones.
import ../../sumgraph { Graph }
import ../expression/postfix { concatenate }

// `reach` is how many mentions this one has an edge to.
data Mention { vertex: Int, reach: Int, place: Int }

// The positions in `vertices`, which has to have all of the graphs'.
pub fn visiting_order<V: Key + Copy + Owned>(
  graphs: [read Graph<V>],
  vertices: Set<V>,
) -> List<Int> {
  claim result.all_distinct(x => x) and is_permutation(result, range_list(0, vertices.size))
  claim every x: Int { result.has(x) == (0 <= x < vertices.size) }

  ranks = rank_vertices(lay_out(graphs, vertices), vertices.size)
  var order = List.filled_by(vertices.size, vertex => vertex)
  order.sort_by_int(vertex => ranks[vertex])
  order
}

// Each stretch moves its vertices to the back, and keeps their order. So as in a radix sort, the
// stretches that come last matter most, and those are the longest.
fn rank_vertices(take mentions: List<Mention>, count: Size) -> List<Int> {
  var ranks = List.filled(count, 0), last_rank = 0, length = 1
  while not mentions.is_empty() {
    for stretch in mentions.chunks_by(mention => mention.place / length) {
      var members = stretch.map(mention => mention.vertex)
      members.sort_by_int(vertex => ranks[vertex])
      for vertex in members {
        last_rank += 1
        ranks[vertex] = last_rank
      }
    }

    // A mention that reaches less than a stretch's length costs too little to keep vertices apart.
    length *= 2
    mentions.retain(mention => mention.reach >= length)
  }

  ranks
}

// The mentions that have an edge to something. Of two neighbors on the line, one reaches all that
// the other does, so the distance between them is the difference in their reach.
fn lay_out<V: Key + Copy + Owned>(graphs: [read Graph<V>], vertices: Set<V>) -> List<Mention> {
  var mentions = List<Mention>(), reach = 0, place = 0
  for graph in graphs {
    for shift in shifts_through(graph, vertices) {
      reach += shift.change
      place += shift.change.abs()
      if reach > 0 {
        mentions.push(Mention { vertex: shift.vertex, reach, place })
      }
    }
  }

  mentions
}

// A mention, and how much further it reaches than the one before it.
data Shift { vertex: Int, change: Int }

// The mentions from left to right, but with the larger operand of each sum first. That leaves a
// deep expression's small parts for the way back out, and keeps the line's length to n log n.
fn shifts_through<V: Key + Copy + Owned>(graph: Graph<V>, vertices: Set<V>) -> Deque<Shift> {
  graph.fold<Deque<Shift>>((take node) => match take node {
    :vertex(vertex) => Deque.of([
      Shift {
        vertex: vertices.position(vertex) else panic("every vertex has a number"),
        change: 0,
      },
    ])
    :overlay(left, right) => if left.size >= right.size {
      concatenate(left, right)
    } else {
      concatenate(right, left)
    }
    :connect(left, right) => connect_shifts(left, right)
  }) else Deque()
}

fn connect_shifts(take left: Deque<Shift>, take right: Deque<Shift>) -> Deque<Shift> {
  left[0].change += right.size
  right[0].change -= right.size
  concatenate(left, right)
}
