// Filtering edges by regrouping: taking out some vertices that cover the rejected edges, and
// writing their other edges again. Vertices go by their positions in `vertices`, as they do in a
// sweep.

part of sumgraph

// Returns none if the size would be over the limit, and finds that out without building it all.
fn Graph.regrouped(
  self,
  cover: Set<Int>,
  vertices: Set<V>,
  keep: pure fn(V, V) -> Bool,
  limit: Int,
) -> Graph<V>? {
  claim if result is some(graph) and @is_covered(cover, vertices, keep) {
    graph.is_filtered(self, keep)
  }

  kept = try @kept_around(cover, vertices, keep, limit)
  taken_out = Set<V>.of(cover.map(at => copy vertices.key_at(at)))
  prove every x in 0..vertices.size { taken_out.has(vertices.key_at(x)) == cover.has(x) }

  // The proof is made again for each caller's closure, and without these it's only sometimes found.
  prove every x in vertices {
    every y in vertices {
      if (taken_out.has(x) or taken_out.has(y)) and @is_edge(x, y) and keep(x, y) {
        kept.is_edge(x, y)
      }
    }
  }

  prove if @is_covered(cover, vertices, keep) {
    every x in vertices {
      every y in vertices {
        taken_out.has(x) or taken_out.has(y) or not @is_edge(x, y) or keep(x, y)
      }
    }
  }

  @with_rewritten(taken_out, [kept], limit)
}

// The covering vertices, and the edges that they keep.
fn Graph.kept_around(
  self,
  cover: Set<Int>,
  vertices: Set<V>,
  keep: pure fn(V, V) -> Bool,
  limit: Int,
) -> Graph<V>? {
  claim if result is some(kept) {
    every x: V {
      if kept.is_vertex(x) { vertices.has(x) }
    }
  }

  claim if result is some(kept) {
    every x: V {
      every y: V {
        if kept.is_edge(x, y) { @is_edge(x, y) and keep(x, y) }
      }
    }
  }

  claim if result is some(kept) {
    every x in 0..vertices.size {
      if cover.has(x) { kept.is_vertex(vertices.key_at(x)) }
    }
  }

  claim if result is some(kept) {
    every x in 0..vertices.size {
      every y in 0..vertices.size {
        if (cover.has(x) or cover.has(y))
            and @is_edge(vertices.key_at(x), vertices.key_at(y))
            and keep(vertices.key_at(x), vertices.key_at(y)) {
          kept.is_edge(vertices.key_at(x), vertices.key_at(y))
        }
      }
    }
  }

  Graph<V>.of_groups(try @group_kept(vertices, cover, keep, limit), vertices)
}

// `vertices` are this graph's, and the cover has an end of every rejected edge.
spec fn Graph.is_covered(
  self,
  cover: Set<Int>,
  vertices: Set<V>,
  keep: pure fn(V, V) -> Bool,
) -> Bool {
  @is_numbered_by(vertices) and every x in 0..vertices.size {
    every y in 0..vertices.size {
      cover.has(x)
        or cover.has(y)
        or not @is_edge(vertices.key_at(x), vertices.key_at(y))
        or keep(vertices.key_at(x), vertices.key_at(y))
    }
  }
}

// Some vertices that include an end of every rejected edge. To keep them few, it takes the end that
// has more rejected edges.
fn Graph.cover_rejected(self, vertices: Set<V>, keep: pure fn(V, V) -> Bool) -> Set<Int> {
  claim every x in result { 0 <= x < vertices.size }
  claim every x in 0..vertices.size {
    every y in 0..vertices.size {
      result.has(x)
        or result.has(y)
        or not @is_edge(vertices.key_at(x), vertices.key_at(y))
        or keep(vertices.key_at(x), vertices.key_at(y))
    }
  }

  var cursor = @sweep(vertices), rejections = List.filled(vertices.size, 0), cover = Set<Int>()
  order = visiting_order([self], vertices)
  for from in order {
    invariant cursor.is_settled() and @is_swept_by(cursor, vertices)

    cursor.move_to(from)
    for to in cursor.targets {
      if not keep(vertices.key_at(from), vertices.key_at(to)) {
        rejections[from] += 1
        rejections[to] += 1
      }
    }
  }

  for at, from in order {
    invariant cursor.is_settled() and @is_swept_by(cursor, vertices)
    invariant every x in order[..at] {
      every y in 0..vertices.size {
        cover.has(x)
          or cover.has(y)
          or not cursor.network.has_path(x, y)
          or keep(vertices.key_at(x), vertices.key_at(y))
      }
    }

    cursor.move_to(from)
    cover_source(edit cover, from, cursor.targets, rejections, vertices, keep)
  }

  cover
}

// Adds an end of each of one source's rejected edges to the cover, unless it has one already.
fn cover_source<V: Key + Copy + Owned>(
  edit cover: Set<Int>,
  from: Int,
  targets: Set<Int>,
  rejections: [Int],
  vertices: Set<V>,
  keep: pure fn(V, V) -> Bool,
) {
  require 0 <= from < vertices.size

  claim every x in old cover { cover.has(x) }
  claim every x in cover { (old cover).has(x) or 0 <= x < vertices.size }
  claim every y in 0..vertices.size {
    cover.has(from)
      or cover.has(y)
      or not targets.has(y)
      or keep(vertices.key_at(from), vertices.key_at(y))
  }

  for to in targets {
    invariant every x in old cover { cover.has(x) }
    invariant every y in 0..vertices.size {
      _rest.has(y)
        or cover.has(from)
        or cover.has(y)
        or not targets.has(y)
        or keep(vertices.key_at(from), vertices.key_at(y))
    }

    if keep(vertices.key_at(from), vertices.key_at(to)) or cover.has(from) or cover.has(to) {
      continue
    }

    cover.add(if rejections[from] >= rejections[to] { from } else { to })
  }
}

// For each list of targets, the sources that have just those. This is a sum of bicliques, as a list
// of `Block`s is. But a filter asks about one edge at a time, and only joins sources whose targets
// are exactly the same, which a Map finds as it goes.
type Groups<V> = Map<List<Int>, List<V>>

// The covering vertices, and the edges that they keep. Sources that are left with the same targets
// go in one group, so that they can share one product. Returns none as soon as the lists have more
// targets in all than the limit.
fn Graph.group_kept(
  self,
  vertices: Set<V>,
  cover: Set<Int>,
  keep: pure fn(V, V) -> Bool,
  limit: Int,
) -> Groups<V>? {
  claim if result is some(found) { @has_only_kept(found, vertices, keep) }
  claim if result is some(found) {
    every x in 0..vertices.size { @is_grouped(x, found, vertices, cover, keep) }
  }

  var groups = Groups<V>(), cursor = @sweep(vertices), listed = 0
  order = visiting_order([self], vertices)
  for at, source in order {
    invariant cursor.is_settled() and @is_swept_by(cursor, vertices)
    invariant @has_only_kept(groups, vertices, keep)
    invariant every x in order[..at] { @is_grouped(x, groups, vertices, cover, keep) }

    cursor.move_to(source)
    from = vertices.key_at(source)
    is_covering = cover.has(source)
    var kept = cursor.targets.filter_map(target => {
      if (is_covering or cover.has(target)) and keep(from, vertices.key_at(target)) {
        target
      } else {
        none
      }
    })

    kept.sort()
    prove every y: Int {
      kept.has(y)
        == (0 <= y < vertices.size
          and (is_covering or cover.has(y))
          and @is_edge(from, vertices.key_at(y))
          and keep(from, vertices.key_at(y)))
    }

    if not groups.has(kept) { listed += kept.size }
    if listed > limit { return none }
    if is_covering or not kept.is_empty() { groups.get_or_insert(kept, []).push(from) }
  }

  groups
}

// A product for each group.
fn Graph.of_groups(groups: Groups<V>, vertices: Set<V>) -> Graph<V> {
  claim every x: V {
    result.is_vertex(x)
      == any targets, sources in groups { sources.has(x) or names(targets, x, vertices) }
  }

  claim every x: V {
    every y: V {
      result.is_edge(x, y)
        == any targets, sources in groups { sources.has(x) and names(targets, y, vertices) }
    }
  }

  var graph = Graph<V>.empty()
  for targets, sources in groups {
    invariant every x: V {
      every y: V {
        graph.is_edge(x, y) == any done, starts in groups {
          not _rest.has(done) and starts.has(x) and names(done, y, vertices)
        }
      }
    }

    ends = targets.map(at => copy vertices.key_at(at))
    prove every x: V { ends.has(x) == names(targets, x, vertices) }
    graph = graph.overlay(Graph<V>.biclique(sources, ends))
  }

  graph
}

spec fn names<V: Key + Copy + Owned>(positions: [Int], x: V, vertices: Set<V>) -> Bool {
  any at in positions { 0 <= at < vertices.size and vertices.key_at(at) == x }
}

spec fn Graph.has_only_kept(
  self,
  groups: Groups<V>,
  vertices: Set<V>,
  keep: pure fn(V, V) -> Bool,
) -> Bool {
  every targets, sources in groups {
    every x in sources {
      vertices.has(x) and every y in targets {
        0 <= y < vertices.size and @is_edge(x, vertices.key_at(y)) and keep(x, vertices.key_at(y))
      }
    }
  }
}

// The groups have this vertex if it's in the cover, and each of its kept edges that has an end
// there.
spec fn Graph.is_grouped(
  self,
  x: Int,
  groups: Groups<V>,
  vertices: Set<V>,
  cover: Set<Int>,
  keep: pure fn(V, V) -> Bool,
) -> Bool {
  if not 0 <= x < vertices.size { return false }
  from = vertices.key_at(x)
  (not cover.has(x) or any _, sources in groups { sources.has(from) })
    and every y in 0..vertices.size {
      if (cover.has(x) or cover.has(y))
          and @is_edge(from, vertices.key_at(y))
          and keep(from, vertices.key_at(y)) {
        any targets, sources in groups { sources.has(from) and targets.has(y) }
      }
    }
}
