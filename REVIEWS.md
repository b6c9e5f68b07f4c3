# Reviews

## 2027-01-09, at 929b0ca
I found two bugs. In both, the vertices and edges are right, but a dense graph turns into a list of its edges, which rule 7 in NOTES.md forbids. I found no wrong answer and no panic.

Tried, from optimized callers that aren't committed:
- 150,000 random graphs, each edited or simplified and then staged and scheduled, against a separate model. They had cycles, ties, bookings that clash, and times that were 0, negative or near the largest Int. All agreed.
- README.md's three examples from an importing project, odd texts and records as vertices, the empty graph, and a million tasks that are all booked (about a second).
- The time and size of queries, edits and filters on 30 shapes, of some 50 runs of edits and filters, and of `simplified` on some 20 more shapes.

Below, `a..b` is the list of the numbers from a up to b, without b.

### Bug 1: exceptions made while a plan is being built list all its edges, and take minutes
Each task comes after all the earlier ones, except the one just before it:

```stet
var graph = Graph<Int>.empty()
for i in 0..1000 {
  graph = graph.connect(Graph<Int>.vertex(i))
  if i >= 1 { graph = graph.remove_edge(i - 1, i) }
}
```

- **Right:** a compact graph in a few seconds. That's 1,000 entries and 999 exceptions, for which README.md says to expect up to about 95,000 entries. Making the same removals from the finished clique gives an `==` graph of 38,360 entries, in 1 s.
- **It gave:** 498,504 entries for 498,501 edges, in about 75 s. Twice the tasks take four times the entries and eight times as long.

It's the same with wider steps. Connect 100 phases of 20 tasks, and after adding phase `i`, remove the edges from `20 * (i - 1) + j` to `20 * i + j` for `j` in `0..10`. That gave 1,001,037 entries in about 3 minutes, against 80,770 in 2 s if the removals come last.

With 500 tasks in the loop above, `reverse_edge` gave 125,741 entries for 124,750 edges, `replace_edge` with a new vertex 249,504 for 249,500, and a `filter_edges` of that one edge 84,060 for 124,251.

### Bug 2: one filter with a simple pattern lists the edges
Tasks are in ten teams, and edges within a team are dropped: `filter_edges((a, b) => a % 10 != b % 10)`.

- **Right:** a compact graph. Rule 7 only excuses a filter with no pattern. The last column is the size of a graph that's `==` to the result.
- **It gave** about an entry for each edge:

| Graph | Its size | Edges kept | Size after | An equal graph |
|-|-|-|-|-|
| `path(0..1000).connect(path(1000..2000))` | 3,996 | 901,998 | 903,997 | 13,996, by the same filter on the overlay of the two paths and their biclique |
| `clique(0..2000)` | 2,000 | 1,800,000 | 1,567,062 | 90,144, by halving the list again and again, with a biclique for each team between the halves |
| `clique(0..4000)` | 4,000 | 7,200,000 | 6,266,823 | 200,288, likewise |

The clique of 2,000 gives 93,619 entries with five teams, and 619,682 with seven. `simplified` doesn't rescue the ten teams: it took over two minutes, and left 830,544.

### For the owner to decide
These are gaps that README.md names or allows, and that could hurt a user.
- **Must a run of filters be as compact as one filter?** From the biclique of `0..1000` before `1000..2000`, drop the edges from each of `0..500` to the odd targets. One filter gives 3,500 entries. A filter for each source gives 262,218, for 750,000 edges.
- **Must a filter stay compact whatever order the vertices were written in?** On that biclique, keeping `a + 1000 < b` gives 17,170 entries, or 252,000 if the two lists were shuffled. The package's own edits can spoil the order too. That filter and then `a % 7 != b % 7` give 39,703 entries, and the other way round 166,154.
- **May `simplified` take this long?** 40,000 random products over 80 vertices take 32 s, and four times as long for twice as many, as README.md warns. The overlay of 600 copies of a clique of 1,000, each without one vertex, takes about 50 s.
