# Reviews

## 2027-01-09, at 929b0ca
I found two bugs. In both, the vertices and edges are right, but a dense graph turns into a list of its edges, which rule 7 in NOTES.md forbids. I found no wrong answer and no panic.

Tried, from optimized callers that aren't committed:
- 150,000 random graphs, each edited or simplified and then staged and scheduled, against a separate model. They had cycles, ties, bookings that clash, and times that were 0, negative or near the largest Int. All agreed.
- README.md's three examples from an importing project, odd texts and records as vertices, the empty graph, and a million tasks that are all booked (about a second).
- The time and size of queries, edits and filters on 30 shapes, of some 50 runs of edits and filters, and of `simplified` on some 20 more shapes.

Below, `a..b` is the list of the numbers from a up to b, without b.

### Bug 1: exceptions made while a plan is being built list all its edges, and take minutes
Each task comes after all the earlier ones, except the one just before it:

```stet
var graph = Graph<Int>.empty()
for i in 0..1000 {
  graph = graph.connect(Graph<Int>.vertex(i))
  if i >= 1 { graph = graph.remove_edge(i - 1, i) }
}
```

- **Right:** a compact graph in a few seconds. That's 1,000 entries and 999 exceptions, for which README.md says to expect up to about 95,000 entries. Making the same removals from the finished clique gives an `==` graph of 38,360 entries, in 1 s.
- **It gave:** 498,504 entries for 498,501 edges, in about 75 s. Twice the tasks take four times the entries and eight times as long.

It's the same with wider steps. Connect 100 phases of 20 tasks, and after adding phase `i`, remove the edges from `20 * (i - 1) + j` to `20 * i + j` for `j` in `0..10`. That gave 1,001,037 entries in about 3 minutes, against 80,770 in 2 s if the removals come last.

With 500 tasks in the loop above, `reverse_edge` gave 125,741 entries for 124,750 edges, `replace_edge` with a new vertex 249,504 for 249,500, and a `filter_edges` of that one edge 84,060 for 124,251.

### Bug 2: one filter with a simple pattern lists the edges
Tasks are in ten teams, and edges within a team are dropped: `filter_edges((a, b) => a % 10 != b % 10)`.

- **Right:** a compact graph. Rule 7 only excuses a filter with no pattern. The last column is the size of a graph that's `==` to the result.
- **It gave** about an entry for each edge:

| Graph | Its size | Edges kept | Size after | An equal graph |
|-|-|-|-|-|
| `path(0..1000).connect(path(1000..2000))` | 3,996 | 901,998 | 903,997 | 13,996, by the same filter on the overlay of the two paths and their biclique |
| `clique(0..2000)` | 2,000 | 1,800,000 | 1,567,062 | 90,144, by halving the list again and again, with a biclique for each team between the halves |
| `clique(0..4000)` | 4,000 | 7,200,000 | 6,266,823 | 200,288, likewise |

The clique of 2,000 gives 93,619 entries with five teams, and 619,682 with seven. `simplified` doesn't rescue the ten teams: it took over two minutes, and left 830,544.

### For the owner to decide
These are gaps that README.md names or allows, and that could hurt a user.
- **Must a run of filters be as compact as one filter?** From the biclique of `0..1000` before `1000..2000`, drop the edges from each of `0..500` to the odd targets. One filter gives 3,500 entries. A filter for each source gives 262,218, for 750,000 edges.
- **Must a filter stay compact whatever order the vertices were written in?** On that biclique, keeping `a + 1000 < b` gives 17,170 entries, or 252,000 if the two lists were shuffled. The package's own edits can spoil the order too. That filter and then `a % 7 != b % 7` give 39,703 entries, and the other way round 166,154.
- **May `simplified` take this long?** 40,000 random products over 80 vertices take 32 s, and four times as long for twice as many, as README.md warns. The overlay of 600 copies of a clique of 1,000, each without one vertex, takes about 50 s.

## 2027-01-09, at ec19555
A second review, of what the first left out. I found two more bugs, one of size and one of time, and no wrong answer or panic. The code hasn't changed, so the two above are still open.

Tried, from optimized importing projects that aren't committed:
- Queries, edits and schedules on 12 types of vertex, including variants, optionals, lists and the extreme Ints, and `stet release` of that importer. Graphs inside lists, tuples and Maps compare by their vertices and edges.
- 30,000 expressions that reuse and edit their own parts. A separate model read each printed expression, and agreed on its edges, its size, the order of its vertices and its simplified form.
- The time and size of some 80 shapes and runs: plans nested in plans, unrelated graphs overlaid, hubs, grids, edits that undo each other, edits between calls of `simplified`, and graphs grown in a field or a closure.

### Bug 3: putting a plan inside another doubles its size at each level
Each level is a setup task, then the plan so far, then a cleanup task:

```stet
var plan = Graph<Int>.vertex(0)
for i in 1..=23 {
  plan = Graph<Int>.path([2 * i - 1, -1, 2 * i]).replace_vertex(-1, plan)
}
```

- **Right:** a few hundred entries, at once. The graph has 47 vertices and 1,058 edges, so even a list of its edges is 2,116 entries. The same replacements made from the outermost level inward give an `==` graph of 322. Rule 8 says that an edit to vertices keeps a graph compact. Each step is within rule 9's three copies, but no owner would want what they add up to.
- **It gave:** 25,165,822 entries. `schedule` then took 18 s and `==` 11 s. `simplified` took 87 s and saved nothing. The run needed 5.5 GB, and each further level doubles the size.

| Each level | Levels | Vertices | Edges | Entries |
|-|-|-|-|-|
| As above | 10 | 21 | 200 | 3,070 |
| As above | 20 | 41 | 800 | 3,145,726 |
| `Graph<Int>.edge(2 * i - 1, 2 * i).replace_edge(2 * i - 1, 2 * i, plan)` | 20 | 41 | 800 | 5,242,876 |
| `replace_vertex`, with two listed edges into -1 and one out | 10 | 31 | 435 | 147,621 |
| `replace_vertex`, with two in and two out, which stays compact | 30 | 121 | 7,080 | 1,891 |

### Bug 4: `simplified` takes minutes on two unrelated graphs that each take seconds

```stet
dense = Graph.clique(0..1000).filter_edges((a, b) => a * b % 101 != 7)
long = Graph.path(10_000..510_000)
dense.overlay(long).simplified()
```

- **Right:** about 7 s. The two share no vertex. `dense.simplified()` takes 3.8 s and `long.simplified()` 3.3 s, and their overlay is an `==` graph of 1,101,217 entries. README.md gives 15 to 40 s for up to a million random edges, which is nearly twice this size.
- **It took** 178 s, to give 1,100,861 entries.

It's the same with README.md's own biclique that lacks 1,000 scattered edges (`b != 1000 + 37 * a % 1000`), where it suggests `simplified`. That takes 1 s alone, and 81 s beside the path. A list of random edges among 700 vertices takes 7.5 s alone, and about two minutes beside the path.

### For the owner to decide
These are gaps that README.md names, and that could hurt a user.
- **May counting and comparing take as long as the edges on a grid?** Put a million tasks in 1,000 rows and 1,000 columns, and overlay a clique for each row and each column, as when tasks are in order both within a job and on a machine. That's two million entries for a billion edges. `edge_count` takes about 17 s, and `==` about 40 s even with the same expression on both sides. `schedule` takes about 1 s.
- **May a long run of single edits be this slow?** 3,000 scattered calls of `remove_edge` on the thousand-by-thousand biclique take 16 s. Removing one edge from each source, and after each replacing that source with a path of five, takes about a minute.
