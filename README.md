# sumgraph
This package is for directed graphs that have too many edges to list, such as plans in which whole groups of tasks precede other groups. You write a graph as an expression, and can then query it, edit it and schedule it without listing its edges. "Each of these thousand tasks precedes each of those thousand" takes 2,000 entries and not a million.

Add it to your project with `stet add PATH/TO/THIS/FOLDER me/sumgraph`. It needs no permissions.

## Building a graph and scheduling it
Two operations make larger graphs from smaller ones:
- The sum, `a.overlay(b)`, has the vertices and edges of both. It prints as `a + b`.
- The product, `a.connect(b)`, also has an edge from each vertex of `a` to each vertex of `b`. It prints as `a * b`.

To schedule a graph, read each edge as "this task precedes that one", and say how long each task takes.

```stet
import me/sumgraph { BadBooking, Graph }

fn main() {
  prepare = Graph<Text>.of_vertices(["wash", "chop"])
  dinner = prepare.connect(Graph<Text>.edge("cook", "eat")).overlay(Graph<Text>.vertex("nap"))
  Console.print("{dinner}")  // (wash + chop) * cook * eat + nap
  Console.print("{dinner.has_edge("chop", "eat")}")  // true
  Console.print("{dinner.stages()}")  // [["wash", "chop", "nap"], ["cook"], ["eat"]]

  minutes =
    Map<Text, Int>.of_pairs([("wash", 2), ("chop", 5), ("cook", 30), ("eat", 20), ("nap", 10)])

  plan = dinner.schedule(task => minutes[task])
  wash = plan.starts["wash"]
  Console.print("{plan.length}")  // 55
  Console.print("{plan.critical_chain}")  // ["chop", "cook", "eat"]
  Console.print("start washing from {wash.earliest} to {wash.latest}")  // start washing from 0 to 3

  // A booking fixes when one task starts.
  bookings = Map<Text, Int>.of_pairs([("eat", 60)])
  late = dinner.schedule_with_bookings(task => minutes[task], bookings) catch BadBooking(bad) {
    Console.print("{bad}")
    return
  }

  Console.print("{late.length}")  // 80
}
```

A vertex can be of any type that can key a Map, such as a number, a text, a tuple or a record. demo/main.stet is a longer example, which `stet build demo/main.stet -o tmp/demo && tmp/demo` builds and runs.

## The calls
Graphs are values, so each edit returns a new one. A graph's `size()` is its number of entries, which is how many times its expression mentions a vertex.

| To | Call |
|-|-|
| Make a graph | `Graph.empty`, `vertex`, `edge`, `of_vertices`, `of_edges`, `path`, `clique`, `biclique` |
| Combine two | `overlay`, `connect` |
| Ask about vertices | `is_empty`, `has_vertex`, `vertices`, `successors`, `predecessors` |
| Ask about edges | `has_edge`, `edge_count`, `each_edge`, `edges` |
| Follow routes | `descendants`, `ancestors`, `shortest_route` |
| Put tasks in order | `stages`, `schedule`, `schedule_with_bookings` |
| Compare, however they were written | `==`, `is_subgraph_of` |
| Substitute | `substitute`, `map`, `replace_vertex`, `replace_edge` |
| Merge | `merge_vertices`, `contract_edge` |
| Filter | `filter_vertices`, `remove_vertex`, `filter_edges`, `remove_edge` |
| Reverse | `reversed`, `reverse_edge` |
| Shorten the expression | `simplified` |
| Read the expression | `size`, `fold`, `"{graph}"` |

**A route** follows one or more edges forward, in any graph, so a vertex only has a route to itself if it's on a cycle. `descendants` gives all that a vertex has a route to, and `ancestors` all that have a route to it. `shortest_route` gives one with the fewest edges, including both ends, or none.

**The first stage** has the vertices with no predecessors, and each other vertex is in the stage just after its latest predecessor's. A stage is in the order of first mention.

**A schedule** begins at 0, and runs any number of tasks at once. Durations come from a pure closure, and may be 0. Its `length` is the earliest that all tasks can have finished, waiting included. Each task has an `earliest` start, and a `latest` that neither makes the plan longer nor delays a booked task. The `critical_chain` is tasks that each have an edge to the next. It begins at 0 or with a booked task, and its durations fill the time from then to the plan's end.

**A booking** is both the earliest and the latest start of its task, and only applies to that one call.

These are the ways that a plan can be refused. Where routes, chains, cycles or reasons tie, you get any one.

| Failure | When it happens |
|-|-|
| `Cycle` | You asked for stages or a schedule, and the graph has a cycle. It lists the distinct `vertices` of a shortest cycle through the first of them. |
| `NegativeDuration` | The `task` that it names has a negative duration. |
| `TooLong` | The length wouldn't fit in an Int. |
| `BadBooking` | The `task` can't be booked. Its `reason` is `:unknown_task`, `:negative_time`, or `:too_early` if its predecessors can't all have finished by that time. They may finish at that very time. |

**`simplified`** factors out shared neighbors (`a * x + a * y` becomes `a * (x + y)`), even if only some are shared. It also drops repeats from a sum, and nests products (`a * (b + c) + b * c` becomes `a * b * c`).

## What's proved, and what's only tested
The proofs are for graphs of Int, and for Text only in the demo's own calls, which make no bookings. They say what a call gives if it returns, and take it that your closures don't panic. These are proved:
- Making, combining and editing graphs gives exactly the vertices and edges that you asked for, even when an edit compacts the graph.
- `==` is true exactly when two graphs have the same vertices and edges, and `is_subgraph_of` exactly when the second has all of the first's.
- Connecting distributes over overlaying on both sides. The algebra's other laws are in proved.stet.
- `has_edge`, `has_vertex`, `vertices`, `successors`, `predecessors` and `edge_count` give the right answers. `has_edge` always ends, never panics, and doesn't call `edges` or `each_edge`.
- `edges` and `each_edge` give each edge once and nothing else, unless your closure fails.
- Routes are as described above, and you're told that there's none only if there's none.
- `stages` has each vertex once, in the right stage, and no stage is empty. It's refused exactly when the graph has a cycle.
- A schedule has each task once, between 0 and its length. None starts before its predecessors are done, whether all start at their earliest or all at their latest, and each booked task starts exactly at its time.
- No other task could start before its earliest or after its latest. The critical chain is as described, so the plan can't be shorter.
- A plan with a cycle or a negative duration is never scheduled, and the reason for a refusal is always true.
- Whenever `schedule` gives a schedule, `schedule_with_bookings` gives the very same one with no bookings.
- `simplified` returns a smaller expression, or the very one that it was given.
- One edit changes the size as the first table under Limits says.

Two things are checked on every call, which would panic and not give a wrong answer. One is that `simplified` keeps the graph, by the proved `==`. The other is that the vertex blamed for a cycle is on one, by the proved `shortest_route`.

These are only tested:
- Other types of vertex behave as Ints do.
- Calls other than `has_edge` end without a panic, which includes passing those two checks. They don't overflow the stack on expressions nested 200,000 deep.
- Time and memory follow the size, so an edge test never expands the graph. The scripts in test/ run graphs of up to ten billion edges under limits on both.
- A dense graph stays compact through a run of edits or filters. The proved limits are for one edit, and would let a run list every edge.
- Compacting and `simplified` do find smaller expressions.
- `fold`, printing, the order of `vertices` and of a stage, and the one line that hands an edge to `each_edge`'s closure are right. A schedule keeps choosing the same one of several critical chains.

## Limits
### Size after one edit
A vertex's degree is its number of successors plus its number of predecessors, and is at most twice the size. No limit is proved for `filter_edges`.

| After | The size is |
|-|-|
| `map`, `merge_vertices`, `reversed` | the same |
| `filter_vertices`, `remove_vertex` | no larger |
| `substitute` | what it is with a copy of a vertex's graph for each mention of it, so simplify a list of edges first |
| `replace_vertex` | no larger than `substitute` would make it. It grows by at most the vertex's degree, plus the new graph's size, plus the lesser of twice that size and three times its number of vertices |
| `remove_edge`, `contract_edge` | at most four times what it was |
| `reverse_edge` | at most four times what it was, plus 2 |
| `replace_edge` | at most what `remove_edge` gives, plus 2, plus the new graph's size and its number of vertices. So it's at most four times what it was, plus 2, plus twice the new graph's size |

So nest plans with `replace_vertex` or `replace_edge`, where a level adds to the size and never multiplies it. Wrapping a task in a setup and a cleanup 23 times gives about 500 entries, and 1,000 times about 65,000, for two million edges. A plan that you put in two places at each level is still copied twice at each.

### Size after many exceptions
Edits to edges keep a dense graph compact by themselves, though `simplified` may shorten it further. After k scattered exceptions, expect the size to have grown by up to about 3√k times what you began with, or 4√k for a run of filters that each reject a few. The first few cost the most, and it's much less if they follow a pattern or there are hundreds. That goes for cliques and nested products too. Count an edge once for each time that the expression makes it. If you make exceptions while you build, count all that you've added as what you began with.

Below, "the biclique" is a thousand tasks before another thousand, which begins with 2,000 entries.

| The biclique without | Entries, by `remove_edge` | By one `filter_edges` |
|-|-|-|
| One edge | 3,700 | 4,000 |
| The 1,000 edges into one vertex, or out of one | under 6,000 | 2,000 |
| An edge from each source, in order or scattered | under 35,000 | 20,000 |
| 10,000 scattered edges | | 68,000 |

| If you | Expect | For example |
|-|-|-|
| Make exceptions while you build | The same limit as afterward | 1,000 tasks with one exception after each stay under 17,000 entries, and 100 phases of 20 with ten after each stay under 50,000. |
| Filter by the written order | A compact graph, however many edges you reject | Cutting a clique of 2,000 in two gives 15,000. |
| Filter by which group each end is in | Growth by at most the number of groups times log₂ of the size, and usually half that, however they're mixed. That only saves if there are far more vertices than groups | Dropping the edges within ten teams gives 11,000 for a product of two paths of 1,000, and 96,000 for a clique of 2,000. 100 groups with random rules leave 300,000 for that clique's million kept edges. |
| Leave many sources with the same targets, or the reverse | About its length for each distinct list of neighbors | Dropping the edges from 500 of the biclique's sources to its odd targets gives 3,500 by one filter, and under 9,000 by one for each source. 50 random lists can reach 50,000. |
| Filter by another order, or one that earlier edits changed | Possibly a long expression | Keeping the edges of a clique of 1,400 that agree with a shuffled order lists half a million, which compacting brings down to 55,000. |
| Filter with no pattern | Up to about an entry for each kept edge | |

Compacting waits until edits have made the whole graph up to half as large again, so sizes go up and down. Beside a million unrelated entries, a small dense graph can reach half a million first. It leaves alone a connected graph that has at most four entries for each vertex. The edit that compacts takes several times as long as the others, and may rewrite any of the expression, which changes the order of `vertices`.

`simplified` can end far from the smallest expression. It leaves `a * a * a` as it is, and a clique whose vertices have been merged.

### Time and memory
Building a graph a piece at a time is cheap, and there's no limit on nesting. Most other calls read the whole expression once or a few times, even `has_edge` or a short route. So use `each_edge` or `descendants`, and don't ask about each vertex or pair in turn.

**Comparing and counting** by `==`, `is_subgraph_of` and `edge_count` take memory that follows the size. If the same vertices are in many large products in unrelated orders, the time can approach the size times the number of vertices.

**Routes, stages and schedules** take memory that follows the size, and at worst the size times its logarithm in time. A schedule asks for each duration once. With bookings it takes about half as long again and a sixth more memory, plus a little for each booking.

**`each_edge`, `edges` and `filter_edges`** visit every edge. A filter may ask about one several times, and for each product that makes it.

| Call | On | Takes |
|-|-|-|
| Comparing, counting | Ten billion edges, however nested | under a second |
| | Two cliques of the same 200,000 vertices, one shuffled | 3 to 8 s |
| | A million tasks in row and column cliques | about 20 s to count, and up to a minute to compare |
| Routes, stages, schedules | A million entries for 4.9 billion edges | 0.1 to 0.3 s, and about 200 MB |
| | Twenty million such entries | up to 8 s, and under 4 GB |
| | Five million random edges | up to 10 s |
| `filter_edges` | A dense graph of a million edges | up to half a second, or a second if it keeps most with no pattern |
| | A million entries | a few seconds |
| Edits to single edges | The biclique | a few seconds for 1,000, and about 15 s for 5,000 |
| | One after each call of `connect` | about 5 s for 1,000, and a minute for 3,000 |
| `simplified` | A million listed edges that make one product | about a second |
| | Half a million to a million random edges | 15 to 40 s |
| | 600 cliques of nearly the same 1,000 vertices | one or two minutes |
| | 40,000 small products over 80 vertices | half a minute, which grows with the square of their number |
| | Graphs that share no vertex | about as long as each alone, added up |
| | A filtered clique of 1,000 beside a path of 500,000 | about 5 s, or 20 s if they share a vertex |
