# sumgraph
Directed graphs, written as expressions that overlay and connect smaller ones. A graph takes as much memory as its expression, so "each of these thousand tasks precedes each of those thousand" is 2,000 entries and not a million.

- The sum, `a.overlay(b)`, has the vertices and edges of both. It prints as `a + b`.
- The product, `a.connect(b)`, also has an edge from each vertex of `a` to each vertex of `b`. It prints as `a * b`.

Add it to your project with `stet add PATH/TO/THIS/FOLDER me/sumgraph`. It needs no permissions.

```stet
import me/sumgraph { Graph }

fn main() {
  prepare = Graph<Text>.of_vertices(["wash", "chop"])
  dinner = prepare.connect(Graph<Text>.edge("cook", "eat"))
  Console.print("{dinner}")  // (wash + chop) * cook * eat
  Console.print("{dinner.has_edge("chop", "eat")}")  // true
  Console.print("{dinner.remove_vertex("cook")}")  // (wash + chop) * eat

  listed = Graph.of_edges(dinner.edges())
  Console.print("{listed == dinner}")  // true
  Console.print("{listed.size()} entries, or {listed.simplified().size()}")  // 10 entries, or 4
}
```

A vertex can be of any type that can key a Map, such as a number, a text, a tuple or a record. demo/main.stet is a longer example, which `stet build demo/main.stet -o tmp/demo && tmp/demo` builds and runs.

## Calls
Graphs are values, and each edit returns a new one. A graph's `size()` is how many times its expression mentions a vertex.

| To | Call |
|-|-|
| Make a graph | `Graph.empty`, `vertex`, `edge`, `of_vertices`, `of_edges`, `path`, `clique`, `biclique` |
| Combine two | `overlay`, `connect` |
| Ask about vertices | `is_empty`, `has_vertex`, `vertices`, `successors`, `predecessors` |
| Ask about edges | `has_edge`, `edge_count`, `each_edge`, `edges` |
| Follow routes | `descendants`, `ancestors`, `shortest_route` |
| Put tasks in order | `stages`, `schedule`, `schedule_with_bookings` |
| Compare, however they were written | `==`, `is_subgraph_of` |
| Substitute | `substitute`, `map`, `replace_vertex`, `replace_edge` |
| Merge | `merge_vertices`, `contract_edge` |
| Filter | `filter_vertices`, `remove_vertex`, `filter_edges`, `remove_edge` |
| Reverse | `reversed`, `reverse_edge` |
| Shorten the expression | `simplified` |
| Read the expression | `size`, `fold`, `"{graph}"` |

`simplified` factors out shared neighbors (`a * x + a * y` becomes `a * (x + y)`), even if only some are shared. It also drops repeats from a sum, and nests products (`a * (b + c) + b * c` becomes `a * b * c`). It accepts a rewrite only if the expression gets smaller. The result can be far from the smallest possible. For example, `a * a * a` stays as it is, and so does a clique whose vertices have been merged.

## Routes, stages and schedules
Read an edge as "this task precedes that one". A route follows one or more edges forward.

```stet
import me/sumgraph { Cycle, Graph, NegativeDuration, TooLong }

fn main() {
  dinner = Graph<Text>.of_vertices(["wash", "chop"])
    .connect(Graph<Text>.edge("cook", "eat"))
    .overlay(Graph<Text>.vertex("nap"))

  Console.print("{dinner.descendants("wash").keys()}")  // ["cook", "eat"]
  Console.print("{dinner.shortest_route("wash", "eat") else []}")  // ["wash", "eat"]
  Console.print("{dinner.stages()}")  // [["wash", "chop", "nap"], ["cook"], ["eat"]]

  minutes =
    Map<Text, Int>.of_pairs([("wash", 2), ("chop", 5), ("cook", 30), ("eat", 20), ("nap", 10)])

  plan = dinner.schedule(task => minutes[task]) catch refusal {
    match refusal {
      Cycle(cycle) => Console.print("these wait for each other: {cycle.vertices}")
      NegativeDuration(negative) => Console.print("check how long {negative.task} takes")
      TooLong(_) => Console.print("that would never finish")
    }

    return
  }

  Console.print("{plan.length}")  // 55
  Console.print("{plan.critical_chain}")  // ["chop", "cook", "eat"]
  wash = plan.starts["wash"]
  Console.print("wash can start from {wash.earliest} to {wash.latest}")  // from 0 to 3
}
```

- **`descendants`** gives all that a vertex has a route to, and **`ancestors`** all that have a route to it. A vertex is in its own answer only if it's on a cycle.
- **`shortest_route`** gives a route with the fewest edges, with both its ends, or none. From a vertex to itself, that's a shortest cycle through it.
- **`stages`** begins with the vertices that have no predecessors, and puts each other one just after its latest predecessor. A stage is in the order of first mention.
- **`schedule`** takes a pure closure that gives each task's duration, which may be 0. Time begins at 0, and any number of tasks can run at once. It gives the plan's `length`, each task's `earliest` start and the `latest` that doesn't make the plan longer, and one `critical_chain`, whose tasks each have an edge to the next and add up to the length.

Routes work on any graph. If there's a cycle, `stages` and `schedule` fail with a `Cycle`, which lists the distinct `vertices` of a shortest cycle through the first of them. `schedule` also fails with `NegativeDuration`, which names the `task`, or with `TooLong` if the length wouldn't fit in an Int. Where routes, chains, cycles or reasons tie, you get any one.

### Booking a task for a set time
`schedule_with_bookings` also takes a Map from tasks to their start times. The bookings belong to that one call, and with none it gives just what `schedule` does.

```stet
import me/sumgraph { BadBooking, Graph }

fn main() {
  dinner = Graph<Text>.of_vertices(["wash", "chop"])
    .connect(Graph<Text>.edge("cook", "eat"))
    .overlay(Graph<Text>.vertex("nap"))

  minutes =
    Map<Text, Int>.of_pairs([("wash", 2), ("chop", 5), ("cook", 30), ("eat", 20), ("nap", 10)])

  bookings = Map<Text, Int>.of_pairs([("eat", 60)])
  plan = dinner.schedule_with_bookings(task => minutes[task], bookings) catch BadBooking(bad) {
    match bad.reason {
      :unknown_task => Console.print("{bad.task} isn't part of dinner")
      :negative_time => Console.print("{bad.task} can't start before 0")
      :too_early => Console.print("book {bad.task} for later")
    }

    return
  }

  Console.print("{plan.length}")  // 80
  Console.print("{plan.critical_chain}")  // ["eat"]
  for task in ["cook", "eat"] {
    start = plan.starts[task]
    Console.print("{task}: {start.earliest} to {start.latest}")  // cook: 5 to 30, and eat: 60 to 60
  }
}
```

- A booked task's time is both its `earliest` and its `latest` start. The tasks after it wait for it to finish, and those before it have to start in time for it.
- The `length` is still counted from 0, waiting included. The `critical_chain` begins at 0 or with a booked task, and adds up to the time from then to the plan's end.
- A booking that can't be accepted fails with `BadBooking`, which has the `task` and the `reason`. It's `:too_early` if the task's predecessors can't all have finished by then, so booking eat at 34 is refused, and at 35 it isn't. That may be because one of them is booked too. The call can also fail in each way that `schedule` can.

## What things cost
- **Most calls read the whole expression** once or a few times, whatever the number of edges. That includes `has_edge`, so to go through a large graph's edges, use `each_edge`.
- **Building a graph a piece at a time is cheap,** as in `graph = graph.overlay(piece)`, and there's no limit on nesting.
- **`==`, `is_subgraph_of` and `edge_count` don't list edges,** and their memory follows the size. They handle ten billion edges in under a second, however the expression is nested. They're slower if the same vertices are in several large products in unrelated orders: two cliques of the same 200,000 vertices, one of them shuffled, take 3 to 8 seconds. With many such products, the time can approach the size times the number of vertices. On a million tasks in row and column cliques, counting takes about 20 seconds, and comparing up to a minute.
- **Routes, stages and schedules don't list edges.** Their memory follows the size, and so does their time, or at worst the size times its logarithm. On a million entries that stand for 4.9 billion edges, a call takes 0.1 to 0.3 seconds, and about 200 MB. Twenty million such entries take up to 8 seconds and under 4 GB, and five million random edges take up to 10 seconds. Each call reads the whole expression, even for a short route, so ask `descendants` once and not `shortest_route` for each vertex. `schedule` asks for each task's duration once. With bookings it takes about half as long again and a sixth more memory, plus a little for each booking.
- **`each_edge`, `edges` and `filter_edges` visit every edge.** `filter_edges` may ask about one several times, and for each product that makes it. It takes up to about half a second for a dense graph of a million edges, and a few seconds for a million entries. A filter with no pattern is slowest, and can take up to a second if it keeps most of the edges.
- **An edit to one edge reads the whole expression,** and usually only rewrites it around that edge. A thousand edits to a thousand-by-thousand biclique take a few seconds at most. Several thousand edits to a dense graph can take up to a minute: 5,000 to that biclique take about 15 seconds, and one after each of 3,000 calls of `connect` takes about a minute.
- **`substitute` copies a vertex's graph for each mention of it,** so simplify a list of edges first. To nest plans, use `replace_vertex` or `replace_edge`, which add little more than one copy.
- **`simplified` is the slowest.** It takes about a second to turn a million listed edges into one product, and 15 to 40 seconds for half a million to a million random edges. Many products over the same vertices can take minutes. 600 cliques of nearly the same 1,000 vertices take one or two. 40,000 small products over 80 vertices take half a minute, and the time grows with the square of their number.
- **Simplifying an overlay of graphs that share no vertex** takes about as long as simplifying each, added up. A filtered clique of 1,000 beside a path of 500,000 takes about 5 seconds. That stops if anything links them: with one vertex in common, those two take about 20.

## Plans inside plans
`replace_vertex` adds at most the vertex's degree, one copy of the new graph, and three mentions of each of that graph's vertices. `replace_edge` adds that copy, one mention of each of its vertices and two entries to what `remove_edge` gives. So a level of nesting adds to the size, and never multiplies it. Wrapping a task in a setup and a cleanup task 23 times gives about 500 entries, and 1,000 times about 65,000, for two million edges.

That stops at `substitute`, which still makes a copy for each mention. And if you put a plan in two places at each level, you get two copies at each.

## Exceptions to a dense graph
Edits to edges split a product into smaller ones around the exceptions, and compact the graph from time to time as it grows, so there's no need to call `simplified`. The first few exceptions cost the most. After k scattered ones, expect the size to have grown by up to about 3√k times what you began with, and by much less if they follow a pattern, or once there are hundreds. That goes for cliques and nested products too. A run of filters that each reject a few can reach about 4√k. If the expression makes an edge several times over, count each of them. Here's a thousand-by-thousand biclique, which begins with 2,000 entries:

| Without | Entries, by `remove_edge` | By one `filter_edges` |
|-|-|-|
| One edge | 3,700 | 4,000 |
| The 1,000 edges into one vertex, or out of one | under 6,000 | 2,000 |
| An edge from each source, to the targets in order | under 35,000 | 20,000 |
| 1,000 scattered edges | under 35,000 | 20,000 |

- **Exceptions made while you build a graph** have the same limit as those made afterward, counting all that you've added as what you began with. Connecting 1,000 tasks one at a time, and removing one edge after each, stays under 17,000 entries and takes about 5 seconds. 100 phases of 20 tasks, with ten exceptions after each, stay under 50,000.
- **A filter that goes by the order that the vertices are written in** can reject any number of edges and stay compact. Cutting a clique of 2,000 in two gives 15,000 entries.
- **A filter that goes by which of a few groups each end is in** stays compact however the groups are mixed. Expect the size to grow by at most the number of groups times log₂ of the size, and usually half that. Dropping the edges within ten teams gives 11,000 entries for a product of two paths of 1,000, and 96,000 for a clique of 2,000. That's only a saving if there are far more vertices than groups: 100 groups with random rules between them leave 300,000 entries for that clique's million kept edges.
- **A filter, or a run of them, that leaves many sources with the same targets** stays compact, and so does one that leaves many targets with the same sources. Dropping the edges from 500 of the biclique's sources to its odd targets gives 3,500 entries by one filter, and stays under 9,000 by a filter for each source. Each distinct list of neighbors costs about its length, so 50 random ones can reach 50,000.

These aren't the smallest expressions, and `simplified` may shorten them.

### Where that stops
- **Scattered exceptions do add up.** Filtering out 10,000 of that biclique's edges gives 68,000 entries. A filter that keeps edges with no pattern can give about an entry for each.
- **A filter that goes by an order other than the written one** may give a long expression, also where earlier edits changed the written order. Keeping the edges of a clique of 1,400 that agree with a shuffled order first lists half a million of them, and compacting only brings that down to 55,000.
- **Compacting waits until edits have made the whole graph up to half as large again,** so sizes go up and down in a run. Beside a million unrelated entries, a small dense graph can reach half a million first. It also leaves alone a connected graph that has at most four entries for each vertex.
- **The edit that compacts takes several times as long as the others,** and may rewrite any of the expression, which changes the order of `vertices`.

## What's proved
The proofs are for graphs of Int. Text is proved only for the demo's own calls, which make no bookings, and other vertex types are only tested. The proofs say what a call gives if it returns, and take it that your closures don't panic. They say nothing of time or memory.
- `overlay`, `connect` and the calls that make a graph give exactly the vertices and edges that they should.
- `==` is true exactly when two graphs have the same vertices and edges, and `is_subgraph_of` exactly when the second has all of the first's.
- Connecting distributes over overlaying on both sides, so the two ways of writing it are `==`. The algebra's other laws are in proved.stet.
- `has_edge`, `has_vertex`, `vertices`, `successors`, `predecessors` and `edge_count` give the right answers. `edges` lists each edge once, and nothing else.
- `each_edge` reaches each edge once, and nothing else, unless its closure fails. The one-line helper that hands an edge to the closure is only tested.
- `has_edge` always ends and never panics, and it doesn't call `edges` or `each_edge`.
- Every call that substitutes, merges, filters or reverses makes the change that was asked for, and no other. That includes the calls that compact the graph.
- `descendants` and `ancestors` give exactly the vertices at the other end of a route. `shortest_route` gives a route that's in the graph and has the fewest edges, and gives none only if there's none.
- `stages` has each vertex once, after all its predecessors, and either in the first stage or just after one of them. No stage is empty. It's refused exactly when the graph has a cycle.
- A schedule has each task once, and all fit between 0 and its length. None starts before its predecessors are done, whether all start at their earliest or all at their latest.
- Each booked task's earliest and latest start are exactly its time.
- A task that isn't booked can't start before its earliest. Starting it after its latest would delay a booked task or the plan's end.
- The critical chain is in the graph. It begins at 0 or at its first task's booked time, and its durations fill the time from then to the plan's end, so the plan can't be shorter.
- A plan with a cycle or a negative duration is never scheduled, and a plan is refused only for a true reason:
  - A `Cycle` is in the graph, has distinct vertices and is a shortest through the first of them.
  - A `NegativeDuration` names a task that has one.
  - `TooLong` means that some chain of tasks would end after the largest Int.
  - A `BadBooking` names a task that you booked, and its reason is true. `:too_early` means that some chain of tasks before it can't end in time.
- Whenever `schedule` gives a schedule, `schedule_with_bookings` gives the very same one with no bookings.
- `simplified` returns a smaller expression, or the very one that it was given. That it finds a smaller one is only tested.
- One edit changes the size as the table says. No limit is proved for `filter_edges`. A vertex's degree is its number of successors plus its number of predecessors, and is at most twice the size.

| After | The size is |
|-|-|
| `map`, `merge_vertices`, `reversed` | the same |
| `filter_vertices`, `remove_vertex` | no larger |
| `substitute` | what it is with each mention of a vertex replaced by that vertex's graph |
| `replace_vertex` | no larger than `substitute` would make it, and larger than it was by at most the vertex's degree, plus the size of the new graph, plus the lesser of twice that size and three times its number of vertices |
| `remove_edge`, `contract_edge` | at most four times what it was |
| `reverse_edge` | at most four times what it was, plus 2 |
| `replace_edge` | at most four times what it was, plus 2, plus twice the size of the new graph. It's also at most what `remove_edge` gives, plus 2, plus the new graph's size and its number of vertices |

**Checked on every call.** If either check failed, the call would panic and not give a wrong answer. That they never fail is only tested.
- **That `simplified` keeps the graph.** It compares each part that it changed with the original by the proved `==`.
- **That the vertex blamed for a cycle is on one.** The proved `shortest_route` has to find the cycle before it's reported.

**Only tested:**
- **Time and memory,** and so that an edge test never expands the graph. A test runs `has_edge` on 400 million edges under limits on both. test/scale.stet does so for queries and edits on ten billion edges, and names the check that goes over. test/plans.stet does so for routes, stages and schedules, with and without bookings. tests/costs.tests limits the time to count, compare and simplify deep expressions of generated shapes. It and test/unrelated.stet limit the time to simplify graphs that share no vertex.
- **That a dense graph stays compact through many exceptions.** The proved limits are for one edit, and would let a run of edits list every edge. tests/compactness.tests holds generated shapes, runs of edits and filters to about the sizes given above, and test/exceptions.stet makes a thousand exceptions to a million edges. test/growing.stet and test/phases.stet make them while building, and test/filters.stet runs filters by groups and runs of filters. That compacting finds a smaller expression is only tested, by these and tests/nesting.tests.
- **That nesting doesn't overflow the stack,** apart from `has_edge`. test/scale.stet and test/plans.stet run expressions nested 200,000 deep.
- **That the other calls end without a panic.**
- **`fold`,** against a model that lists every edge. The proved calls are tested against that model too.
- **The order within a stage,** against that model.
- **By examples:** printing, the order of `vertices`, that a schedule keeps choosing the same one of several critical chains, and what `simplified` finds.
