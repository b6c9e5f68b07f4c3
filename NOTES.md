# Notes

## Rules that must always hold
1. An overlay has the vertices and edges of both graphs. A connection also has an edge from each vertex of the first to each vertex of the second. Neither has anything else, so connecting distributes over overlaying.
2. Two graphs are equal exactly when they have the same vertices and edges, however they were written.
3. Asking whether there's an edge gives the right answer, and never expands the graph.
4. An edit changes the vertices and edges that I asked it to, and no others.
5. Simplifying never changes my graph, and only changes its expression to make it smaller.
6. However deeply my expression is nested, it doesn't overflow the stack.
7. Making exceptions to a dense graph, one at a time or all at once, while I build it or afterwards, doesn't turn it into a list of its edges. Its size follows the expression that I began with and the exceptions that I made, without my calling `simplified`. That includes a filter that goes by which of a few groups each end is in, however the groups are mixed in the written order, and a run of filters that leaves many sources with the same targets, or many targets with the same sources. A filter may still give a long expression if it keeps edges with no pattern, or goes by an order other than the written one, which earlier edits may have changed.
8. An edit to vertices keeps a dense graph compact, and never lists its edges. The exception is `substitute`, which copies a vertex's graph for each mention of that vertex.
9. Putting one plan inside another, level after level, never multiplies the size at each level. Replacing a vertex with a graph adds no more to the size than that vertex's degree, one copy of that graph, and three mentions of each of its vertices. Nor does it add more than the degree and three copies, and it's never larger than with a copy for each mention. Replacing an edge adds no more than that copy and those mentions, plus two entries, to what removing the edge gives. This doesn't cover `substitute` (rule 8).
10. Stages and schedules have every task once, and never start one before its predecessors are done.
11. Each route, chain or cycle that I'm given is really in my graph, and I'm told that there's no route only when there's none.
12. Asking for routes, stages or a schedule never lists the edges. Time and memory follow the expression's size.
13. In any schedule that I'm given, each booked task starts exactly at its time.
14. With no bookings, the schedule is the one that `schedule` gives, down to which of several critical chains it has.

## Other rules
- Edges are directed. A vertex can have an edge to itself, and there's at most one edge from one vertex to another.
- Substituting an edge puts a graph in its path. Merging one contracts it, so that its two ends become one vertex.
- Size is how many times the expression mentions a vertex, and that's what "smaller" measures.
- A vertex must be able to key a Map. That leaves out floats, and types that hold one.
- Simplifying an overlay of graphs that share no vertex takes about as long as simplifying each, added up.
- The simplifier needn't find the smallest expression, and may leave `a * a * a`.
- An edit that names an edge or a vertex that isn't there leaves the graph as it is, and such a vertex has no neighbors.
- Removing or filtering edges keeps all the vertices.
- Merging vertices turns an edge between them into a loop.
- Contracting an edge removes it and keeps the name of its source. An edge in the other direction becomes a loop.
- Replacing an edge with the empty graph just removes it.
- A clique's edges go one way, from earlier vertices in its list to later ones.
- `vertices` is in the order of first mention. Edges and neighbors are in no particular order.
- The closures that edits take have to be pure, and may be asked about the same vertex or edge more than once.
- The empty graph prints as `()`, and vanishes as an operand. Vertices print with no quoting, so the text isn't meant to be parsed.
- A route follows one or more edges forward, so a vertex has a route to itself only if it's on a cycle. A vertex that isn't in the graph has no routes. The route that I'm given has the fewest edges, and includes both ends.
- The first stage has the vertices with no predecessors, and each other vertex is in the stage just after its latest predecessor's. A stage is in the order of first mention. The empty graph has no stages.
- A schedule begins at 0, and runs any number of tasks at once. It gives the earliest time that all can have finished, waiting included, each task's earliest start, the latest start that neither makes the plan longer nor delays a booked task, and one critical chain. The chain begins at 0 or with a booked task, and its durations add up to the time from then to the plan's end. It's empty only for the empty graph, whose length is 0.
- A booking gives one task one start time, which is both its earliest and its latest. It belongs to one request, and doesn't change the graph.
- A booking is refused, naming its task, if its time is negative, if the task isn't in the graph, or if its predecessors can't all be done by then (rules 10 and 13). They may finish at that very time. If one booking leaves too little time for another, it's the task further along the route that's named.
- A duration can be 0. A schedule is refused for a negative one, naming its task, and for a length beyond the largest Int.
- Stages and schedules are refused if the graph has a cycle. The refusal lists one cycle's distinct vertices, and no cycle through the first of them is shorter. A loop is a cycle of one.
- A refusal is a failure that the caller can catch, and never a panic. If there are several reasons, it gives any one.
- Equal graphs give the same routes, stages and schedules, apart from the order within a stage, and which of several routes, chains or cycles is given.
