# Notes

## Rules that must always hold
1. An overlay has the vertices and edges of both graphs. A connection also has an edge from each vertex of the first to each vertex of the second. Neither has anything else, so connecting distributes over overlaying.
2. Two graphs are equal exactly when they have the same vertices and edges, however they were written.
3. Asking whether there's an edge gives the right answer, and never expands the graph.
4. An edit changes the vertices and edges that I asked it to, and no others.
5. Simplifying never changes my graph, and only changes its expression to make it smaller.
6. However deeply my expression is nested, it doesn't overflow the stack.
7. My edits keep a dense graph compact, without my calling `simplified`. Its size follows the expression that I began with and the changes that I made, within the limits that README.md gives. Exceptions to its edges and edits to its vertices never turn it into a list of its edges, whenever and however I make them, and putting one plan inside another never multiplies the size at each level. This doesn't cover `substitute`, or a filter that keeps edges with no pattern or goes by an order other than the written one.
8. Stages and schedules have every task once, and never start one before its predecessors are done. A booked task starts exactly at its time.
9. Each route, chain or cycle that I'm given is really in my graph, and I'm told that there's no route only when there's none.
10. Asking for routes, stages or a schedule never lists the edges. Time and memory follow the expression's size.

## Other rules
- A vertex can have an edge to itself, which is a loop and a cycle of one. There's at most one edge from one vertex to another.
- A vertex can't be a float, or of a type that holds one.
- A clique's edges go one way, from earlier vertices in its list to later ones.
- An edit that names an edge or a vertex that isn't there leaves the graph as it is, and such a vertex has no neighbors and no routes.
- Removing or filtering edges keeps all the vertices.
- Replacing an edge puts a graph in its path. Replacing it with the empty graph just removes it.
- Merging vertices turns an edge between them into a loop.
- Contracting an edge removes it, and makes its two ends one vertex, which keeps the name of its source. An edge in the other direction becomes a loop.
- The closures that edits take have to be pure, and may be asked about the same vertex or edge more than once.
- `vertices` is in the order of first mention. Edges and neighbors are in no particular order.
- The empty graph prints as `()`, and vanishes as an operand. Vertices print with no quoting, so the text isn't meant to be parsed.
- The empty graph has no stages. Its schedule's length is 0, and no other graph's critical chain is empty.
- If one booking leaves too little time for another, the refusal names the task that's further along the route.
- A refusal is a failure that the caller can catch, and never a panic.
- Equal graphs give the same routes, stages and schedules, apart from the order within a stage, and which of several routes, chains or cycles is given.
