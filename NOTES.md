# Notes

## Open questions about the spec
- **Must a dense graph stay compact through many edge edits?** Today only each single edit does. Removing the 1,000 edges into one task of a thousand-by-thousand biclique, one call at a time, leaves a million entries where 2,000 would do. `filter_edges` can also list a dense graph's edges. README.md gives the ways around both. To avoid them, edits would have to split products in place, and their size claims would change.
- **How short must the simplifier make an expression?** It factors out shared neighbors, and leaves a vertex that's repeated inside one product. A sum of many products over a few vertices can stay far longer than its list of edges. Rebuilding from that list would help there, but means visiting every edge.
- **Are edges directed?** "Precedes" and "reverses" suggest so, and they are. A vertex can have an edge to itself, and there's at most one edge from one vertex to another.
- **What is it to substitute or merge an edge?** Substituting one puts a graph in its path, and merging one contracts it, so that its two ends become one vertex.
- **What does "smaller" measure?** How many times the expression mentions a vertex. There's always one operator fewer than that, so counting operators too would change nothing.
- **How far does "any vertex type" go?** It has to be able to key a Map, since comparing and simplifying look vertices up by hash. That leaves out floats, and types that hold one.

## Rules that must always hold
1. An overlay has the vertices and edges of both graphs. A connection also has an edge from each vertex of the first to each vertex of the second. Neither has anything else, so connecting distributes over overlaying.
2. Two graphs are equal exactly when they have the same vertices and edges, however they were written.
3. Asking whether there's an edge gives the right answer, and never expands the graph.
4. An edit changes the vertices and edges that I asked it to, and no others.
5. Simplifying never changes my graph, and only changes its expression to make it smaller.
6. However deeply my expression is nested, it doesn't overflow the stack.
7. An edit to vertices, or to one edge, keeps a dense graph compact, and never lists its edges.

## Other rules
- An edit that names an edge or a vertex that isn't there leaves the graph as it is, and such a vertex has no neighbors.
- Removing or filtering edges keeps all the vertices.
- Merging vertices turns an edge between them into a loop.
- Contracting an edge removes it and keeps the name of its source. An edge in the other direction becomes a loop.
- Replacing an edge with the empty graph just removes it.
- A clique's edges go one way, from earlier vertices in its list to later ones.
- `vertices` is in the order of first mention. Edges and neighbors are in no particular order.
- The closures that edits take have to be pure, and may be asked about the same vertex or edge more than once.
- The empty graph prints as `()`, and vanishes as an operand. Vertices print with no quoting, so the text isn't meant to be parsed.
