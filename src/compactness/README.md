# Keeping a graph compact
The edits in src/edits/ call on three techniques, so that an exception to a dense graph doesn't turn it into a list of edges. None of them uses the simplifier.

| Technique | When it runs | What it does |
|-|-|-|
| Splitting | During an edit to edges | Writes a product as a sum of smaller ones, so that only one piece has to be rewritten |
| Regrouping | During `filter_edges` | Takes out an end of each rejected edge, and writes those vertices' other edges again |
| Compacting | After an edit that took the size past a milestone | Writes the edges afresh, and keeps the result if it's smaller |

## What each edit runs
- **`remove_edge`** splits the largest product that has the edge, unless one end has few edges. It writes out one end's other edges in the piece that's left with the edge, and then may compact. `reverse_edge`, `contract_edge` and `replace_edge` begin by calling it, and `replace_edge` may compact again at its end.
- **`filter_edges`** first regroups all the products that lose an edge, if that makes them no larger. Otherwise it regroups them a piece at a time, and splits each piece that would grow too much. Now and then it tries regrouping the whole again. Last, it may compact.
- **`replace_vertex`** may compact, but only if it didn't put a copy at each mention. The other edits never compact.

## What compacting runs
It takes one component at a time, and skips those that have few mentions for each vertex. It keeps the first of these that saves a third:
1. Rebuilding all the edges from their sources. If that works, it also tries the next step on the result.
2. Rebuilding all the edges into their targets, which is the same on the reversed graph.
3. Rebuilding only the edges of hubs.

To rebuild, it sweeps the graph to find a column of sources for each target, merges the columns into blocks, and writes a product for each block.

## Where each part is
| File | What's there | Called from |
|-|-|-|
| splitting.stet | `split`, `split_each` | Edits to edges, and filters |
| regrouping.stet | `regrouped`, and the cover of rejected edges that it takes out | Filters |
| budget.stet | How large regrouping's results may be | Filters |
| compacting.stet | `compacted_since`, and the milestones | Edits and filters |
| rebuilding.stet | `rebuilt_outgoing`, `rebuilt_incoming` | compacting, hubs |
| hubs.stet | `rebuilt_around_hubs`, and finding hubs | compacting |
| rewriting.stet | `with_rewritten`, which takes vertices out and adds their new edges | regrouping, hubs |
| columns.stet | Each target's sources | rebuilding |
| blocks.stet | Merging bicliques that have nearly the same sources | rebuilding |
| runs.stet | Sets of numbers, which is how columns and blocks hold their sources | rebuilding, columns, blocks |
