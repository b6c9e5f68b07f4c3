// Builds a plan of two million edges a phase at a time, and makes exceptions after each phase.
import ./support/building { grown_within }
import ./support/checking { check, one_minute }

fn main() {
  check(one_minute, "removing edges between phases", () => {
    plan = grown_within(
      250_000,
      phases: 100,
      change: (graph, from, to) => graph.remove_edge(from, to),
      width: 20,
      edits_per_phase: 10,
    )

    plan?.vertices().size == 2000 and plan?.edge_count() == 1_979_010
  })
}
