// A release plan, in which an edge says that one task precedes another.
import sumgraph { Graph }

fn tasks(kind: Str, count: Size) -> Graph<Text> {
  Graph.of_vertices(List.filled_by(count, i => "{kind} {i + 1}"))
}

fn main() {
  // Every build precedes every check, and they all precede shipping.
  plan = tasks("build", 1000).connect(tasks("check", 1000)).connect(Graph<Text>.vertex("ship"))
  Console.print("{plan.edge_count()} edges, written with {plan.size()} entries")
  Console.print("build 7 precedes check 9: {plan.has_edge("build 7", "check 9")}")

  // Routes, stages and schedules don't list those edges.
  Console.print("build 7 holds up {plan.descendants("build 7").size} tasks")
  Console.print("tasks in each stage: {plan.stages().map(stage => stage.size)}")
  schedule = plan.schedule(task => if task == "build 7" { 30 } else { 5 })
  Console.print("it takes {schedule.length} minutes, beginning with {schedule.critical_chain[0]}")
  Console.print("build 8 can start as late as minute {schedule.starts["build 8"].latest}")

  // Edits are made in the expression, and return a new graph.
  relaxed = plan.remove_edge("build 7", "check 9")
  Console.print("without that edge: {relaxed.edge_count()} edges, {relaxed.size()} entries")

  outline = plan
    .merge_vertices(task => task.starts_with("build"), into: "build")
    .merge_vertices(task => task.starts_with("check"), into: "check")
    .simplified()

  Console.print("in outline: {outline}")
  Console.print(
    "with shipping in two steps: {outline.replace_vertex("ship", Graph<Text>.edge("sign", "upload"))}"
  )

  // The simplifier finds the structure in a plain list of edges.
  listed = Graph<Text>.of_edges([
    ("wash", "cook"),
    ("chop", "cook"),
    ("wash", "eat"),
    ("chop", "eat"),
    ("cook", "eat"),
  ])
  Console.print("{listed}\n  is {listed.simplified()}")
  Console.print("they're equal: {listed == listed.simplified()}")
}
