import sumgraph { Graph }
import ./model { Model, Recipe }

test "a graph prints as it was written, with only the parentheses that it needs" {
  expect "{Graph<Int>.empty()}" == "()"
  expect "{Graph.path([1, 2, 3])}" == "1 * 2 + 2 * 3"
  expect "{Graph.biclique([1], [2, 3, 4])}" == "1 * (2 + 3 + 4)"
  expect "{Graph.path([1, 2, 3]).connect(Graph.clique([4, 5]))}" == "(1 * 2 + 2 * 3) * 4 * 5"
  expect "{Graph<Text>.edge("wash", "dry")}" == "wash * dry"
}

test "a fold sees the whole expression" (recipe: Recipe) {
  folded = recipe.graph().fold<Model>((take node) => match node {
    :vertex(vertex) => Model { vertices: Set.of([vertex]) }
    :overlay(left, right) => left.overlay(right)
    :connect(left, right) => left.connect(right)
  })

  expect (folded else Model {}) == recipe.model()
  expect (folded is none) == recipe.graph().is_empty()
}

data Found { vertex: Int }

test "a fold stops at its closure's first failure" {
  expect Graph.path([1, 8, 9]).fold<Int>((take node) => {
    if node is :vertex(vertex) and vertex > 5 { fail Found { vertex } }
    0
  }) fails Found { vertex: 8 }
}
