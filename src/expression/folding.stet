// Reading the expression itself.

part of sumgraph

// A part of an expression, whose operands have already been folded into values of R.
pub type Node<V, R> = vertex(V) | overlay(R, R) | connect(R, R)

// Calls `combine` on each part of the expression, from left to right, and on operands before their
// operator. Returns its result for the whole expression, or none if the graph is empty.
pub fn Graph.fold<V, R: Owned, E>(self, combine: fn(take Node<V, R>) -> R fails E) -> R? fails E {
  var stack = List<R>()
  for token in @tokens {
    node: Node<V, R> = match token {
      :vertex(vertex) => :vertex(vertex)
      :join(operator) => {
        (left, right) = pop_operands(edit stack)
        match operator {
          :overlay => :overlay(left, right)
          :connect => :connect(left, right)
        }
      }
    }

    stack.push(combine(node))
  }

  stack.pop()
}

// A graph prints as its expression, such as `(a + b) * c`, and the empty one as `()`.
pub Graph<V: Shown + Key + Copy + Owned> is Shown {
  fn text(self) -> Text {
    whole = @fold<Printed>((take node) => match take node {
      :vertex(vertex) => Printed { words: Deque<Text>.of(["{vertex}"]), is_sum: false }
      :overlay(left, right) => Printed {
        words: infix(left.words, " + ", right.words),
        is_sum: true,
      }
      :connect(left, right) => Printed {
        words: infix(left.as_factor(), " * ", right.as_factor()),
        is_sum: false,
      }
    }) else return "()"

    whole.words.into_list().join("")
  }
}

// The words are joined only at the end, since copying text at each level would be quadratic.
data Printed { words: Deque<Text>, is_sum: Bool }

fn Printed.as_factor(take self) -> Deque<Text> {
  if @is_sum {
    @words.push_front("(")
    @words.push_back(")")
  }

  @words
}

fn infix(take left: Deque<Text>, symbol: Str, take right: Deque<Text>) -> Deque<Text> {
  left.push_back(symbol)
  concatenate(left, right)
}
